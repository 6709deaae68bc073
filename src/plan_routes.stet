// The routes that take a plan, with their limits, and the turns that they take.
import error
import server/db { Tx }
import server/http { Created, SignedIn }
import server/slots
import server/verbs { Verbs }
import ./ledger
import ./planning { Plan, Span }
import ./refusals
import ./views { PlanView }

const forecast_route = "POST /orders/:id/forecast"
const plans_route = "POST /orders/:id/plans"

// The largest plan is 0.7 MB of JSON, or over 2 MB if it's indented. This has to be the server's
// own `max_body` too, since the library reads no more than that ahead of a route's turn.
pub const max_body = 4 << 20

// The longest plan takes about 0.1 s to play.
const cpu = 5s

// This leaves most of the database's 16 connections for other requests.
const max_running = 4

const max_wait = 20s

// It counts from when the body has arrived. A plan that ran out of it might have been saved, so it
// leaves far longer after the wait than a plan needs.
const time_limit = max_wait + 100s

pub fn add_routes(edit router: http.Router<Text>) {
  // No route that's added here can miss its turn.
  claim before http.Router.adds(_, route, _) { takes_turn(route.text) }

  router.with(http.Options { max_body, cpu, time_limit }, group => {
    group.query(forecast_route, forecast)
    group.change_then(plans_route, carry_out, show_carried_out)
  })
}

fn takes_turn(route: Str) -> Bool { route == forecast_route or route == plans_route }

// ## Handlers

fn forecast(developer: SignedIn<Text>, edit tx: Tx, id: Int, plan: Plan) -> PlanView {
  order = ledger.load(edit tx, developer, id)
  outcome = planning.play(order, plan) catch refusal { fail refusals.of_plan(order, refusal) }
  views.of_plan(outcome.order, outcome.span)
}

// The reply can be megabytes, so only the plan's place in the history is kept for retries.
fn carry_out(
  developer: SignedIn<Text>,
  edit tx: Tx,
  id: Int,
  plan: Plan,
) -> http.Noted<db.NoNote, Span> {
  var locked = ledger.lock(edit tx, developer, id)
  span = locked.carry_out(edit tx, plan) catch planning.Refusal(refusal) {
    fail refusals.of_plan(locked.order, refusal)
  }

  http.Noted { note: (), reply: span }
}

fn show_carried_out(developer: SignedIn<Text>, edit tx: Tx, span: Span) -> Created<PlanView>? {
  Created(views.of_plan(ledger.load_as_of(edit tx, developer, span.end), span))
}

// ## Taking turns
// A plan can keep the database busy for seconds, so forecasts and plans take turns. They wait
// before their transaction begins, so one that's turned away has saved nothing, and hasn't used its
// key. The turns are this copy's own.

// The usual order of a request's steps, with a wait before a forecast or a plan.
pub data TakeTurns {}

pub TakeTurns is http.Order<Text> {
  fn answer(self, edit arrived: http.Arrived<Text>, steps: http.OrderSteps<Text>) -> http.Response {
    arrived.require_path()
    route = arrived.require_route()
    if not takes_turn("{route.method} {arrived.pattern(route)}") {
      return arrived.run(steps, route)
    }

    arrived.require_caller()
    developer = arrived.caller() else panic("the caller has signed in")
    arrived.read_body(steps, max_body)  // so that a slow sender doesn't hold a turn

    // The developer's own turn comes first, so that each has only one in the line that all share.
    deadline = Clock.monotonic() + max_wait
    in_turn("developer {developer}", 1, deadline, () => {
      in_turn("everyone", max_running, deadline, () => arrived.run(steps, route))
    })
  }
}

// At shutdown, those that are still waiting are turned away, since they might be cut off.
fn in_turn(
  line: Str,
  at_once: Int,
  deadline: MonotonicTime,
  run: fn() -> http.Response fails error.Error,
) -> http.Response {
  patience = deadline - Clock.monotonic()
  slots.run_when_free(line, () => if http.is_draining() { none } else { at_once }, patience, run)
    else fail busy()
}

fn busy() -> error.Error {
  refusal = error.with_client_message(
    error.unavailable("no turn came in time", code: "busy"),
    "The service is busy, so nothing was done. Try again.",
  )
  error.with_retry_after(refusal, 5s)
}
