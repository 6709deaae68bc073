// A plan can keep the database busy for seconds, so forecasts and plans take turns. They wait
// before their transaction begins, so one that's turned away has saved nothing, and hasn't used its
// key. The turns are this copy's own.
import error
import server/http
import server/slots

// This leaves most of the database's 16 connections for other requests.
const max_running = 4

const max_wait = 20s

// It counts from when the body has arrived. A plan that ran out of it might have been saved, so it
// leaves far longer after the wait than a plan needs.
pub const time_limit = max_wait + 100s

// The largest plan is 0.7 MB of JSON, or over 2 MB if it's indented.
pub const max_body = 4 << 20

const plan_routes: List<Text> = ["/orders/:id/forecast", "/orders/:id/plans"]

// The usual order of a request's steps, with a wait before a forecast or a plan.
pub data PlansTakeTurns {}

pub PlansTakeTurns is http.Order<Text> {
  fn answer(self, edit arrived: http.Arrived<Text>, steps: http.OrderSteps<Text>) -> http.Response {
    arrived.require_path()
    route = arrived.require_route()
    if not plan_routes.has(arrived.pattern(route)) { return arrived.run(steps, route) }

    arrived.require_caller()
    developer = arrived.caller() else panic("the caller has signed in")
    arrived.read_body(steps, max_body)  // so that a slow sender doesn't hold a turn

    // The developer's own turn comes first, so that each has only one in the line that all share.
    deadline = Clock.monotonic() + max_wait
    in_turn("developer {developer}", 1, deadline, () => {
      in_turn("everyone", max_running, deadline, () => arrived.run(steps, route))
    })
  }
}

// At shutdown, those that are still waiting are turned away, since they might be cut off.
fn in_turn(
  line: Str,
  at_once: Int,
  deadline: MonotonicTime,
  run: fn() -> http.Response fails error.Error,
) -> http.Response {
  patience = deadline - Clock.monotonic()
  slots.run_when_free(line, () => if http.is_draining() { none } else { at_once }, patience, run)
    else fail busy()
}

fn busy() -> error.Error {
  refusal = error.with_client_message(
    error.unavailable("no turn came in time", code: "busy"),
    "The service is busy, so nothing was done. Try again.",
  )
  error.with_retry_after(refusal, 5s)
}
