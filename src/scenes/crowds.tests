// A busy service, where forecasts and plans take turns.
import keys { KeyChecks }
import tasks
import server/db { Db }
import server/scenarios { Reply, TestClient, set_peer, wait }
import server/test_db
import ./requests { Rehearsal, add_developer, new_order, small_plan }
import ./sandbox { fake_keys, with_server }

with scenarios
with Keys, KeyChecks = fake_keys()

// A scene's work takes none of its time, so a slow database stands in for a long plan. Each of its
// replies takes this long.
fn with_slow_database<R>(delay: Duration, calls: fn() -> R) -> R {
  set_peer("sql", :slow(delay))
  replies = calls()
  set_peer("sql", :ok)
  replies
}

fn timed<R>(calls: fn() -> R) -> (R, Duration) {
  began = Clock.monotonic()
  (calls(), Clock.monotonic() - began)
}

// The developers share the orders equally, and each order has a key of its own.
fn crowd(developers: Int, orders: Int) -> List<Rehearsal> {
  clients = List.filled_by(developers, at => add_developer("developer {at}").with_timeout(5m))
  List.filled_by(orders, at => new_order(clients[at % developers], [(10, 1)]).with_key("k{at}"))
}

fn post_at_once(orders: [Rehearsal], route: Str) -> List<Reply> {
  tasks.map_index(orders.size, at => orders[at].post(route, small_plan()))
}

fn is_turned_away(reply: Reply) -> Bool {
  reply.status() == 503 and reply.header("retry-after").to_int() is some(seconds) and seconds > 0
}

// Locks every order that exists, so a plan for one goes on until `time` is up. `calls` begins
// once they're locked.
fn while_orders_are_locked<R>(time: Duration, calls: fn() -> R) -> R {
  (replies, _) = tasks.all(
    () => {
      wait(100ms)
      calls()
    },
    () => {
      var own = test_db.of_scene()
      own.idle_transaction_timeout = none
      with db.Pool = db.new_pool(), Db = own {
        db.transaction_no_retry(tx => {
          _ = tx.all<Int>("select id from orders for update")
          wait(time)
        })
      }
    },
  )

  replies
}

fn call_every_route(client: TestClient) {
  order = new_order(client, [(10, 3)])
  replies = [
    order.hold(10),
    order.gift_card(5),
    order.resize(1, 20),
    order.ship([(1, 1)]),
    order.refund(1, 1),
    order.advance(1),
    order.get(),
    client.get("/orders"),
    order.post("forecast", small_plan()),
    order.post("plans", small_plan()),
  ]

  expect replies.map(reply => reply.status()) == [201, 201, 200, 201, 201, 200, 200, 200, 200, 201]
}

test "however many are sent at once, each forecast or plan is answered, or turned away unsaved" {
  set_time_limit(5m)
  (developers, delay) = each((1, 250ms), (48, 300ms), (3, 1500ms))
  with_server(() => {
    orders = crowd(developers, 48)
    forecasts = with_slow_database(delay, () => post_at_once(orders, "forecast"))
    expect forecasts.all(reply => reply.status() == 200 or is_turned_away(reply))

    replies = with_slow_database(delay, () => post_at_once(orders, "plans"))
    expect replies.any(reply => reply.status() == 201)
    for at, order in orders {
      is_done = replies[at].status() == 201
      expect is_done or is_turned_away(replies[at])
      shown = order.get()
      expect (shown.int_at("captured"), shown.int_at("methods.size"))
        == if is_done { (10, 1) } else { (0, 0) }

      // Another request can have the key only if the plan didn't use it.
      expect order.advance(1).status() == if is_done { 409 } else { 200 }
    }
  })
}

test "however many plans three developers are waiting for, they hold up nobody else" {
  with_server(() => {
    (orders, bo) = (crowd(each(1..=3), 24), add_developer("bo"))
    (_, alone) = timed(() => call_every_route(bo))
    _ = while_orders_are_locked(
      15s,
      () => tasks.all(
        () => {
          wait(1s)
          (_, time) = timed(() => call_every_route(bo))
          expect time < alone * 2
        },
        () => post_at_once(orders, "plans"),
      ),
    )
  })
}

test "four run at once, one for each developer, and one that has waited 20 s in all is turned away" {
  (developers, running) = each((1, 1), (4, 4), (6, 4))
  with_server(() => {
    orders = crowd(developers, developers * 3)
    replies = while_orders_are_locked(60s, () => tasks.map_index(orders.size, at => {
      timed(() => orders[at].post("plans", small_plan()))
    }))

    expect replies.count(((reply, _)) => reply.status() == 201) == running
    for at, (reply, time) in replies {
      if reply.status() == 201 { continue }
      expect is_turned_away(reply) and reply.text_at("code") == "busy" and 20s <= time < 21s
      expect orders[at].post("plans", small_plan()).status() == 201
    }
  })
}

test "a forecast takes its turn with its developer's plans, and their other requests needn't" {
  with_server(() => {
    order = crowd(1, 1)[0]
    _ = while_orders_are_locked(
      30s,
      () => tasks.all(
        () => {
          wait(1s)
          expect order.get().status() == 200
          expect is_turned_away(order.post("forecast", small_plan()))
        },
        () => order.post("plans", small_plan()),
      ),
    )
  })
}

test "24 small plans that one developer sends at once are all carried out" {
  with_server(() => {
    replies = post_at_once(crowd(1, 24), "plans")
    expect replies.all(reply => reply.status() == 201)
  })
}

test "a plan that's still being sent doesn't hold a turn" {
  body = small_plan().pad_end(each(0, 4 << 20))
  with_server(() => {
    orders = crowd(1, 2)
    (quick, slow) = tasks.all(
      () => {
        wait(1s)
        orders[0].post("plans", small_plan())
      },
      () => orders[1].client.with_slow_body(40s).post("{orders[1].path}/plans", body),
    )

    expect (quick.status(), slow.status()) == (201, 201)
  })
}

test "at shutdown a plan that has begun is finished, and those that are waiting are turned away" {
  with_server(() => {
    orders = crowd(1, 3)
    (_, replies) = while_orders_are_locked(
      5s,
      () => tasks.all(
        () => {
          wait(1s)
          scenarios.send_sigterm()
        },
        () => post_at_once(orders, "plans"),
      ),
    )

    expect replies.count(reply => reply.status() == 201) == 1 and replies.count(is_turned_away) == 2
  })
}
