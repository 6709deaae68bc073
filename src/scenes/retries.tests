// Writes that are repeated under an idempotency key.
import keys { KeyChecks }
import tasks
import server/scenarios { Reply, wait }
import server/test_db
import ./requests {
  Rehearsal, add_developer, admin, new_order, plan_of, usual_order, usual_plan, visa,
}
import ./sandbox { fake_keys, with_server }

with scenarios
with Keys, KeyChecks = fake_keys()

// How much the database holds for retries.
fn kept_bytes() -> Int {
  rows = test_db.rows("select coalesce(sum(length(kept::text)), 0) from acted_once kept")
  rows[0][0]?.to_int() else panic("a sum is a number")
}

// One of each write to an order, under keys that begin with `round`.
fn write_each(order: Rehearsal, round: Int) -> List<Reply> {
  hold = order.with_key("{round} hold").hold(14, 3)
  [
    hold,
    order.with_key("{round} resize").resize(hold.int_at("method"), 15),
    order.with_key("{round} gift card").gift_card(15, "gift {round}"),
    order.with_key("{round} shipment").ship([(1, 1), (2, 1), (3, 1)]),
    order.with_key("{round} refund").refund(1, 4),
    order.with_key("{round} advance").advance(2),
    order.with_key("{round} plan").post("plans", plan_of([(0, 2, 9), (1, 3, 9)], visa)),
  ]
}

test "a repeated order, hold, gift card or clock advance gets its first reply, and does nothing" {
  with_server(() => {
    body = `{"lines":[{"sku":"mug","unit_price":100,"quantity":1}]}`
    created = admin().with_header("idempotency-key", "order").post("/orders", body)
    order = Rehearsal { client: admin(), path: "/orders/{created.int_at("id")}" }
    hold = order.with_key("hold").hold(60, 100)
    gift_card = order.with_key("gift").gift_card(10)
    advance = order.with_key("clock").advance(99)
    expect [created, hold, gift_card, advance].map(reply => reply.status()) == [201, 201, 201, 200]

    // The order changes in between, so a reply that was made afresh would differ.
    expect order.hold(5).status() == 201 and order.resize(1, 61).status() == 200
    before = order.get().body
    wait(23h)
    for (first, repeat) in [
      (created, admin().with_header("idempotency-key", "order").post("/orders", body)),
      (hold, order.with_key("hold").hold(60, 100)),
      (gift_card, order.with_key("gift").gift_card(10)),
      (advance, order.with_key("clock").advance(99)),
    ] {
      expect repeat.status() == first.status() and repeat.body == first.body
    }

    expect order.get().body == before and order.get().int_at("needs_hold.amount") == 24
    expect admin().get("/orders").int_at("items.size") == 1
  })
}

test "an advance keeps no copy of its order's trail for retries" {
  with_server(() => {
    order = new_order(admin(), List.filled(20, (1, 10)))
    _ = order.hold(200)
    for _ in 0..10 { _ = order.ship(List.filled_by(20, at => (at + 1, 1))) }
    expect order.with_key("k").advance(1).body.size > 15_000
    expect kept_bytes() < 2000
  })
}

test "what a write keeps for retries doesn't grow with the history, and gives its first reply" {
  with_server(() => {
    order = new_order(admin(), List.filled(3, (10, 150)))
    var firsts = List<List<Reply>>(), costs = List<Int>()
    for round in 0..12 {
      before = kept_bytes()
      firsts.push(write_each(order, round))
      costs.push(kept_bytes() - before)
    }

    // The slack is for numbers that gain a digit.
    expect costs.all(cost => 0 < cost <= costs[0] + 200)

    shown = order.get().body
    for round, replies in firsts {
      expect replies.map(reply => reply.status()) == [201, 200, 201, 201, 201, 200, 201]
      expect write_each(order, round).map(reply => reply.body) == replies.map(reply => reply.body)
    }

    expect order.get().body == shown
  })
}

test "a key is for one request by one developer, and lasts a day" {
  with_server(() => {
    (order, other) = (new_order(admin(), [(100, 1)]), new_order(admin(), [(100, 1)]))
    expect order.with_key("k").hold(60).int_at("method") == 1
    expect order.with_key("k").hold(61).text_at("code") == "key_reused"
    expect other.with_key("k").hold(60).text_at("code") == "key_reused"

    ann = add_developer("ann")
    expect new_order(ann, [(100, 1)]).with_key("k").hold(60).text_at("label") == "ann's visa"
    wait(25h)
    expect order.with_key("k").hold(60).int_at("method") == 2
  })
}

test "a write that races its own repeats is done once" {
  with_server(() => {
    order = new_order(admin(), [(30, 9)])
    expect tasks.map_index(3, _ => order.with_key("a").hold(90, 100).int_at("method")) == [1, 1, 1]
    expect tasks.map_index(3, _ => order.with_key("b").advance(99).status()) == [200, 200, 200]
    expect tasks.map_index(3, _ => order.with_key("c").ship([(1, 1)]).status()) == [201, 201, 201]
    expect tasks.map_index(3, _ => order.with_key("d").refund(1, 5).status()) == [201, 201, 201]
    shown = order.get()
    expect shown.int_at("methods.size") == 1 and shown.int_at("methods.0.available") == 60
    expect shown.int_at("refunded") == 5
  })
}

// ## Crashes and lost replies

test "whatever fails, a retried hold adds its money once" {
  set_time_limit(5m)
  with_server(() => {
    order = new_order(admin(), [(100, 1)])
    _ = simulate(() => order.with_key("k").hold(30))
    expect order.with_key("k").hold(30).int_at("method") == 1
    expect order.get().int_at("needs_hold.amount") == 70
  })
}

test "whatever fails, a retried advance moves the clock once" {
  set_time_limit(5m)
  with_server(() => {
    order = new_order(admin(), [(100, 1)])
    _ = (order.hold(30, 60), order.hold(70, 61))
    _ = simulate(() => order.with_key("k").advance(60))
    expect order.with_key("k").advance(60).status() == 200
    expect order.get().int_at("needs_hold.amount") == 30
  })
}

test "whatever fails, a retried resize is saved once" {
  set_time_limit(5m)
  with_server(() => {
    order = new_order(admin(), [(100, 1)])
    _ = order.hold(30)
    _ = simulate(() => order.with_key("k").resize(1, 40))
    expect tasks.map_index(2, _ => order.with_key("k").resize(1, 40).status()) == [200, 200]
    expect order.get().int_at("needs_hold.amount") == 60
    expect test_db.rows("select count(*) from resize") == [["1"]]
  })
}

test "whatever fails, a shipment is saved whole or not at all, and a retry doesn't charge twice" {
  set_time_limit(5m)
  with_server(() => {
    order = new_order(admin(), [(30, 4)])
    _ = (order.hold(20), order.gift_card(100))
    _ = simulate(() => order.with_key("k").ship([(1, 1)]))
    shown = order.get()
    expect [(0, 4), (30, 3)].has((shown.int_at("captured"), shown.int_at("lines.0.open_quantity")))
    expect order.with_key("k").ship([(1, 1)]).int_at("shipment") == 1
    expect order.get().int_at("captured") == 30
  })
}

test "whatever fails, a plan is saved whole or not at all, and a retry gets its forecast" {
  set_time_limit(5m)
  with_server(() => {
    order = usual_order()
    (before, last_day) = (order.get().body, order.day(14))
    forecast = order.post("forecast", usual_plan())
    _ = simulate(() => order.with_key("k").post("plans", usual_plan()))
    between = order.get().body
    expect order.with_key("k").post("plans", usual_plan()).body == forecast.body
    after = order.get()
    expect between == before or between == after.body
    expect after.json_at("now") == last_day and after.int_at("captured") == 15_000
  })
}
