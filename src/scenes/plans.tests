// Forecasting a plan, and carrying it out.
import keys { KeyChecks }
import server/scenarios { Reply }
import ./replies { shares_at }
import ./requests {
  Rehearsal, a_day, add_developer, admin, new_order, plan_body, plan_of, plan_routes, usual_order,
  usual_plan, visa,
}
import ./sandbox { fake_keys, with_server }

with scenarios
with Keys, KeyChecks = fake_keys()

fn one_unit_short(line: Int, amount: Int) -> Text {
  """
    \{"amount":{amount},"lines":[\{"line":{line},"sku":"admin's mug","quantity":1,"amount":{amount}}]}
    """
}

fn refusal_of(reply: Reply) -> (Int, Text, Int) {
  (reply.status(), reply.text_at("code"), reply.int_at("position"))
}

// ## Forecasts

test "a forecast shows each shipment, fresh hold and lapse, and changes nothing" {
  with_server(() => {
    order = usual_order()
    before = order.get().body
    forecast = order.post("forecast", usual_plan())
    expect forecast.status() == 200 and order.get().body == before
    expect order.fresh_holds(forecast) == [(3, 9000, 2, 7), (4, 2000, 4, 14)]
    expect forecast.json_at("fresh_holds.0.expires_at") == order.day(14)
    expect forecast.json_at("fresh_holds.0.unfunded") == one_unit_short(2, 7000)
    expect forecast.json_at("fresh_holds.1.expires_at") == order.day(21)
    expect forecast.json_at("fresh_holds.1.unfunded") == one_unit_short(3, 2000)
    expect forecast.int_at("shipments.size") == 4
    expect forecast.json_at("shipments.0")
      == """
        \{"shipment":1,"at":{order.day(1)},"amount":3000,
        "captures":[\{"method":2,"amount":3000,"released":0}],
        "lines":[\{"line":1,"quantity":2,"amount":3000,"funding":[\{"method":2,"amount":3000}]}]}
        """.replace("\n", "")
    expect shares_at(forecast, "shipments.1.captures") == [(3, 8000)]
    expect shares_at(forecast, "shipments.2.lines.0.funding") == [(3, 1000), (1, 1000)]
    expect shares_at(forecast, "shipments.3.captures") == [(4, 2000)]
    expect forecast.json_at("lapses") == "[\{\"method\":2,\"at\":{order.day(7)},\"amount\":11000}]"
    expect forecast.json_at("needs_hold") == `{"amount":0,"lines":[]}`
  })
}

test "single-capture fresh holds are one to a shipment, and release nothing" {
  with_server(() => {
    order = usual_order()
    forecast = order.post("forecast", usual_plan(`{"card":"visa","single_capture":true}`))
    expect order.fresh_holds(forecast) == [(3, 7000, 2, 7), (4, 2000, 3, 10), (5, 2000, 4, 14)]
    expect shares_at(forecast, "shipments.1.lines.0.funding") == [(3, 7000), (1, 1000)]
    expect forecast.body.count(`"released":0}`) == forecast.body.count(`"released"`) == 5
  })
}

test "a plan that's short and has no fresh hold gets its shipment's 402, and changes nothing" {
  with_server(() => {
    order = usual_order()
    before = order.get().body
    for route in plan_routes {
      refused = order.post(route, usual_plan(none))
      expect refusal_of(refused) == (402, "insufficient_funds", 2)
      expect refused.json_at("unfunded") == one_unit_short(2, 7000) and order.get().body == before
    }
  })
}

test "what a single capture releases isn't a lapse, and goods outside the plan still need a hold" {
  with_server(() => {
    order = usual_order(is_single: true)
    forecast = order.post("forecast", plan_of([(0, 1, 2), (0, 2, 1), (2, 3, 1)], visa))
    expect forecast.json_at("shipments.0.captures")
      == `[{"method":2,"amount":3000,"released":11000}]`
    expect order.fresh_holds(forecast) == [(3, 9000, 2, 0)] and forecast.json_at("lapses") == "[]"
    expect forecast.json_at("needs_hold") == one_unit_short(3, 2000)
  })
}

test "a shipment that's still short before a fresh hold expires gets another" {
  with_server(() => {
    order = new_order(admin(), [(150, 1), (10, 10)])
    _ = order.hold(100, 30 * a_day, is_single: true)
    forecast = order.post("forecast", plan_of([(0, 1, 1), (1, 2, 1), (2, 2, 9)], visa))
    expect order.fresh_holds(forecast) == [(2, 150, 1, 0), (3, 90, 3, 2)]
    expect forecast.int_at("fresh_holds.0.unfunded.amount") == 50
    expect shares_at(forecast, "shipments.0.captures") == [(2, 150)]
    expect forecast.json_at("shipments.1.captures") == `[{"method":1,"amount":10,"released":90}]`
    expect shares_at(forecast, "shipments.2.captures") == [(3, 90)]
  })
}

test "a single-capture hold is filled first, even if more urgent money then lapses" {
  with_server(() => {
    order = new_order(admin(), [(6000, 1), (5000, 1)])
    _ = (order.hold(5000, a_day), order.hold(5000, 7 * a_day, is_single: true))
    _ = order.gift_card(1000)
    forecast = order.post("forecast", plan_of([(0, 1, 1), (2, 2, 1)], visa))
    expect shares_at(forecast, "shipments.0.lines.0.funding") == [(2, 5000), (1, 1000)]
    expect shares_at(forecast, "lapses") == [(1, 4000)]
    expect shares_at(forecast, "fresh_holds") == [(4, 4000)]
    expect shares_at(forecast, "shipments.1.lines.0.funding") == [(4, 4000), (3, 1000)]
  })
}

test "lapses are after the order's clock and up to the last shipment, by time and then number" {
  with_server(() => {
    order = new_order(admin(), [(10, 9)])
    _ = (order.hold(1, 5), order.hold(2, 25), order.hold(3, 26), order.hold(4, 25, is_single: true))
    _ = order.post("gift-cards", `{"code":"g","amount":20,"expires_in_seconds":9}`)
    _ = (order.hold(10, 7), order.gift_card(50), order.advance(5))
    _ = (order.ship([(1, 2)]), order.refund(1, 3))
    forecast = order.post("forecast", plan_body([(20, [(1, 1)])], none))
    expect shares_at(forecast, "lapses") == [(5, 13), (2, 2), (4, 4)]
    expect forecast.int_at("shipments.size") == 1 and forecast.int_at("shipments.0.shipment") == 2
  })
}

test "a plan's times and goods are checked before its money, and only its own developer's" {
  with_server(() => {
    order = usual_order()
    intruder = Rehearsal { client: add_developer("bo"), path: order.path }
    before = order.get().body
    for route in plan_routes {
      too_many = plan_of([(7, 2, 1), (8, 1, 2), (9, 1, 1)])
      expect refusal_of(order.post(route, too_many)) == (409, "not_open", 3)
      backward = plan_of([(2, 2, 1), (1, 3, 1)])
      expect refusal_of(order.post(route, backward)) == (400, "out_of_order", 2)
      unknown = plan_of([(7, 2, 1), (8, 4, 1)])
      expect refusal_of(order.post(route, unknown)) == (400, "no_such_line", 2)
      distant = plan_body([(7 * a_day, [(2, 1)]), (Int.max_value(), [(1, 1)])], none)
      expect refusal_of(order.post(route, distant)) == (400, "too_far_ahead", 2)
      expect intruder.post(route, usual_plan()).status() == 404 and order.get().body == before
    }
  })
}

test "a plan whose fresh holds would pass the limit on methods is refused whole" {
  with_server(() => {
    order = usual_order()
    for _ in 0..97 { _ = order.hold(1, 1) }
    for route in plan_routes {
      expect refusal_of(order.post(route, usual_plan())) == (409, "too_many_methods", 4)
    }

    expect order.get().int_at("methods.size") == 99 and order.get().int_at("captured") == 0
  })
}

test "a plan needs 1 to 200 well-formed shipments, and its fresh hold has no amount" {
  with_server(() => {
    order = new_order(admin(), [(1, 300)])
    for route in plan_routes {
      for (body, field) in [
        (plan_of([], visa), "shipments"),
        (plan_of(List.filled(201, (0, 1, 1)), visa), "shipments"),
        (plan_of([(0, 1, 1), (-1, 1, 1)], visa), "shipments[1].after_seconds"),
        (plan_of([(0, 1, 0)], visa), "shipments[0].items[0].quantity"),
        (plan_body([(0, [])], visa), "shipments[0].items"),
        (plan_of([(0, 1, 1)], `{"card":"visa","amount":1}`), "fresh_hold.amount"),
        (
          plan_of([(0, 1, 1)], `{"card":"visa","expires_in_seconds":0}`),
          "fresh_hold.expires_in_seconds",
        ),
        (plan_of([(0, 1, 1)], `{"card":""}`), "fresh_hold.card"),
        (plan_of([(0, 1, 1)], `{"card":"a\u0000"}`), "fresh_hold.card"),
      ] {
        refused = order.post(route, body)
        expect refused.status() == 400 and refused.text_at("field") == field
      }
    }
  })
}

// ## Carrying out a plan

test "a plan does what its forecast said, once, and leaves ordinary holds and shipments" {
  with_server(() => {
    order = usual_order()
    last_day = order.day(14)
    forecast = order.with_key("k").post("forecast", usual_plan())
    done = order.with_key("k").post("plans", usual_plan())
    expect done.status() == 201 and done.body == forecast.body
    shown = order.get()
    expect shown.json_at("now") == last_day and shown.int_at("captured") == 15_000
    expect shown.int_at("methods.size") == 4 and shown.text_at("methods.3.label") == "visa"
    expect shares_at(order.refund(3, 3500), "returned") == [(4, 2000), (1, 1000), (3, 500)]

    before = order.get().body
    repeat = order.with_key("k").post("plans", usual_plan())
    expect repeat.status() == 201 and repeat.body == done.body
    expect refusal_of(order.post("plans", usual_plan())) == (409, "not_open", 1)
    expect order.with_key("k").post("plans", usual_plan(none)).text_at("code") == "key_reused"
    expect order.get().body == before
  })
}

test "a refused plan doesn't use up its key, and a repeat isn't swayed by what has happened since" {
  with_server(() => {
    order = usual_order()
    plan = plan_of([(1, 1, 1), (8, 3, 1)])
    expect order.with_key("k").post("plans", plan).status() == 402
    _ = order.post("gift-cards", `{"code":"g","amount":1500,"expires_in_seconds":864000}`)
    done = order.with_key("k").post("plans", plan)
    expect done.status() == 201 and done.int_at("needs_hold.amount") == 11_000

    _ = (order.refund(3, 2000), order.advance(5 * a_day))
    expect order.post("plans", plan_of([(0, 2, 1), (9, 1, 1)], visa)).status() == 201
    expect order.with_key("k").post("plans", plan).body == done.body
  })
}
