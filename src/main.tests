// These tests run the real server beside an empty database, on a simulated network and clock.
import json
import keys { KeyChecks }
import tasks
import server/access_test { Customer }
import server/scenarios { Reply, TestClient, anonymous, wait }
import server/test_db
import server/two_worlds
import ./scenes/replies { code_of, money_of, shares_at }
import ./scenes/requests {
  Rehearsal, a_day, add_developer, admin, new_order, plan_body, plan_of, plan_routes, small_plan,
  usual_order, usual_plan, visa, with_token,
}
import ./scenes/sandbox { fake_keys, is_edit_saved, with_server }

with scenarios
with Keys, KeyChecks = fake_keys()

// ## Orders, holds and the clock

test "only the admin adds developers" {
  with_server(() => {
    expect anonymous().post("/developers", `{"name":"bo"}`).status() == 401
    expect add_developer("ann").post("/developers", `{"name":"bo"}`).status() == 403
  })
}

test "the server won't start with an admin's token that could be guessed"
    with Keys, KeyChecks = fake_keys("just 15 letters") {
  test_db.run(main, database.Migrations.steps, autostart: false, () => {
    ended = scenarios.run_command("")
    expect ended.exit_code == 2 and ended.stderr.contains("ADMIN_TOKEN")
  })
}

test "only the admin replaces a token, which ends the old one and keeps the orders" {
  with_server(() => {
    ann = add_developer("ann")
    order = new_order(ann, [(1, 1)])
    expect ann.post("/developers/2/token", "").status() == 403
    expect admin().post("/developers/3/token", "").status() == 404
    renewed = with_token("ann", admin().post("/developers/2/token", "").text_at("token"))
    expect order.get().status() == 401 and renewed.get(order.path).status() == 200
  })
}

test "the admin's own token is a setting, so no route issues another for the admin's orders" {
  with_server(() => {
    refused = admin().post("/developers/1/token", "")
    expect refused.status() == 409 and refused.text_at("code") == "admin_token_is_a_setting"
    expect not is_edit_saved(["update developer set token_hash = sha256('a token') where id = 1"])
  })
}

type DeveloperId = Int where 1 <= it <= 3
type FewIds = List<DeveloperId> where it.size <= 4

test "whoever's token is replaced, just one of all those ever issued reaches each order" (
  ids: FewIds,
) {
  with_server(() => {
    var clients: List<TestClient> = [admin(), add_developer("ann"), add_developer("bo")]
    orders = clients.map(client => new_order(client, [(1, 1)]))
    for id in ids {
      reply = admin().post("/developers/{id}/token", "")
      if reply.status() == 201 { clients.push(with_token("renewed", reply.text_at("token"))) }
    }

    for order in orders {
      expect clients.count(client => client.get(order.path).status() == 200) == 1
    }
  })
}

test "an order is saved with numbered lines, and listed for its developer alone" {
  with_server(() => {
    (ann, bo) = (add_developer("ann"), add_developer("bo"))
    order = new_order(ann, [(1500, 2), (0, 1), (400, 3)])
    shown = order.get()
    expect shown.int_at("total") == 4200
    expect shown.int_at("lines.2.line") == 3 and shown.int_at("lines.2.unit_price") == 400
    expect ann.get("/orders").int_at("items.size") == 1
    expect bo.get("/orders").int_at("items.size") == 0
    expect bo.get(order.path).status() == 404
  })
}

test "orders are listed oldest first, a page at a time, each with its own clock" {
  with_server(() => {
    orders = List.filled_by(3, _ => new_order(admin(), [(1, 1)]))
    now = orders[1].advance(60).text_at("now")
    first = admin().get("/orders?limit=2")
    expect first.int_at("items.size") == 2 and first.int_at("items.0.id") == 1
    expect first.json_at("items.1") == "\{\"id\":2,\"now\":\"{now}\"}"
    rest = admin().get("/orders?limit=2&after={first.text_at("next")}")
    expect rest.int_at("items.size") == 1 and rest.int_at("items.0.id") == 3
  })
}

test "an order needs lines, with prices and quantities in range" {
  with_server(() => {
    for body in [
      `{"lines":[]}`,
      `{"lines":[{"sku":"","unit_price":1,"quantity":1}]}`,
      `{"lines":[{"sku":"a\u0000","unit_price":1,"quantity":1}]}`,
      `{"lines":[{"sku":"mug","unit_price":-1,"quantity":1}]}`,
      `{"lines":[{"sku":"mug","unit_price":1.5,"quantity":1}]}`,
      `{"lines":[{"sku":"mug","unit_price":100000001,"quantity":1}]}`,
      `{"lines":[{"sku":"mug","unit_price":1,"quantity":0}]}`,
    ] {
      expect admin().post("/orders", body).status() == 400
    }

    expect admin().get("/orders").int_at("items.size") == 0
  })
}

test "a name with a NUL is refused by its field, and one with another control character isn't" {
  with_server(() => {
    order = new_order(admin(), [(100, 1)])
    line = `"unit_price":1,"quantity":1}`
    for (path, body, field) in [
      ("/orders", "\{\"lines\":[\{\"sku\":\"mug\",{line},\{\"sku\":NAME,{line}]}", "lines[1].sku"),
      ("{order.path}/holds", `{"card":NAME,"amount":1}`, "card"),
      ("{order.path}/gift-cards", `{"code":NAME,"amount":1}`, "code"),
      ("/developers", `{"name":NAME}`, "name"),
    ] {
      before = test_db.read_rows()
      refused = admin().post(path, body.replace("NAME", `"a\u0000b"`))
      expect refused.status() == 400 and refused.text_at("error") == "{field}: can't have a NUL"
      expect refused.text_at("field") == field and test_db.read_rows() == before
      expect admin().post(path, body.replace("NAME", `"a\u0001b"`)).status() == 201
    }
  })
}

// A body for each route that takes one, with all of the text that it can have.
const sample_bodies: List<(Text, Text)> = [
  ("/developers", `{"name":"ann"}`),
  ("/developers/:id/token", ""),
  ("/orders", `{"lines":[{"sku":"mug","unit_price":1,"quantity":1}]}`),
  ("/orders/:id/holds", `{"card":"visa","amount":1}`),
  ("/orders/:id/gift-cards", `{"code":"gift","amount":1}`),
  ("/orders/:id/resize", `{"method":1,"amount":1}`),
  ("/orders/:id/clock", `{"advance_seconds":1}`),
  ("/orders/:id/shipments", `{"items":[{"line":1,"quantity":1}]}`),
  ("/orders/:id/forecast", small_plan()),
  ("/orders/:id/plans", small_plan()),
  ("/orders/:id/refunds", `{"line":1,"amount":1}`),
]

type Affix = Text where it.char_count() <= 40

test "any text in any route's body is accepted, or else refused by its field for having a NUL" (
  start: Affix,
  has_nul: Bool,
  end: Affix,
) {
  text = "{start}{if has_nul { "\0" } else { "a" }}{end}"
  with_server(() => {
    for (method, route) in scenarios.served_routes() {
      expect method == "GET" or sample_bodies.any(((sampled, _)) => sampled == route)
    }

    for (route, body) in sample_bodies {
      parts = body.split('"').list()
      for at in 3..parts.size by 2 {
        if parts[at - 1] != ":" { continue }  // It's a field's name.
        sent = "{parts[..at].join("\"")}{json.quote(text)}{parts[at + 1..].join("\"")}"
        reply = admin().post(route.replace("/orders/:id", new_order(admin(), [(1, 1)]).path), sent)
        if text.contains("\0") {
          expect reply.status() == 400 and reply.text_at("error").ends_with("can't have a NUL")
          expect reply.text_at("field").ends_with(parts[at - 2])
        } else {
          expect reply.status() is 200 | 201
        }
      }
    }
  })
}

test "a hold expires on the second, by its own order's clock and no other" {
  with_server(() => {
    (order, other) = (new_order(admin(), [(100, 1)]), new_order(admin(), [(100, 1)]))
    expect order.hold(100, 60).int_at("method") == 1 and other.hold(100, 60).status() == 201
    expect order.gift_card(50).json_at("expires_at") == "null"
    wait(5m)
    expect order.advance(59).text_at("methods.0.status") == "open"
    expect order.advance(1).text_at("methods.0.status") == "expired"
    expect order.get().text_at("methods.1.status") == "open"
    expect other.get().text_at("methods.0.status") == "open"
  })
}

test "a gift card's code may be the same as a card's name" {
  with_server(() => {
    order = new_order(admin(), [(100, 1)])
    expect order.gift_card(5, order.hold(5).text_at("label")).status() == 201
  })
}

test "a hold lasts a week unless it's told otherwise, and a gift card may expire too" {
  with_server(() => {
    order = new_order(admin(), [(100, 1)])
    expect order.post("holds", `{"card":"visa","amount":100}`).text_at("kind") == "hold"
    _ = order.post("gift-cards", `{"code":"g","amount":5,"expires_in_seconds":604799}`)
    nearly = order.advance(604_799)
    expect nearly.text_at("methods.0.status") == "open"
    expect nearly.text_at("methods.1.status") == "expired"
    expect order.advance(1).text_at("methods.0.status") == "expired"
  })
}

test "the clock only goes forward, and not past the year 9999" {
  with_server(() => {
    order = new_order(admin(), [(100, 1)])
    start = order.get().text_at("now")
    for seconds in [0, -1, 252_000_000_000, Int.max_value()] {
      expect order.advance(seconds).status() == 400 and order.hold(1, seconds).status() == 400
    }

    expect order.get().text_at("now") == start
    expect order.advance(251_500_000_000).text_at("now").starts_with("9996-")
    expect order.get().text_at("now").starts_with("9996-")
  })
}

test "the clock starts on a whole second, and can reach the last one of the year 9999" {
  with_server(() => {
    wait(1500ms)
    order = new_order(admin(), [(100, 1)])
    expect order.get().text_at("now") == "2027-03-01T09:00:01.000Z"
    left = 253_402_300_799 - 1_803_891_601
    expect order.advance(left + 1).text_at("code") == "too_far_ahead"
    expect order.hold(1, left + 1).text_at("code") == "too_far_ahead"
    expect order.hold(1, left).text_at("expires_at") == "9999-12-31T23:59:59.000Z"
    expect order.advance(left).text_at("now") == "9999-12-31T23:59:59.000Z"
  })
}

test "an order refuses an empty hold, a gift card that it already has, and a 101st method" {
  with_server(() => {
    order = new_order(admin(), [(100, 1)])
    expect order.hold(0).status() == 400 and order.gift_card(-1).status() == 400
    expect order.gift_card(5).status() == 201
    expect order.gift_card(5).text_at("code") == "duplicate_gift_card"
    for _ in 0..99 { expect order.hold(1).status() == 201 }
    expect order.hold(1).text_at("code") == "too_many_methods"
  })
}

// ## Shipments

test "a shipment returns its captures and its trail, and the order keeps them" {
  with_server(() => {
    order = new_order(admin(), [(30, 2), (25, 2)])
    _ = (order.gift_card(40), order.hold(50), order.hold(20, 60, is_single: true))
    shipment = order.ship([(2, 1), (1, 2)])
    expect shipment.status() == 201 and shipment.int_at("amount") == 85
    expect shipment.json_at("captures.1") == `{"method":2,"amount":50,"released":0}`
    expect shipment.json_at("lines.0.funding")
      == `[{"method":3,"amount":20},{"method":2,"amount":40}]`
    expect shipment.json_at("lines.1.funding")
      == `[{"method":2,"amount":10},{"method":1,"amount":15}]`

    now = order.advance(2000).text_at("now")
    expect order.ship([(2, 1)]).int_at("shipment") == 2
    shown = order.get()
    expect shown.int_at("captured") == 110 and shown.int_at("lines.1.open_quantity") == 0
    expect shown.json_at("lines.1.funding.2")
      == "\{\"shipment\":2,\"method\":1,\"amount\":25,\"at\":\"{now}\"}"
    expect shown.text_at("methods.1.status") == "spent"
  })
}

test "a single capture releases the rest of its hold" {
  with_server(() => {
    order = new_order(admin(), [(30, 2)])
    _ = order.hold(60, is_single: true)
    expect order.ship([(1, 1)]).json_at("captures") == `[{"method":1,"amount":30,"released":30}]`
    expect order.get().int_at("methods.0.released") == 30
    expect order.ship([(1, 1)]).status() == 402
  })
}

test "an order can have 20 single-capture holds open at once" {
  with_server(() => {
    order = new_order(admin(), [(1, 30)])
    for _ in 0..20 { expect order.hold(1, is_single: true).status() == 201 }
    expect order.hold(1, is_single: true).text_at("code") == "too_many_single_capture_holds"
    expect order.hold(1, 2000).status() == 201 and order.ship([(1, 1)]).status() == 201
    expect order.hold(1, is_single: true).status() == 201
    _ = order.advance(1000)
    expect order.hold(1, is_single: true).status() == 201  // The others have expired.
  })
}

test "a refused shipment changes nothing" {
  with_server(() => {
    order = new_order(admin(), [(30, 2), (5, 1)])
    _ = order.hold(64)
    before = order.get().body
    expect order.ship([(1, 2), (2, 1)]).text_at("code") == "insufficient_funds"
    expect order.ship([(1, 1), (2, 2)]).text_at("code") == "not_open"
    expect order.ship([(1, 1), (3, 1)]).text_at("code") == "no_such_line"
    expect order.ship([]).status() == 400 and order.ship([(1, 0)]).status() == 400
    expect order.get().body == before
  })
}

test "a refusal names the shipment's unfunded lines, and the same key works once it's funded" {
  with_server(() => {
    order = new_order(admin(), [(99, 1), (30, 2), (5, 3)])
    _ = order.hold(64)
    refused = order.with_key("k").ship([(3, 2), (2, 2)])
    expect refused.status() == 402
    expect refused.json_at("unfunded")
      == `{"amount":6,"lines":[{"line":3,"sku":"admin's mug","quantity":2,"amount":6}]}`
    _ = order.gift_card(6)
    expect order.with_key("k").ship([(3, 2), (2, 2)]).status() == 201
  })
}

test "an order asks for a fresh hold after a single capture or an expiry, and for just enough" {
  with_server(() => {
    order = new_order(admin(), [(30, 1), (20, 2)])
    expect order.get().int_at("needs_hold.amount") == 70
    _ = order.hold(70, is_single: true)
    expect order.get().json_at("needs_hold") == `{"amount":0,"lines":[]}`
    expect order.ship([(1, 1)]).json_at("needs_hold.lines")
      == `[{"line":2,"sku":"admin's mug","quantity":2,"amount":40}]`
    _ = order.hold(40, 60)
    expect order.get().int_at("needs_hold.amount") == 0
    expect order.advance(60).int_at("needs_hold.amount") == 40
    _ = order.hold(39)
    expect order.ship([(2, 2)]).status() == 402
    _ = order.hold(1)
    expect order.ship([(2, 2)]).int_at("needs_hold.amount") == 0
  })
}

// ## Refunds

test "a refund goes back along the line's trail, and a gift card can spend it again" {
  with_server(() => {
    order = new_order(admin(), [(50, 1), (20, 1)])
    _ = (order.hold(30), order.gift_card(20), order.ship([(1, 1)]), order.advance(5000))
    expect order.refund(1, 51).text_at("code") == "exceeds_funding"
    expect order.refund(2, 1).text_at("code") == "exceeds_funding"
    expect order.refund(3, 1).text_at("code") == "no_such_line"
    expect order.refund(1, 0).status() == 400

    for _ in 0..2 {
      expect order.with_key("k").refund(1, 25).json_at("returned")
        == `[{"method":2,"amount":20},{"method":1,"amount":5}]`
    }

    shown = order.get()
    expect shown.int_at("refunded") == 25 and shown.int_at("lines.0.refunds.1.amount") == 5
    expect shown.int_at("methods.1.available") == 20 and shown.int_at("needs_hold.amount") == 0
    expect order.ship([(2, 1)]).json_at("lines.0.funding") == `[{"method":2,"amount":20}]`
  })
}

test "a saved trail keeps the order in which its methods paid, and a refund goes by that" {
  with_server(() => {
    order = new_order(admin(), [(30, 1)])
    _ = (order.hold(10, 200), order.hold(10, 300), order.hold(10, 100), order.ship([(1, 1)]))
    expect shares_at(order.get(), "lines.0.funding") == [(3, 10), (1, 10), (2, 10)]
    expect shares_at(order.refund(1, 25), "returned") == [(2, 10), (1, 10), (3, 5)]
  })
}

test "an order shows each line's and each method's totals, with the times of its trail" {
  with_server(() => {
    order = new_order(admin(), [(10, 3), (20, 2)])
    _ = (order.hold(25, 60), order.gift_card(40))
    shipped_at = order.advance(10).text_at("now")
    shipment = order.ship([(1, 2)])
    expect shipment.text_at("at") == shipped_at
    expect shipment.json_at("lines")
      == `[{"line":1,"quantity":2,"amount":20,"funding":[{"method":1,"amount":20}]}]`

    refunded_at = order.advance(50).text_at("now")
    _ = (order.ship([(2, 1)]), order.refund(2, 3))
    refund = order.refund(1, 4)
    expect refund.status() == 201 and refund.text_at("at") == refunded_at
    expect ["refund", "line", "amount"].map(field => refund.int_at(field)) == [2, 1, 4]

    shown = order.advance(1)
    expect shown.body == order.get().body and shown.text_at("methods.0.status") == "expired"
    expect shown.text_at("lines.0.funding.0.at") == shipped_at
    expect shown.json_at("lines.0.refunds")
      == "[\{\"refund\":2,\"method\":1,\"amount\":4,\"at\":\"{refunded_at}\"}]"
    for (path, fields, expected) in [
      ("lines.0", "quantity open_quantity captured refunded", [3, 1, 20, 4]),
      ("lines.1", "quantity open_quantity captured refunded", [2, 1, 20, 3]),
      ("methods.0", "available captured refunded released", [0, 20, 4, 5]),
      ("methods.1", "available captured refunded released", [23, 20, 3, 0]),
    ] {
      expect fields.words().map(field => shown.int_at("{path}.{field}")) == expected
    }
  })
}

test "an order takes 200 shipments and 500 refunds, and no more" {
  set_time_limit(5m)
  with_server(() => {
    order = new_order(admin(), [(3, 201)])
    _ = order.hold(603)
    for number in 1..=200 { expect order.ship([(1, 1)]).int_at("shipment") == number }
    expect order.ship([(1, 1)]).text_at("code") == "too_many_shipments"
    for number in 1..=500 { expect order.refund(1, 1).int_at("refund") == number }
    expect order.refund(1, 1).text_at("code") == "too_many_refunds"
  })
}

// ## Forecasts

fn one_unit_short(line: Int, amount: Int) -> Text {
  """
    \{"amount":{amount},"lines":[\{"line":{line},"sku":"admin's mug","quantity":1,"amount":{amount}}]}
    """
}

fn refusal_of(reply: Reply) -> (Int, Text, Int) {
  (reply.status(), reply.text_at("code"), reply.int_at("position"))
}

test "a forecast shows each shipment, fresh hold and lapse, and changes nothing" {
  with_server(() => {
    order = usual_order()
    before = order.get().body
    forecast = order.post("forecast", usual_plan())
    expect forecast.status() == 200 and order.get().body == before
    expect order.fresh_holds(forecast) == [(3, 9000, 2, 7), (4, 2000, 4, 14)]
    expect forecast.json_at("fresh_holds.0.expires_at") == order.day(14)
    expect forecast.json_at("fresh_holds.0.unfunded") == one_unit_short(2, 7000)
    expect forecast.json_at("fresh_holds.1.expires_at") == order.day(21)
    expect forecast.json_at("fresh_holds.1.unfunded") == one_unit_short(3, 2000)
    expect forecast.int_at("shipments.size") == 4
    expect forecast.json_at("shipments.0")
      == """
        \{"shipment":1,"at":{order.day(1)},"amount":3000,
        "captures":[\{"method":2,"amount":3000,"released":0}],
        "lines":[\{"line":1,"quantity":2,"amount":3000,"funding":[\{"method":2,"amount":3000}]}]}
        """.replace("\n", "")
    expect shares_at(forecast, "shipments.1.captures") == [(3, 8000)]
    expect shares_at(forecast, "shipments.2.lines.0.funding") == [(3, 1000), (1, 1000)]
    expect shares_at(forecast, "shipments.3.captures") == [(4, 2000)]
    expect forecast.json_at("lapses") == "[\{\"method\":2,\"at\":{order.day(7)},\"amount\":11000}]"
    expect forecast.json_at("needs_hold") == `{"amount":0,"lines":[]}`
  })
}

test "single-capture fresh holds are one to a shipment, and release nothing" {
  with_server(() => {
    order = usual_order()
    forecast = order.post("forecast", usual_plan(`{"card":"visa","single_capture":true}`))
    expect order.fresh_holds(forecast) == [(3, 7000, 2, 7), (4, 2000, 3, 10), (5, 2000, 4, 14)]
    expect shares_at(forecast, "shipments.1.lines.0.funding") == [(3, 7000), (1, 1000)]
    expect forecast.body.count(`"released":0}`) == forecast.body.count(`"released"`) == 5
  })
}

test "a plan that's short and has no fresh hold gets its shipment's 402, and changes nothing" {
  with_server(() => {
    order = usual_order()
    before = order.get().body
    for route in plan_routes {
      refused = order.post(route, usual_plan(none))
      expect refusal_of(refused) == (402, "insufficient_funds", 2)
      expect refused.json_at("unfunded") == one_unit_short(2, 7000) and order.get().body == before
    }
  })
}

test "what a single capture releases isn't a lapse, and goods outside the plan still need a hold" {
  with_server(() => {
    order = usual_order(is_single: true)
    forecast = order.post("forecast", plan_of([(0, 1, 2), (0, 2, 1), (2, 3, 1)], visa))
    expect forecast.json_at("shipments.0.captures")
      == `[{"method":2,"amount":3000,"released":11000}]`
    expect order.fresh_holds(forecast) == [(3, 9000, 2, 0)] and forecast.json_at("lapses") == "[]"
    expect forecast.json_at("needs_hold") == one_unit_short(3, 2000)
  })
}

test "a shipment that's still short before a fresh hold expires gets another" {
  with_server(() => {
    order = new_order(admin(), [(150, 1), (10, 10)])
    _ = order.hold(100, 30 * a_day, is_single: true)
    forecast = order.post("forecast", plan_of([(0, 1, 1), (1, 2, 1), (2, 2, 9)], visa))
    expect order.fresh_holds(forecast) == [(2, 150, 1, 0), (3, 90, 3, 2)]
    expect forecast.int_at("fresh_holds.0.unfunded.amount") == 50
    expect shares_at(forecast, "shipments.0.captures") == [(2, 150)]
    expect forecast.json_at("shipments.1.captures") == `[{"method":1,"amount":10,"released":90}]`
    expect shares_at(forecast, "shipments.2.captures") == [(3, 90)]
  })
}

test "lapses are after the order's clock and up to the last shipment, by time and then number" {
  with_server(() => {
    order = new_order(admin(), [(10, 9)])
    _ = (order.hold(1, 5), order.hold(2, 25), order.hold(3, 26), order.hold(4, 25, is_single: true))
    _ = order.post("gift-cards", `{"code":"g","amount":20,"expires_in_seconds":9}`)
    _ = (order.hold(10, 7), order.gift_card(50), order.advance(5))
    _ = (order.ship([(1, 2)]), order.refund(1, 3))
    forecast = order.post("forecast", plan_body([(20, [(1, 1)])], none))
    expect shares_at(forecast, "lapses") == [(5, 13), (2, 2), (4, 4)]
    expect forecast.int_at("shipments.size") == 1 and forecast.int_at("shipments.0.shipment") == 2
  })
}

test "a plan's times and goods are checked before its money, and only its own developer's" {
  with_server(() => {
    order = usual_order()
    intruder = Rehearsal { client: add_developer("bo"), path: order.path }
    before = order.get().body
    for route in plan_routes {
      too_many = plan_of([(7, 2, 1), (8, 1, 2), (9, 1, 1)])
      expect refusal_of(order.post(route, too_many)) == (409, "not_open", 3)
      backward = plan_of([(2, 2, 1), (1, 3, 1)])
      expect refusal_of(order.post(route, backward)) == (400, "out_of_order", 2)
      unknown = plan_of([(7, 2, 1), (8, 4, 1)])
      expect refusal_of(order.post(route, unknown)) == (400, "no_such_line", 2)
      distant = plan_body([(7 * a_day, [(2, 1)]), (Int.max_value(), [(1, 1)])], none)
      expect refusal_of(order.post(route, distant)) == (400, "too_far_ahead", 2)
      expect intruder.post(route, usual_plan()).status() == 404 and order.get().body == before
    }
  })
}

test "a plan whose fresh holds would pass the limit on methods is refused whole" {
  with_server(() => {
    order = usual_order()
    for _ in 0..97 { _ = order.hold(1, 1) }
    for route in plan_routes {
      expect refusal_of(order.post(route, usual_plan())) == (409, "too_many_methods", 4)
    }

    expect order.get().int_at("methods.size") == 99 and order.get().int_at("captured") == 0
  })
}

test "a plan needs 1 to 200 well-formed shipments, and its fresh hold has no amount" {
  with_server(() => {
    order = new_order(admin(), [(1, 300)])
    for route in plan_routes {
      for (body, field) in [
        (plan_of([], visa), "shipments"),
        (plan_of(List.filled(201, (0, 1, 1)), visa), "shipments"),
        (plan_of([(0, 1, 1), (-1, 1, 1)], visa), "shipments[1].after_seconds"),
        (plan_of([(0, 1, 0)], visa), "shipments[0].items[0].quantity"),
        (plan_body([(0, [])], visa), "shipments[0].items"),
        (plan_of([(0, 1, 1)], `{"card":"visa","amount":1}`), "fresh_hold.amount"),
        (
          plan_of([(0, 1, 1)], `{"card":"visa","expires_in_seconds":0}`),
          "fresh_hold.expires_in_seconds",
        ),
        (plan_of([(0, 1, 1)], `{"card":""}`), "fresh_hold.card"),
        (plan_of([(0, 1, 1)], `{"card":"a\u0000"}`), "fresh_hold.card"),
      ] {
        refused = order.post(route, body)
        expect refused.status() == 400 and refused.text_at("field") == field
      }
    }
  })
}

// ## Carrying out a plan

test "a plan does what its forecast said, once, and leaves ordinary holds and shipments" {
  with_server(() => {
    order = usual_order()
    last_day = order.day(14)
    forecast = order.with_key("k").post("forecast", usual_plan())
    done = order.with_key("k").post("plans", usual_plan())
    expect done.status() == 201 and done.body == forecast.body
    shown = order.get()
    expect shown.json_at("now") == last_day and shown.int_at("captured") == 15_000
    expect shown.int_at("methods.size") == 4 and shown.text_at("methods.3.label") == "visa"
    expect shares_at(order.refund(3, 3500), "returned") == [(4, 2000), (1, 1000), (3, 500)]

    before = order.get().body
    repeat = order.with_key("k").post("plans", usual_plan())
    expect repeat.status() == 201 and repeat.body == done.body
    expect refusal_of(order.post("plans", usual_plan())) == (409, "not_open", 1)
    expect order.with_key("k").post("plans", usual_plan(none)).text_at("code") == "key_reused"
    expect order.get().body == before
  })
}

test "a refused plan doesn't use up its key, and a repeat isn't swayed by what has happened since" {
  with_server(() => {
    order = usual_order()
    plan = plan_of([(1, 1, 1), (8, 3, 1)])
    expect order.with_key("k").post("plans", plan).status() == 402
    _ = order.post("gift-cards", `{"code":"g","amount":1500,"expires_in_seconds":864000}`)
    done = order.with_key("k").post("plans", plan)
    expect done.status() == 201 and done.int_at("needs_hold.amount") == 11_000

    _ = (order.refund(3, 2000), order.advance(5 * a_day))
    expect order.post("plans", plan_of([(0, 2, 1), (9, 1, 1)], visa)).status() == 201
    expect order.with_key("k").post("plans", plan).body == done.body
  })
}

// ## Resizing a hold

test "what's taken off a hold isn't released and doesn't lapse, and its goods need a hold" {
  with_server(() => {
    order = usual_order()
    before = order.get()
    resized = order.resize(2, 3000)
    expect resized.status() == 200 and money_of(resized) == [3000, 3000, 0, 0]
    for field in ["method", "kind", "label", "expires_at"] {
      expect resized.json_at(field) == before.json_at("methods.1.{field}")
    }

    shown = order.get()
    expect shown.json_at("methods.1") == resized.body
    expect shown.json_at("needs_hold")
      == """
        \{"amount":11000,"lines":[\{"line":2,"sku":"admin's mug","quantity":1,"amount":7000},
        \{"line":3,"sku":"admin's mug","quantity":2,"amount":4000}]}
        """.replace("\n", "")

    forecast = order.post("forecast", plan_of([(1, 1, 2), (7, 2, 1)], visa))
    expect forecast.json_at("lapses") == "[]" and order.fresh_holds(forecast) == [(3, 7000, 2, 7)]
  })
}

test "a raised hold funds the shipment that it was too small for" {
  with_server(() => {
    order = new_order(admin(), [(8000, 1)])
    _ = order.hold(5000)
    refused = order.ship([(1, 1)])
    expect refused.status() == 402 and refused.int_at("unfunded.amount") == 3000
    expect order.resize(1, 8000).status() == 200
    shipment = order.ship([(1, 1)])
    expect shipment.status() == 201 and shares_at(shipment, "captures") == [(1, 8000)]
    expect order.get().int_at("methods.size") == 1
  })
}

test "a resized hold can pay its new amount less its captures, and a refund doesn't add to that" {
  with_server(() => {
    order = usual_order()
    expect shares_at(order.ship([(1, 2)]), "captures") == [(2, 3000)]
    expect money_of(order.resize(2, 11_000)) == [11_000, 8000, 3000, 0]
    expect order.get().json_at("needs_hold")
      == `{"amount":3000,"lines":[{"line":3,"sku":"admin's mug","quantity":2,"amount":3000}]}`
    expect shares_at(order.refund(1, 1500), "returned") == [(2, 1500)]
    expect order.get().int_at("methods.1.available") == 8000
  })
}

test "an emptied hold that's raised is open again" {
  with_server(() => {
    order = new_order(admin(), [(1500, 2)])
    _ = (order.hold(1500), order.ship([(1, 1)]))
    expect order.get().text_at("methods.0.status") == "spent"
    resized = order.resize(1, 3000)
    expect resized.text_at("status") == "open" and resized.int_at("available") == 1500
    expect shares_at(order.ship([(1, 1)]), "captures") == [(1, 1500)]
  })
}

test "a single capture releases the rest of the hold's new amount, and ends its resizes" {
  with_server(() => {
    order = new_order(admin(), [(1500, 2)])
    _ = order.hold(1000, is_single: true)
    expect order.resize(1, 4000).status() == 200
    expect order.ship([(1, 2)]).json_at("captures")
      == `[{"method":1,"amount":3000,"released":1000}]`
    for amount in [3000, 4000, 5000] {
      expect code_of(order.resize(1, amount)) == (409, "cannot_resize")
    }

    expect order.get().int_at("methods.0.released") == 1000
  })
}

test "a hold can be lowered to what has been captured from it, and no further" {
  with_server(() => {
    order = usual_order()
    _ = (order.ship([(1, 2)]), order.refund(1, 1500))
    expect code_of(order.resize(2, 2999)) == (409, "cannot_resize")
    resized = order.resize(2, 3000)
    expect resized.text_at("status") == "spent" and money_of(resized) == [3000, 0, 3000, 0]
  })
}

test "a refused resize changes nothing" {
  with_server(() => {
    order = usual_order()
    before = order.get().body
    expect code_of(order.resize(1, 500)) == (409, "cannot_resize")
    for method in [3, 0, -1] {
      expect code_of(order.resize(method, 500)) == (400, "no_such_method")
    }

    for amount in [0, 100_000_000_000_001] {
      refused = order.resize(2, amount)
      expect refused.status() == 400 and refused.text_at("field") == "amount"
    }

    expect order.post("resize", `{"amount":500}`).text_at("field") == "method"
    intruder = Rehearsal { client: add_developer("bo"), path: order.path }
    expect intruder.resize(2, 500).status() == 404 and order.get().body == before

    expired = order.advance(604_800).body
    expect code_of(order.resize(2, 500)) == (409, "cannot_resize") and order.get().body == expired
  })
}

test "a repeated resize gets its first reply, and doesn't undo a later one" {
  with_server(() => {
    order = usual_order()
    first = order.with_key("k").resize(2, 9000)
    expect order.resize(2, 5000).status() == 200
    repeat = order.with_key("k").resize(2, 9000)
    expect repeat.status() == 200 and repeat.body == first.body and repeat.int_at("amount") == 9000
    expect order.get().int_at("methods.1.amount") == 5000
  })
}

test "an order takes 200 resizes, even to the same amount, and that limit is checked first" {
  set_time_limit(5m)
  with_server(() => {
    order = usual_order()
    expect order.resize(1, 500).status() == 409  // This doesn't count, and nor does a repeat.
    for _ in 0..2 { expect order.with_key("k").resize(2, 14_000).status() == 200 }
    for _ in 1..200 { expect order.resize(2, 14_000).status() == 200 }
    for method in 1..=3 {
      expect code_of(order.resize(method, 14_000)) == (409, "too_many_resizes")
    }

    expect order.with_key("k").resize(2, 14_000).status() == 200
    expect order.hold(1).int_at("method") == 3
  })
}

test "a plan goes by a resized hold, and its repeat isn't swayed by later resizes" {
  with_server(() => {
    order = usual_order()
    _ = order.resize(2, 4000)
    done = order.with_key("k").post("plans", plan_of([(1, 1, 2), (7, 2, 1)], visa))
    expect shares_at(done, "lapses") == [(2, 1000)]
    expect shares_at(done, "fresh_holds") == [(3, 7000)]
    expect done.int_at("needs_hold.amount") == 4000
    expect money_of(order.resize(3, 11_000)) == [11_000, 4000, 7000, 0]
    expect order.with_key("k").post("plans", plan_of([(1, 1, 2), (7, 2, 1)], visa)).body
      == done.body
  })
}

// ## Access

fn set_up_developer(name: Str) -> Customer {
  developer = add_developer(name)
  for _ in 0..2 {
    order = new_order(developer, [(100, 50)])
    _ = (order.hold(5000), order.ship([(1, 1)]), order.refund(1, 1), order.resize(1, 4000))
    for route in plan_routes { _ = order.post(route, plan_of([(0, 1, 1)], visa)) }
  }

  _ = developer.get("/orders?after={developer.get("/orders?limit=1").text_at("next")}")
  Customer { people: [developer] }
}

// This finds each route by itself, and fails if one developer can see or change another's data.
test "each route keeps developers apart" {
  set_time_limit(5m)
  access_test.run(with_server, set_up_developer, [
    :untested("/developers/*"),  // Only the admin can call these.
  ])
}

// An order's id comes from one counter, so the order exists in both worlds.
test "a developer can't tell what has happened to another's order" {
  set_time_limit(5m)
  two_worlds.run(with_server, worlds => {
    (ann, bo) = (add_developer("ann"), add_developer("bo"))
    (hers, his) = (new_order(ann, [(100, 5), (7, 1)]), new_order(bo, [(100, 5)]))
    _ = his.hold(300)
    _ = worlds.secretly(owner: ann, outsiders: [bo, admin(), anonymous()], () => {
      _ = (hers.gift_card(60), hers.with_key("k").hold(500), hers.ship([(1, 5)]))
      _ = (hers.refund(1, 30), hers.resize(2, 600))
      hers.advance(60)
    })

    // These would succeed on her order in one world, and fail in the other.
    intruder = Rehearsal { client: bo, path: hers.path }
    _ = (
      intruder.gift_card(60),
      intruder.ship([(2, 1)]),
      intruder.refund(1, 1),
      intruder.resize(2, 700),
    )
    for route in plan_routes { _ = intruder.post(route, plan_of([(0, 1, 1)], visa)) }
    _ = (his.with_key("k").gift_card(60), his.ship([(1, 1)]), his.refund(1, 1), his.resize(1, 400))
    for route in plan_routes { _ = his.post(route, plan_of([(0, 1, 1)], visa)) }
  })
}
