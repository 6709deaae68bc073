// These tests run the real server beside an empty database, on a simulated network and clock.
import json
import keys { KeyChecks }
import tasks
import server/access_test { Customer }
import server/scenarios { TestClient, anonymous, wait }
import server/test_db
import server/two_worlds
import ./scenes/requests {
  Rehearsal, add_developer, admin, new_order, plan_of, plan_routes, small_plan, visa, with_token,
}
import ./scenes/sandbox { fake_keys, is_edit_saved, with_server }

with scenarios
with Keys, KeyChecks = fake_keys()

// ## Orders, holds and the clock

test "only the admin adds developers" {
  with_server(() => {
    expect anonymous().post("/developers", `{"name":"bo"}`).status() == 401
    expect add_developer("ann").post("/developers", `{"name":"bo"}`).status() == 403
  })
}

test "the server won't start with an admin's token that could be guessed"
    with Keys, KeyChecks = fake_keys("just 15 letters") {
  test_db.run(main, database.Migrations.steps, autostart: false, () => {
    ended = scenarios.run_command("")
    expect ended.exit_code == 2 and ended.stderr.contains("ADMIN_TOKEN")
  })
}

test "only the admin replaces a token, which ends the old one and keeps the orders" {
  with_server(() => {
    ann = add_developer("ann")
    order = new_order(ann, [(1, 1)])
    expect ann.post("/developers/2/token", "").status() == 403
    expect admin().post("/developers/3/token", "").status() == 404
    renewed = with_token("ann", admin().post("/developers/2/token", "").text_at("token"))
    expect order.get().status() == 401 and renewed.get(order.path).status() == 200
  })
}

test "the admin's own token is a setting, so no route issues another for the admin's orders" {
  with_server(() => {
    refused = admin().post("/developers/1/token", "")
    expect refused.status() == 409 and refused.text_at("code") == "admin_token_is_a_setting"
    expect not is_edit_saved(["update developer set token_hash = sha256('a token') where id = 1"])
  })
}

type DeveloperId = Int where 1 <= it <= 3
type FewIds = List<DeveloperId> where it.size <= 4

test "whoever's token is replaced, just one of all those ever issued reaches each order" (
  ids: FewIds,
) {
  with_server(() => {
    var clients: List<TestClient> = [admin(), add_developer("ann"), add_developer("bo")]
    orders = clients.map(client => new_order(client, [(1, 1)]))
    for id in ids {
      reply = admin().post("/developers/{id}/token", "")
      if reply.status() == 201 { clients.push(with_token("renewed", reply.text_at("token"))) }
    }

    for order in orders {
      expect clients.count(client => client.get(order.path).status() == 200) == 1
    }
  })
}

test "an order is saved with numbered lines, and listed for its developer alone" {
  with_server(() => {
    (ann, bo) = (add_developer("ann"), add_developer("bo"))
    order = new_order(ann, [(1500, 2), (0, 1), (400, 3)])
    shown = order.get()
    expect shown.int_at("total") == 4200
    expect shown.int_at("lines.2.line") == 3 and shown.int_at("lines.2.unit_price") == 400
    expect ann.get("/orders").int_at("items.size") == 1
    expect bo.get("/orders").int_at("items.size") == 0
    expect bo.get(order.path).status() == 404
  })
}

test "orders are listed oldest first, a page at a time, each with its own clock" {
  with_server(() => {
    orders = List.filled_by(3, _ => new_order(admin(), [(1, 1)]))
    now = orders[1].advance(60).text_at("now")
    first = admin().get("/orders?limit=2")
    expect first.int_at("items.size") == 2 and first.int_at("items.0.id") == 1
    expect first.json_at("items.1") == "\{\"id\":2,\"now\":\"{now}\"}"
    rest = admin().get("/orders?limit=2&after={first.text_at("next")}")
    expect rest.int_at("items.size") == 1 and rest.int_at("items.0.id") == 3
  })
}

test "an order needs lines, with prices and quantities in range" {
  with_server(() => {
    for body in [
      `{"lines":[]}`,
      `{"lines":[{"sku":"","unit_price":1,"quantity":1}]}`,
      `{"lines":[{"sku":"a\u0000","unit_price":1,"quantity":1}]}`,
      `{"lines":[{"sku":"mug","unit_price":-1,"quantity":1}]}`,
      `{"lines":[{"sku":"mug","unit_price":1.5,"quantity":1}]}`,
      `{"lines":[{"sku":"mug","unit_price":100000001,"quantity":1}]}`,
      `{"lines":[{"sku":"mug","unit_price":1,"quantity":0}]}`,
    ] {
      expect admin().post("/orders", body).status() == 400
    }

    expect admin().get("/orders").int_at("items.size") == 0
  })
}

test "a name with a NUL is refused by its field, and one with another control character isn't" {
  with_server(() => {
    order = new_order(admin(), [(100, 1)])
    line = `"unit_price":1,"quantity":1}`
    for (path, body, field) in [
      ("/orders", "\{\"lines\":[\{\"sku\":\"mug\",{line},\{\"sku\":NAME,{line}]}", "lines[1].sku"),
      ("{order.path}/holds", `{"card":NAME,"amount":1}`, "card"),
      ("{order.path}/gift-cards", `{"code":NAME,"amount":1}`, "code"),
      ("/developers", `{"name":NAME}`, "name"),
    ] {
      before = test_db.read_rows()
      refused = admin().post(path, body.replace("NAME", `"a\u0000b"`))
      expect refused.status() == 400 and refused.text_at("error") == "{field}: can't have a NUL"
      expect refused.text_at("field") == field and test_db.read_rows() == before
      expect admin().post(path, body.replace("NAME", `"a\u0001b"`)).status() == 201
    }
  })
}

// A body for each route that takes one, with all of the text that it can have.
const sample_bodies: List<(Text, Text)> = [
  ("/developers", `{"name":"ann"}`),
  ("/developers/:id/token", ""),
  ("/orders", `{"lines":[{"sku":"mug","unit_price":1,"quantity":1}]}`),
  ("/orders/:id/holds", `{"card":"visa","amount":1}`),
  ("/orders/:id/gift-cards", `{"code":"gift","amount":1}`),
  ("/orders/:id/resize", `{"method":1,"amount":1}`),
  ("/orders/:id/clock", `{"advance_seconds":1}`),
  ("/orders/:id/shipments", `{"items":[{"line":1,"quantity":1}]}`),
  ("/orders/:id/forecast", small_plan()),
  ("/orders/:id/plans", small_plan()),
  ("/orders/:id/refunds", `{"line":1,"amount":1}`),
]

type Affix = Text where it.char_count() <= 40

test "any text in any route's body is accepted, or else refused by its field for having a NUL" (
  start: Affix,
  has_nul: Bool,
  end: Affix,
) {
  text = "{start}{if has_nul { "\0" } else { "a" }}{end}"
  with_server(() => {
    for (method, route) in scenarios.served_routes() {
      expect method == "GET" or sample_bodies.any(((sampled, _)) => sampled == route)
    }

    for (route, body) in sample_bodies {
      parts = body.split('"').list()
      for at in 3..parts.size by 2 {
        if parts[at - 1] != ":" { continue }  // It's a field's name.
        sent = "{parts[..at].join("\"")}{json.quote(text)}{parts[at + 1..].join("\"")}"
        reply = admin().post(route.replace("/orders/:id", new_order(admin(), [(1, 1)]).path), sent)
        if text.contains("\0") {
          expect reply.status() == 400 and reply.text_at("error").ends_with("can't have a NUL")
          expect reply.text_at("field").ends_with(parts[at - 2])
        } else {
          expect reply.status() is 200 | 201
        }
      }
    }
  })
}

test "a hold expires on the second, by its own order's clock and no other" {
  with_server(() => {
    (order, other) = (new_order(admin(), [(100, 1)]), new_order(admin(), [(100, 1)]))
    expect order.hold(100, 60).int_at("method") == 1 and other.hold(100, 60).status() == 201
    expect order.gift_card(50).json_at("expires_at") == "null"
    wait(5m)
    expect order.advance(59).text_at("methods.0.status") == "open"
    expect order.advance(1).text_at("methods.0.status") == "expired"
    expect order.get().text_at("methods.1.status") == "open"
    expect other.get().text_at("methods.0.status") == "open"
  })
}

test "a gift card's code may be the same as a card's name" {
  with_server(() => {
    order = new_order(admin(), [(100, 1)])
    expect order.gift_card(5, order.hold(5).text_at("label")).status() == 201
  })
}

test "a hold lasts a week unless it's told otherwise, and a gift card may expire too" {
  with_server(() => {
    order = new_order(admin(), [(100, 1)])
    expect order.post("holds", `{"card":"visa","amount":100}`).text_at("kind") == "hold"
    _ = order.post("gift-cards", `{"code":"g","amount":5,"expires_in_seconds":604799}`)
    nearly = order.advance(604_799)
    expect nearly.text_at("methods.0.status") == "open"
    expect nearly.text_at("methods.1.status") == "expired"
    expect order.advance(1).text_at("methods.0.status") == "expired"
  })
}

test "the clock only goes forward, and not past the year 9999" {
  with_server(() => {
    order = new_order(admin(), [(100, 1)])
    start = order.get().text_at("now")
    for seconds in [0, -1, 252_000_000_000, Int.max_value()] {
      expect order.advance(seconds).status() == 400 and order.hold(1, seconds).status() == 400
    }

    expect order.get().text_at("now") == start
    expect order.advance(251_500_000_000).text_at("now").starts_with("9996-")
    expect order.get().text_at("now").starts_with("9996-")
  })
}

test "the clock starts on a whole second, and can reach the last one of the year 9999" {
  with_server(() => {
    wait(1500ms)
    order = new_order(admin(), [(100, 1)])
    expect order.get().text_at("now") == "2027-03-01T09:00:01.000Z"
    left = 253_402_300_799 - 1_803_891_601
    expect order.advance(left + 1).text_at("code") == "too_far_ahead"
    expect order.hold(1, left + 1).text_at("code") == "too_far_ahead"
    expect order.hold(1, left).text_at("expires_at") == "9999-12-31T23:59:59.000Z"
    expect order.advance(left).text_at("now") == "9999-12-31T23:59:59.000Z"
  })
}

test "an order refuses an empty hold, a gift card that it already has, and a 101st method" {
  with_server(() => {
    order = new_order(admin(), [(100, 1)])
    expect order.hold(0).status() == 400 and order.gift_card(-1).status() == 400
    expect order.gift_card(5).status() == 201
    expect order.gift_card(5).text_at("code") == "duplicate_gift_card"
    for _ in 0..99 { expect order.hold(1).status() == 201 }
    expect order.hold(1).text_at("code") == "too_many_methods"
  })
}

// ## Access

fn set_up_developer(name: Str) -> Customer {
  developer = add_developer(name)
  for _ in 0..2 {
    order = new_order(developer, [(100, 50)])
    _ = (order.hold(5000), order.ship([(1, 1)]), order.refund(1, 1), order.resize(1, 4000))
    for route in plan_routes { _ = order.post(route, plan_of([(0, 1, 1)], visa)) }
  }

  _ = developer.get("/orders?after={developer.get("/orders?limit=1").text_at("next")}")
  Customer { people: [developer] }
}

// This finds each route by itself, and fails if one developer can see or change another's data.
test "each route keeps developers apart" {
  set_time_limit(5m)
  access_test.run(with_server, set_up_developer, [
    :untested("/developers/*"),  // Only the admin can call these.
  ])
}

// An order's id comes from one counter, so the order exists in both worlds.
test "a developer can't tell what has happened to another's order" {
  set_time_limit(5m)
  two_worlds.run(with_server, worlds => {
    (ann, bo) = (add_developer("ann"), add_developer("bo"))
    (hers, his) = (new_order(ann, [(100, 5), (7, 1)]), new_order(bo, [(100, 5)]))
    _ = his.hold(300)
    _ = worlds.secretly(owner: ann, outsiders: [bo, admin(), anonymous()], () => {
      _ = (hers.gift_card(60), hers.with_key("k").hold(500), hers.ship([(1, 5)]))
      _ = (hers.refund(1, 30), hers.resize(2, 600))
      hers.advance(60)
    })

    // These would succeed on her order in one world, and fail in the other.
    intruder = Rehearsal { client: bo, path: hers.path }
    _ = (
      intruder.gift_card(60),
      intruder.ship([(2, 1)]),
      intruder.refund(1, 1),
      intruder.resize(2, 700),
    )
    for route in plan_routes { _ = intruder.post(route, plan_of([(0, 1, 1)], visa)) }
    _ = (his.with_key("k").gift_card(60), his.ship([(1, 1)]), his.refund(1, 1), his.resize(1, 400))
    for route in plan_routes { _ = his.post(route, plan_of([(0, 1, 1)], visa)) }
  })
}
