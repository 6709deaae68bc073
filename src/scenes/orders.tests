// Orders, their holds and gift cards, and their clocks.
import keys { KeyChecks }
import server/scenarios { wait }
import ./requests { add_developer, admin, new_order }
import ./sandbox { fake_keys, with_server }

with scenarios
with Keys, KeyChecks = fake_keys()

test "an order is saved with numbered lines, and listed for its developer alone" {
  with_server(() => {
    (ann, bo) = (add_developer("ann"), add_developer("bo"))
    order = new_order(ann, [(1500, 2), (0, 1), (400, 3)])
    shown = order.get()
    expect shown.int_at("total") == 4200
    expect shown.int_at("lines.2.line") == 3 and shown.int_at("lines.2.unit_price") == 400
    expect ann.get("/orders").int_at("items.size") == 1
    expect bo.get("/orders").int_at("items.size") == 0
    expect bo.get(order.path).status() == 404
  })
}

test "orders are listed oldest first, a page at a time, each with its own clock" {
  with_server(() => {
    orders = List.filled_by(3, _ => new_order(admin(), [(1, 1)]))
    now = orders[1].advance(60).text_at("now")
    first = admin().get("/orders?limit=2")
    expect first.int_at("items.size") == 2 and first.int_at("items.0.id") == 1
    expect first.json_at("items.1") == "\{\"id\":2,\"now\":\"{now}\"}"
    rest = admin().get("/orders?limit=2&after={first.text_at("next")}")
    expect rest.int_at("items.size") == 1 and rest.int_at("items.0.id") == 3
  })
}

test "an order needs lines, with prices and quantities in range" {
  with_server(() => {
    for body in [
      `{"lines":[]}`,
      `{"lines":[{"sku":"","unit_price":1,"quantity":1}]}`,
      `{"lines":[{"sku":"a\u0000","unit_price":1,"quantity":1}]}`,
      `{"lines":[{"sku":"mug","unit_price":-1,"quantity":1}]}`,
      `{"lines":[{"sku":"mug","unit_price":1.5,"quantity":1}]}`,
      `{"lines":[{"sku":"mug","unit_price":100000001,"quantity":1}]}`,
      `{"lines":[{"sku":"mug","unit_price":1,"quantity":0}]}`,
    ] {
      expect admin().post("/orders", body).status() == 400
    }

    expect admin().get("/orders").int_at("items.size") == 0
  })
}

test "a hold expires on the second, by its own order's clock and no other" {
  with_server(() => {
    (order, other) = (new_order(admin(), [(100, 1)]), new_order(admin(), [(100, 1)]))
    expect order.hold(100, 60).int_at("method") == 1 and other.hold(100, 60).status() == 201
    expect order.gift_card(50).json_at("expires_at") == "null"
    wait(5m)
    expect order.advance(59).text_at("methods.0.status") == "open"
    expect order.advance(1).text_at("methods.0.status") == "expired"
    expect order.get().text_at("methods.1.status") == "open"
    expect other.get().text_at("methods.0.status") == "open"
  })
}

test "a gift card's code may be the same as a card's name" {
  with_server(() => {
    order = new_order(admin(), [(100, 1)])
    expect order.gift_card(5, order.hold(5).text_at("label")).status() == 201
  })
}

test "a hold lasts a week unless it's told otherwise, and a gift card may expire too" {
  with_server(() => {
    order = new_order(admin(), [(100, 1)])
    expect order.post("holds", `{"card":"visa","amount":100}`).text_at("kind") == "hold"
    _ = order.post("gift-cards", `{"code":"g","amount":5,"expires_in_seconds":604799}`)
    nearly = order.advance(604_799)
    expect nearly.text_at("methods.0.status") == "open"
    expect nearly.text_at("methods.1.status") == "expired"
    expect order.advance(1).text_at("methods.0.status") == "expired"
  })
}

test "the clock only goes forward, and not past the year 9999" {
  with_server(() => {
    order = new_order(admin(), [(100, 1)])
    start = order.get().text_at("now")
    for seconds in [0, -1, 252_000_000_000, Int.max_value()] {
      expect order.advance(seconds).status() == 400 and order.hold(1, seconds).status() == 400
    }

    expect order.get().text_at("now") == start
    expect order.advance(251_500_000_000).text_at("now").starts_with("9996-")
    expect order.get().text_at("now").starts_with("9996-")
  })
}

test "the clock starts on a whole second, and can reach the last one of the year 9999" {
  with_server(() => {
    wait(1500ms)
    order = new_order(admin(), [(100, 1)])
    expect order.get().text_at("now") == "2027-03-01T09:00:01.000Z"
    left = 253_402_300_799 - 1_803_891_601
    expect order.advance(left + 1).text_at("code") == "too_far_ahead"
    expect order.hold(1, left + 1).text_at("code") == "too_far_ahead"
    expect order.hold(1, left).text_at("expires_at") == "9999-12-31T23:59:59.000Z"
    expect order.advance(left).text_at("now") == "9999-12-31T23:59:59.000Z"
  })
}

test "an order refuses an empty hold, a gift card that it already has, and a 101st method" {
  with_server(() => {
    order = new_order(admin(), [(100, 1)])
    expect order.hold(0).status() == 400 and order.gift_card(-1).status() == 400
    expect order.gift_card(5).status() == 201
    expect order.gift_card(5).text_at("code") == "duplicate_gift_card"
    for _ in 0..99 { expect order.hold(1).status() == 201 }
    expect order.hold(1).text_at("code") == "too_many_methods"
  })
}
