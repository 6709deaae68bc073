// Shipments, and the fresh hold that an order asks for.
import keys { KeyChecks }
import server/scenarios
import ./requests { admin, new_order }
import ./sandbox { fake_keys, with_server }

with scenarios
with Keys, KeyChecks = fake_keys()

test "a shipment returns its captures and its trail, and the order keeps them" {
  with_server(() => {
    order = new_order(admin(), [(30, 2), (25, 2)])
    _ = (order.gift_card(40), order.hold(50), order.hold(20, 60, is_single: true))
    shipment = order.ship([(2, 1), (1, 2)])
    expect shipment.status() == 201 and shipment.int_at("amount") == 85
    expect shipment.json_at("captures.1") == `{"method":2,"amount":50,"released":0}`
    expect shipment.json_at("lines.0.funding")
      == `[{"method":3,"amount":20},{"method":2,"amount":40}]`
    expect shipment.json_at("lines.1.funding")
      == `[{"method":2,"amount":10},{"method":1,"amount":15}]`

    now = order.advance(2000).text_at("now")
    expect order.ship([(2, 1)]).int_at("shipment") == 2
    shown = order.get()
    expect shown.int_at("captured") == 110 and shown.int_at("lines.1.open_quantity") == 0
    expect shown.json_at("lines.1.funding.2")
      == "\{\"shipment\":2,\"method\":1,\"amount\":25,\"at\":\"{now}\"}"
    expect shown.text_at("methods.1.status") == "spent"
  })
}

test "a single capture releases the rest of its hold" {
  with_server(() => {
    order = new_order(admin(), [(30, 2)])
    _ = order.hold(60, is_single: true)
    expect order.ship([(1, 1)]).json_at("captures") == `[{"method":1,"amount":30,"released":30}]`
    expect order.get().int_at("methods.0.released") == 30
    expect order.ship([(1, 1)]).status() == 402
  })
}

test "an order can have 20 single-capture holds open at once" {
  with_server(() => {
    order = new_order(admin(), [(1, 30)])
    for _ in 0..20 { expect order.hold(1, is_single: true).status() == 201 }
    expect order.hold(1, is_single: true).text_at("code") == "too_many_single_capture_holds"
    expect order.hold(1, 2000).status() == 201 and order.ship([(1, 1)]).status() == 201
    expect order.hold(1, is_single: true).status() == 201
    _ = order.advance(1000)
    expect order.hold(1, is_single: true).status() == 201  // The others have expired.
  })
}

test "a refused shipment changes nothing" {
  with_server(() => {
    order = new_order(admin(), [(30, 2), (5, 1)])
    _ = order.hold(64)
    before = order.get().body
    expect order.ship([(1, 2), (2, 1)]).text_at("code") == "insufficient_funds"
    expect order.ship([(1, 1), (2, 2)]).text_at("code") == "not_open"
    expect order.ship([(1, 1), (3, 1)]).text_at("code") == "no_such_line"
    expect order.ship([]).status() == 400 and order.ship([(1, 0)]).status() == 400
    expect order.get().body == before
  })
}

test "a refusal names the shipment's unfunded lines, and the same key works once it's funded" {
  with_server(() => {
    order = new_order(admin(), [(99, 1), (30, 2), (5, 3)])
    _ = order.hold(64)
    refused = order.with_key("k").ship([(3, 2), (2, 2)])
    expect refused.status() == 402
    expect refused.json_at("unfunded")
      == `{"amount":6,"lines":[{"line":3,"sku":"admin's mug","quantity":2,"amount":6}]}`
    _ = order.gift_card(6)
    expect order.with_key("k").ship([(3, 2), (2, 2)]).status() == 201
  })
}

test "an order asks for a fresh hold after a single capture or an expiry, and for just enough" {
  with_server(() => {
    order = new_order(admin(), [(30, 1), (20, 2)])
    expect order.get().int_at("needs_hold.amount") == 70
    _ = order.hold(70, is_single: true)
    expect order.get().json_at("needs_hold") == `{"amount":0,"lines":[]}`
    expect order.ship([(1, 1)]).json_at("needs_hold.lines")
      == `[{"line":2,"sku":"admin's mug","quantity":2,"amount":40}]`
    _ = order.hold(40, 60)
    expect order.get().int_at("needs_hold.amount") == 0
    expect order.advance(60).int_at("needs_hold.amount") == 40
    _ = order.hold(39)
    expect order.ship([(2, 2)]).status() == 402
    _ = order.hold(1)
    expect order.ship([(2, 2)]).int_at("needs_hold.amount") == 0
  })
}
