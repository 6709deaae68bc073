// Refunds, and the trail that an order shows of them.
import keys { KeyChecks }
import server/scenarios
import ./replies { shares_at }
import ./requests { a_day, admin, new_order }
import ./sandbox { fake_keys, with_server }

with scenarios
with Keys, KeyChecks = fake_keys()

test "a refund goes back along the line's trail, and a gift card can spend it again" {
  with_server(() => {
    order = new_order(admin(), [(50, 1), (20, 1)])
    _ = (order.hold(30), order.gift_card(20), order.ship([(1, 1)]), order.advance(5000))
    expect order.refund(1, 51).text_at("code") == "exceeds_funding"
    expect order.refund(2, 1).text_at("code") == "exceeds_funding"
    expect order.refund(3, 1).text_at("code") == "no_such_line"
    expect order.refund(1, 0).status() == 400

    for _ in 0..2 {
      expect order.with_key("k").refund(1, 25).json_at("returned")
        == `[{"method":2,"amount":20},{"method":1,"amount":5}]`
    }

    shown = order.get()
    expect shown.int_at("refunded") == 25 and shown.int_at("lines.0.refunds.1.amount") == 5
    expect shown.int_at("methods.1.available") == 20 and shown.int_at("needs_hold.amount") == 0
    expect order.ship([(2, 1)]).json_at("lines.0.funding") == `[{"method":2,"amount":20}]`
  })
}

test "a saved trail keeps the order in which its methods paid, and a refund goes by that" {
  with_server(() => {
    order = new_order(admin(), [(30, 1)])
    _ = (order.hold(10, 200), order.hold(10, 300), order.hold(10, 100), order.ship([(1, 1)]))
    expect shares_at(order.get(), "lines.0.funding") == [(3, 10), (1, 10), (2, 10)]
    expect shares_at(order.refund(1, 25), "returned") == [(2, 10), (1, 10), (3, 5)]
  })
}

test "an order shows each line's and each method's totals, with the times of its trail" {
  with_server(() => {
    order = new_order(admin(), [(10, 3), (20, 2)])
    _ = (order.hold(25, 60), order.gift_card(40))
    shipped_at = order.advance(10).text_at("now")
    shipment = order.ship([(1, 2)])
    expect shipment.text_at("at") == shipped_at
    expect shipment.json_at("lines")
      == `[{"line":1,"quantity":2,"amount":20,"funding":[{"method":1,"amount":20}]}]`

    refunded_at = order.advance(50).text_at("now")
    _ = (order.ship([(2, 1)]), order.refund(2, 3))
    refund = order.refund(1, 4)
    expect refund.status() == 201 and refund.text_at("at") == refunded_at
    expect ["refund", "line", "amount"].map(field => refund.int_at(field)) == [2, 1, 4]

    shown = order.advance(1)
    expect shown.body == order.get().body and shown.text_at("methods.0.status") == "expired"
    expect shown.text_at("lines.0.funding.0.at") == shipped_at
    expect shown.json_at("lines.0.refunds")
      == "[\{\"refund\":2,\"method\":1,\"amount\":4,\"at\":\"{refunded_at}\"}]"
    for (path, fields, expected) in [
      ("lines.0", "quantity open_quantity captured refunded", [3, 1, 20, 4]),
      ("lines.1", "quantity open_quantity captured refunded", [2, 1, 20, 3]),
      ("methods.0", "available captured refunded released", [0, 20, 4, 5]),
      ("methods.1", "available captured refunded released", [23, 20, 3, 0]),
    ] {
      expect fields.words().map(field => shown.int_at("{path}.{field}")) == expected
    }
  })
}

test "an expired gift card still gets its refund, which counts as released" {
  with_server(() => {
    order = new_order(admin(), [(3000, 1), (500, 1)])
    _ = order.post("gift-cards", `{"code":"g","amount":3500,"expires_in_seconds":86400}`)
    _ = (order.ship([(1, 1)]), order.advance(a_day))
    expect shares_at(order.refund(1, 1000), "returned") == [(1, 1000)]
    shown = order.get()
    expect shown.text_at("methods.0.status") == "expired"
    fields = ["available", "captured", "refunded", "released"]
    expect fields.map(field => shown.int_at("methods.0.{field}")) == [0, 3000, 1000, 1500]
    expect shown.int_at("needs_hold.amount") == 500
  })
}

test "a hold that paid again after a resize is repaid first, and for both payments" {
  with_server(() => {
    order = new_order(admin(), [(1000, 3)])
    _ = (order.hold(1000, 7 * a_day), order.gift_card(1000))
    expect shares_at(order.ship([(1, 1)]), "captures") == [(1, 1000)]
    expect shares_at(order.ship([(1, 1)]), "captures") == [(2, 1000)]
    _ = (order.resize(1, 2000), order.ship([(1, 1)]))
    expect shares_at(order.refund(1, 2500), "returned") == [(1, 2000), (2, 500)]
  })
}
