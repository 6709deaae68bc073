// Each refusal's words, and which comes first where an order is at a limit.
import keys { KeyChecks }
import server/scenarios
import ./replies { code_of, words_of }
import ./requests { a_day, admin, new_order, plan_of }
import ./sandbox { fake_keys, with_server }

with scenarios
with Keys, KeyChecks = fake_keys()

test "each refusal of a shipment, a refund or an advance says why" {
  with_server(() => {
    order = new_order(admin(), [(30, 2)])
    _ = (order.hold(40), order.ship([(1, 1)]))
    expect words_of(order.ship([(2, 1)])) == "400 no_such_line: The order has no line 2."
    expect words_of(order.ship([(1, 2)])) == "409 not_open: Line 1 hasn't that many left to ship."
    expect order.ship([(1, 1)]).body
      == """
        \{"error":"The shipment can't be fully funded, so nothing was charged.",
        "code":"insufficient_funds",
        "unfunded":\{"amount":20,"lines":[\{"line":1,"sku":"admin's mug","quantity":1,"amount":20}]}}
        """.replace("\n", "")
    expect words_of(order.refund(2, 1)) == "400 no_such_line: The order has no line 2."
    expect words_of(order.refund(1, 31)) == "409 exceeds_funding: Line 1 has 30 left to refund."
    expect words_of(order.advance(Int.max_value()))
      == "400 too_far_ahead: That's after the year 9999."
    expect words_of(order.post("forecast", plan_of([(1, 1, 1), (0, 1, 1)])))
      == "400 out_of_order: That's earlier than the shipment before it."
  })
}

test "each refusal of a resize says why" {
  with_server(() => {
    order = new_order(admin(), [(30, 1)])
    _ = (order.hold(10, is_single: true), order.hold(50), order.ship([(1, 1)]))
    _ = (order.gift_card(5), order.hold(5, 1), order.advance(1))
    expect [1, 2, 3, 4, 5].map(method => words_of(order.resize(method, 19))) == [
      "409 cannot_resize: That hold has had its single capture.",
      "409 cannot_resize: That hold has already paid 20.",
      "409 cannot_resize: A gift card can't be resized.",
      "409 cannot_resize: That hold has expired.",
      "400 no_such_method: The order has no method 5.",
    ]
  })
}

test "a full order still asks for a hold, and refuses each kind of method for its own reason" {
  with_server(() => {
    order = new_order(admin(), [(1000, 1)])
    expect order.gift_card(1, "A").status() == 201 and order.gift_card(1, "a").status() == 201
    for _ in 0..78 { _ = order.hold(1, 1) }
    for _ in 0..20 { _ = order.hold(1, 7 * a_day, is_single: true) }
    expect order.advance(1).int_at("needs_hold.amount") == 978
    expect words_of(order.hold(978))
      == "409 too_many_methods: An order can have 100 holds and gift cards."
    expect words_of(order.hold(978, is_single: true))
      == "409 too_many_single_capture_holds: An order can have 20 single-capture holds open at once."
    expect words_of(order.gift_card(978, "A"))
      == "409 duplicate_gift_card: The order already has that gift card."
  })
}

test "an order takes 200 shipments and 500 refunds, and no more" {
  set_time_limit(5m)
  with_server(() => {
    order = new_order(admin(), [(3, 201)])
    _ = order.hold(603)
    for number in 1..=200 { expect order.ship([(1, 1)]).int_at("shipment") == number }
    expect order.ship([(1, 1)]).text_at("code") == "too_many_shipments"
    for number in 1..=500 { expect order.refund(1, 1).int_at("refund") == number }
    expect order.refund(1, 1).text_at("code") == "too_many_refunds"

    // By hand the limit is checked before the line, but a plan's goods are checked first.
    expect words_of(order.ship([(2, 1)]))
      == "409 too_many_shipments: An order can have 200 shipments."
    expect words_of(order.refund(2, 1)) == "409 too_many_refunds: An order can have 500 refunds."
    refused = order.post("forecast", plan_of([(0, 2, 1)]))
    expect code_of(refused) == (400, "no_such_line") and refused.int_at("position") == 1
  })
}
