// Resizing a hold.
import keys { KeyChecks }
import server/scenarios
import ./replies { code_of, money_of, shares_at, words_of }
import ./requests { Rehearsal, add_developer, admin, new_order, plan_of, usual_order, visa }
import ./sandbox { fake_keys, with_server }

with scenarios
with Keys, KeyChecks = fake_keys()

test "what's taken off a hold isn't released and doesn't lapse, and its goods need a hold" {
  with_server(() => {
    order = usual_order()
    before = order.get()
    resized = order.resize(2, 3000)
    expect resized.status() == 200 and money_of(resized) == [3000, 3000, 0, 0]
    for field in ["method", "kind", "label", "expires_at"] {
      expect resized.json_at(field) == before.json_at("methods.1.{field}")
    }

    shown = order.get()
    expect shown.json_at("methods.1") == resized.body
    expect shown.json_at("needs_hold")
      == """
        \{"amount":11000,"lines":[\{"line":2,"sku":"admin's mug","quantity":1,"amount":7000},
        \{"line":3,"sku":"admin's mug","quantity":2,"amount":4000}]}
        """.replace("\n", "")

    forecast = order.post("forecast", plan_of([(1, 1, 2), (7, 2, 1)], visa))
    expect forecast.json_at("lapses") == "[]" and order.fresh_holds(forecast) == [(3, 7000, 2, 7)]
  })
}

test "a raised hold funds the shipment that it was too small for" {
  with_server(() => {
    order = new_order(admin(), [(8000, 1)])
    _ = order.hold(5000)
    refused = order.ship([(1, 1)])
    expect refused.status() == 402 and refused.int_at("unfunded.amount") == 3000
    expect order.resize(1, 8000).status() == 200
    shipment = order.ship([(1, 1)])
    expect shipment.status() == 201 and shares_at(shipment, "captures") == [(1, 8000)]
    expect order.get().int_at("methods.size") == 1
  })
}

test "a resized hold can pay its new amount less its captures, and a refund doesn't add to that" {
  with_server(() => {
    order = usual_order()
    expect shares_at(order.ship([(1, 2)]), "captures") == [(2, 3000)]
    expect money_of(order.resize(2, 11_000)) == [11_000, 8000, 3000, 0]
    expect order.get().json_at("needs_hold")
      == `{"amount":3000,"lines":[{"line":3,"sku":"admin's mug","quantity":2,"amount":3000}]}`
    expect shares_at(order.refund(1, 1500), "returned") == [(2, 1500)]
    expect order.get().int_at("methods.1.available") == 8000
  })
}

test "an emptied hold that's raised is open again" {
  with_server(() => {
    order = new_order(admin(), [(1500, 2)])
    _ = (order.hold(1500), order.ship([(1, 1)]))
    expect order.get().text_at("methods.0.status") == "spent"
    resized = order.resize(1, 3000)
    expect resized.text_at("status") == "open" and resized.int_at("available") == 1500
    expect shares_at(order.ship([(1, 1)]), "captures") == [(1, 1500)]
  })
}

test "a single capture releases the rest of the hold's new amount, and ends its resizes" {
  with_server(() => {
    order = new_order(admin(), [(1500, 2)])
    _ = order.hold(1000, is_single: true)
    expect order.resize(1, 4000).status() == 200
    expect order.ship([(1, 2)]).json_at("captures")
      == `[{"method":1,"amount":3000,"released":1000}]`
    for amount in [3000, 4000, 5000] {
      expect code_of(order.resize(1, amount)) == (409, "cannot_resize")
    }

    expect order.get().int_at("methods.0.released") == 1000
  })
}

test "a hold can be lowered to what has been captured from it, and no further" {
  with_server(() => {
    order = usual_order()
    _ = (order.ship([(1, 2)]), order.refund(1, 1500))
    expect code_of(order.resize(2, 2999)) == (409, "cannot_resize")
    resized = order.resize(2, 3000)
    expect resized.text_at("status") == "spent" and money_of(resized) == [3000, 0, 3000, 0]
  })
}

test "a refused resize changes nothing" {
  with_server(() => {
    order = usual_order()
    before = order.get().body
    expect code_of(order.resize(1, 500)) == (409, "cannot_resize")
    for method in [3, 0, -1] {
      expect code_of(order.resize(method, 500)) == (400, "no_such_method")
    }

    for amount in [0, 100_000_000_000_001] {
      refused = order.resize(2, amount)
      expect refused.status() == 400 and refused.text_at("field") == "amount"
    }

    expect order.post("resize", `{"amount":500}`).text_at("field") == "method"
    intruder = Rehearsal { client: add_developer("bo"), path: order.path }
    expect intruder.resize(2, 500).status() == 404 and order.get().body == before

    expired = order.advance(604_800).body
    expect code_of(order.resize(2, 500)) == (409, "cannot_resize") and order.get().body == expired
  })
}

test "a repeated resize gets its first reply, and doesn't undo a later one" {
  with_server(() => {
    order = usual_order()
    first = order.with_key("k").resize(2, 9000)
    expect order.resize(2, 5000).status() == 200
    repeat = order.with_key("k").resize(2, 9000)
    expect repeat.status() == 200 and repeat.body == first.body and repeat.int_at("amount") == 9000
    expect order.get().int_at("methods.1.amount") == 5000
  })
}

test "an order takes 200 resizes, even to the same amount, and that limit is checked first" {
  set_time_limit(5m)
  with_server(() => {
    order = usual_order()
    expect order.resize(1, 500).status() == 409  // This doesn't count, and nor does a repeat.
    for _ in 0..2 { expect order.with_key("k").resize(2, 14_000).status() == 200 }
    for _ in 1..200 { expect order.resize(2, 14_000).status() == 200 }
    for method in 1..=3 {
      expect words_of(order.resize(method, 14_000))
        == "409 too_many_resizes: An order can have 200 resizes."
    }

    expect order.with_key("k").resize(2, 14_000).status() == 200
    expect order.hold(1).int_at("method") == 3
  })
}

test "a plan goes by a resized hold, and its repeat isn't swayed by later resizes" {
  with_server(() => {
    order = usual_order()
    _ = order.resize(2, 4000)
    done = order.with_key("k").post("plans", plan_of([(1, 1, 2), (7, 2, 1)], visa))
    expect shares_at(done, "lapses") == [(2, 1000)]
    expect shares_at(done, "fresh_holds") == [(3, 7000)]
    expect done.int_at("needs_hold.amount") == 4000
    expect money_of(order.resize(3, 11_000)) == [11_000, 4000, 7000, 0]
    expect order.with_key("k").post("plans", plan_of([(1, 1, 2), (7, 2, 1)], visa)).body
      == done.body
  })
}
