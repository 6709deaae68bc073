import ./coverage { Gap }
import ./order { Kind }
import ./samples { day, order_of, trail }
import ./shipping { Item }

const a_day = 86_400
const visa = HoldTerms { card: "visa" }

// Each shipment is a day, a line and a quantity.
fn plan_of(shipments: [(Int, Int, Int)], fresh_hold: HoldTerms? = none) -> Plan {
  Plan {
    shipments: shipments.map(((on, line, quantity)) => {
      Planned { after_seconds: on * a_day, items: [Item { line, quantity }] }
    }),
    fresh_hold,
  }
}

// Each fresh hold's amount, and the shipment that it was placed for.
fn Outcome.holds(self) -> List<(Int, Int)> {
  @span.fresh_holds.map(
    placed => (Int(@order.method(placed.method).initial_amount), placed.shipment)
  )
}

// The position and the code of a refusal that isn't about a shipment's goods or money.
fn code_of(order: Order, plan: Plan) -> (Int, Text)? {
  _ = play(order, plan) catch refusal {
    :other(other) = refusal.cause else return none
    return (refusal.position, other.client_code())
  }

  none
}

test "a fresh hold covers the shipments before its expiry, and not one at that very second" {
  order = order_of([(10, 9)], [(:gift_card, 3, none)])
  outcome = play(order, plan_of([(1, 1, 1), (1, 1, 1), (7, 1, 1), (8, 1, 1)], visa))
  expect outcome.holds() == [(27, 1), (10, 4)] and outcome.order.now == day(8)
}

test "if money that a fresh hold counted on is released, a later shipment gets another" {
  order = order_of([(150, 1), (10, 10)], [(:single_capture_hold, 100, 30)])
  outcome = play(order, plan_of([(0, 1, 1), (1, 2, 1), (2, 2, 9)], visa))
  expect outcome.holds() == [(150, 1), (90, 3)]
  expect trail(outcome.order.captures) == [(1, 2, 150), (2, 1, 10), (2, 3, 90)]
}

test "a single-capture fresh hold is for only what its shipment lacks" {
  order = order_of([(10, 9)], [(:gift_card, 3, none)])
  terms = HoldTerms { card: "visa", single_capture: true }
  outcome = play(order, plan_of([(0, 1, 1), (0, 1, 2)], terms))
  expect outcome.holds() == [(7, 1), (20, 2)]
  expect trail(outcome.order.captures) == [(1, 2, 7), (1, 1, 3), (1, 3, 20)]
}

test "free goods and goods that are just covered need no fresh hold" {
  order = order_of([(0, 1), (10, 1)], [(:hold, 10, 2)])
  expect play(order, plan_of([(1, 2, 1), (5, 1, 1)], visa)).holds() == []
}

test "with no fresh hold, the first shipment that's short is refused" {
  order = order_of([(10, 9)], [(:hold, 15, 9)])
  expect play(order, plan_of([(0, 1, 1), (0, 1, 1), (0, 1, 1)])) fails Refusal {
    position: 2,
    cause: :shipment(:short([Gap { line: 1, quantity: 1, amount: 5 }])),
  }
}

test "times and goods are checked together and before money, and the earliest fault is reported" {
  order = order_of([(10, 2)], [])
  expect play(order, plan_of([(2, 1, 1), (2, 1, 2), (1, 1, 1)])) fails Refusal {
    position: 2,
    cause: :shipment(:not_open(1)),
  }

  expect play(order, plan_of([(2, 1, 1), (2, 0, 1), (1, 1, 1)])) fails Refusal {
    position: 2,
    cause: :shipment(:no_such_line(0)),
  }

  expect code_of(order, plan_of([(2, 1, 1), (1, 1, 1), (3, 1, 1)])) == (2, "out_of_order")
  expect code_of(order, plan_of([(2, 1, 1), (1, 1, 9)])) == (2, "out_of_order")
  expect code_of(order, plan_of([(2, 1, 1), (9_999_999, 1, 1), (3, 7, 1)])) == (2, "too_far_ahead")
}

test "a fresh hold that would outlast the year 9999 is refused only if it's needed" {
  order = order_of([(10, 9)], [(:gift_card, 10, none)])
  terms = HoldTerms { card: "visa", expires_in_seconds: Int.max_value() }
  expect play(order, plan_of([(0, 1, 1)], terms)).holds() == []
  expect code_of(order, plan_of([(0, 1, 1), (0, 1, 1)], terms)) == (2, "too_far_ahead")
}

test "a fresh hold counts toward the limits on methods and on single-capture holds" {
  full = order_of([(10, 9)], List.filled(99, (Kind.hold, 1, some(1))))
  expect code_of(full, plan_of([(1, 1, 1), (7, 1, 1)], visa)) is none
  expect code_of(full, plan_of([(1, 1, 1), (8, 1, 1)], visa)) == (2, "too_many_methods")

  order = order_of([(30, 9)], List.filled(20, (Kind.single_capture_hold, 1, some(1))))
  terms = HoldTerms { card: "visa", single_capture: true }
  expect code_of(order, plan_of([(0, 1, 1)], terms)) == (1, "too_many_single_capture_holds")
  expect code_of(order, plan_of([(1, 1, 1)], terms)) is none
  expect code_of(order, plan_of([(0, 1, 1)], visa)) is none
}

test "an order's 201st shipment is refused for that, even if it lacks money too" {
  order = play(order_of([(1, 300)], []), plan_of(List.filled(199, (0, 1, 1)), visa)).order
  expect code_of(order, plan_of([(0, 1, 1), (0, 1, 1)], visa)) == (2, "too_many_shipments")
  full = play(order, plan_of([(0, 1, 1)], visa)).order
  expect code_of(full, plan_of([(0, 1, 1)])) == (1, "too_many_shipments")
}
