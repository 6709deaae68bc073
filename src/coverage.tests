import ./samples { day, order_of }

fn lacking(order: Order) -> List<(Int, Int, Int)> {
  needs_hold(order).map(gap => (gap.line, gap.quantity, gap.amount))
}

test "a unit that's only partly covered needs a hold, and free goods never do" {
  order = order_of([(10, 1), (10, 3), (0, 5), (7, 2)], [(:hold, 15, 1), (:gift_card, 10, none)])
  expect lacking(order) == [(2, 2, 15), (4, 2, 14)]
}

test "goods need a fresh hold once theirs expires" {
  var order = order_of([(10, 1), (10, 3)], [(:hold, 30, 1), (:hold, 10, 2)])
  expect lacking(order) == []
  order.set_clock(day(1))
  expect lacking(order) == [(2, 3, 30)]
  order.set_clock(day(2))
  expect lacking(order) == [(1, 1, 10), (2, 3, 30)]
}
