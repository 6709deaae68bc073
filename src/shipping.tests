import ./samples { day, order_of, send }

test "the money that expires first is spent first, line by line" {
  var order = order_of([(30, 2), (25, 2)], [(:gift_card, 40, none), (:hold, 50, 9), (:hold, 20, 3)])
  expect send(edit order, [(2, 1), (1, 2)]) == [(1, 3, 20), (1, 2, 40), (2, 2, 10), (2, 1, 15)]
  expect send(edit order, [(2, 1)]) == [(2, 1, 25)]
}

test "on a tie, a single-capture hold goes first, then the older hold, then a gift card" {
  var order = order_of(
    [(4, 1)],
    [(:gift_card, 1, 5), (:hold, 1, 5), (:hold, 1, 5), (:single_capture_hold, 1, 5)],
  )
  expect send(edit order, [(1, 1)]) == [(1, 4, 1), (1, 2, 1), (1, 3, 1), (1, 1, 1)]
}

test "a shipment that's a cent short is refused" {
  var order = order_of([(50, 2)], [(:hold, 60, 1), (:gift_card, 39, none)])
  expect send(edit order, [(1, 2)]) fails :short([Gap { line: 1, quantity: 1, amount: 1 }])
}

test "a hold can be captured until the moment that it expires" {
  var order = order_of([(50, 2)], [(:hold, 100, 1)])
  order.set_clock(day(1) - 1s)
  expect send(edit order, [(1, 1)]) == [(1, 1, 50)]
  order.set_clock(day(1))
  expect send(edit order, [(1, 1)]) fails :short(_)
}

test "a single-capture hold funds several lines of one shipment, and no later one" {
  var order = order_of([(10, 2), (20, 1)], [(:single_capture_hold, 100, 1)])
  expect send(edit order, [(1, 1), (2, 1)]) == [(1, 1, 10), (2, 1, 20)]
  expect send(edit order, [(1, 1)]) fails :short(_)
}

test "free goods ship with no money, and leave a single-capture hold open" {
  var order = order_of([(0, 1), (10, 1)], [(:single_capture_hold, 10, 1)])
  expect send(edit order, [(1, 1)]) == []
  expect send(edit order, [(2, 1)]) == [(2, 1, 10)]
}

test "only open goods ship, even if a request names a line twice" {
  var order = order_of([(1, 3)], [(:hold, 100, 1)])
  expect send(edit order, [(0, 1)]) fails :no_such_line(0)
  expect send(edit order, [(2, 1)]) fails :no_such_line(2)
  expect send(edit order, [(1, 2), (1, 2)]) fails :not_open(1)
  expect send(edit order, [(1, 1), (1, 1)]) == [(1, 1, 2)]
  expect send(edit order, [(1, 2)]) fails :not_open(1)
}
