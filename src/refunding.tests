import ./samples { day, order_of, send, trail }

fn give_back(edit order: Order, line: Int, amount: Amount) -> List<(Int, Int, Int)> {
  entries = refund(order, line, amount)
  order.add_refund(entries)
  trail(entries)
}

test "a refund goes only to the line's own methods, latest first, even once they've expired" {
  var order = order_of([(50, 1), (40, 1)], [(:hold, 30, 1), (:hold, 30, 2), (:gift_card, 30, none)])
  _ = send(edit order, [(1, 1)])
  _ = send(edit order, [(2, 1)])
  order.set_clock(day(30))
  expect give_back(edit order, 1, 5) == [(1, 2, 5)]
  expect give_back(edit order, 1, 25) == [(1, 2, 15), (1, 1, 10)]
  expect give_back(edit order, 1, 21) fails :too_much(20)
  expect give_back(edit order, 2, 40) == [(2, 3, 30), (2, 2, 10)]
  expect give_back(edit order, 2, 1) fails :too_much(0)
}

test "goods that haven't shipped can't be refunded" {
  var order = order_of([(50, 2), (40, 1)], [(:hold, 140, 1)])
  _ = send(edit order, [(1, 1)])
  expect give_back(edit order, 1, 51) fails :too_much(50)
  expect give_back(edit order, 2, 1) fails :too_much(0)
  expect give_back(edit order, 0, 1) fails :no_such_line
  expect give_back(edit order, 3, 1) fails :no_such_line
}

test "a refund can be spent again from a gift card, but doesn't revive a hold" {
  var order =
    order_of([(60, 2)], [(:single_capture_hold, 10, 1), (:hold, 20, 2), (:gift_card, 30, none)])
  _ = send(edit order, [(1, 1)])
  _ = give_back(edit order, 1, 60)
  expect order.balances().map(balance => balance.available) == [0, 0, 30]
  expect order.open_quantities() == [1]
}
