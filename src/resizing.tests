import json
import ./order { Mark }
import ./refunding
import ./samples { day, order_of, send }

// Returns what each method can then pay.
fn change(edit order: Order, method: Int, amount: Amount) -> List<Int> {
  order.add_resize(resize(order, method, amount))
  order.balances().map(balance => balance.available)
}

test "a hold goes down to just what it has paid, whatever was refunded, and can be raised again" {
  var order = order_of([(30, 2)], [(:hold, 50, 1), (:hold, 7, 2)])
  _ = send(edit order, [(1, 1)])
  order.add_refund(refunding.refund(order, 1, 30))
  expect change(edit order, 1, 29) fails :below_captured(30)
  expect change(edit order, 1, 30) == [0, 7]
  expect change(edit order, 2, 1) == [0, 1]
  expect change(edit order, 1, 31) == [1, 1]
}

test "a single-capture hold is resized until its capture, and then to no amount" {
  var order = order_of([(30, 2)], [(:single_capture_hold, 10, 1)])
  expect change(edit order, 1, 40) == [40]
  _ = send(edit order, [(1, 1)])
  expect change(edit order, 1, each(29, 30, 40, 41)) fails :closed
}

test "a hold is resized up to its last second, and a gift card never is" {
  var order = order_of([(30, 1)], [(:hold, 30, 1), (:gift_card, 5, 9)])
  order.set_clock(day(1) - 1s)
  expect change(edit order, 1, 40) == [40, 5]
  expect change(edit order, 2, 5) fails :gift_card
  order.set_clock(day(1))
  expect change(edit order, 1, 40) fails :expired
  expect change(edit order, each(Int.min_value(), 0, 3), 40) fails :no_such_method
}

test "a mark that was saved before resizes existed gives the amounts that holds began with" {
  var order = order_of([(30, 1)], [(:hold, 30, 1)])
  before = copy order
  _ = change(edit order, 1, 40)
  saved = `{"id":1,"now":"1970-01-01T00:00:00Z","methods":1,"shipped":0,"captures":0,"refunds":0}`
  expect order.as_of(json.decode<Mark>(saved)) == some(before)
}
