// Raising or lowering a hold.
import ./limits { max_resizes }
import ./order { Amount, Method, Order, Resize, admits_resize, method_total, paid_by }

// `below_captured` has what has been captured, which is the least that the hold could be.
pub type Refusal = no_such_method | gift_card | expired | closed | below_captured(Int)

spec fn can_become(order: Order, method: Method, amount: Int) -> Bool {
  captured = paid_by(order.captures, method.number)
  (method.kind == :hold or (method.kind == :single_capture_hold and captured == 0))
    and not (method.expires_at is some(end) and end <= order.now)
    and amount >= captured
}

// Returns the row that the resize adds to the order.
pub fn resize(order: Order, method: Int, amount: Amount) -> Resize {
  proved require order.resizes.size < max_resizes
  claim never panics
  claim succeeds
    == (order.methods.get(method - 1) is some(hold) and can_become(order, hold, amount))
  claim (fails :no_such_method) == not (1 <= method <= order.methods.size)
  claim if succeeds { result.method == method and result.amount == amount }

  // The order still keeps every rule once the resize is added.
  claim if succeeds { admits_resize(order, result) }

  if not (1 <= method <= order.methods.size) { fail Refusal.no_such_method }
  hold = order.method(method)
  if hold.kind == :gift_card { fail Refusal.gift_card }
  if hold.has_expired(order.now) { fail Refusal.expired }
  captured = method_total(order.captures, method)
  if hold.kind == :single_capture_hold and captured > 0 { fail Refusal.closed }
  if amount < captured { fail Refusal.below_captured(captured) }
  Resize { number: order.resizes.size + 1, method, amount, at: order.now }
}
