// Which methods a shipment takes its money from first.
import ./order { Method, Order }
import ./purse { Purse }

// Returns the purses in the order that they should be spent.
pub fn arrange(order: Order, purses: [Purse]) -> List<Purse> {
  claim is_permutation(result, purses)

  purses.sorted_by(purse => urgency(order.methods[purse.method - 1]))
}

// Money that expires first goes first. On a tie, the least flexible kind does, and then the oldest.
fn urgency(method: Method) -> (Bool, Moment, Int, Int) {
  flexibility = match method.kind {
    :single_capture_hold => 0
    :hold => 1
    :gift_card => 2
  }

  (method.expires_at is none, method.expires_at else Moment.epoch(), flexibility, method.number)
}
