// Small orders for the tests of the rules.
import ./order { Entry, Kind, Line, Method, Order }
import ./shipping { Item }

pub fn day(number: Int) -> Moment { Moment.epoch() + 24h * number }

// Each line is a unit price and a quantity, and each method a kind, an amount and the day that it
// expires. The clock is at day 0.
pub fn order_of(lines: [(Int, Int)], methods: [(Kind, Int, Int?)]) -> Order {
  var order = Order(
    1,
    day(0),
    List.filled_by(lines.size, at => {
      Line { number: at + 1, sku: "mug", unit_price: lines[at].0, quantity: lines[at].1 }
    }),
  )

  for at, (kind, amount, expires) in methods {
    expires_at = expires.map(on => day(on))
    order.add_method(Method {
      number: at + 1,
      kind,
      label: "visa",
      initial_amount: amount,
      expires_at,
    })
  }

  order
}

// Each entry's line, method and amount.
pub fn trail(entries: [Entry]) -> List<(Int, Int, Int)> {
  entries.map(entry => (entry.line, entry.method, entry.amount))
}

// Ships these quantities of these lines, and returns the trail.
pub fn send(edit order: Order, items: [(Int, Int)]) -> List<(Int, Int, Int)> {
  shipment = shipping.ship(order, items.map(((line, quantity)) => Item { line, quantity }))
  order.add_shipment(shipment)
  trail(shipment.captures)
}
