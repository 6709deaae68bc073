// Which goods the money doesn't reach.
import ./order { Order, Price, spendable, units_shipped }
import ./purse { Cents }

pub type Units = Int where 0 <= it <= 10_000

// Some of one line's units.
pub data Goods { line: Int, unit_price: Price, quantity: Units }

// What a line lacks, and how many of its units that leaves wholly or partly unfunded.
pub data Gap { line: Int, quantity: Int, amount: Int }

pub spec fn cost_of(goods: [Goods]) -> Int {
  claim result >= 0

  goods.sum(each => each.unit_price * each.quantity)
}

// The money goes to the goods in order, as it would if they all shipped together.
pub fn gaps(goods: [Goods], funds: Cents) -> List<Gap> {
  claim result.sum(gap => gap.amount) == max(cost_of(goods) - funds, 0)
  claim every gap in result { gap.amount > 0 }

  var found = List<Gap>(), left: Cents = funds
  for at, each in goods {
    invariant left == max(funds - cost_of(goods[..at]), 0)
    invariant found.sum(gap => gap.amount) == max(cost_of(goods[..at]) - funds, 0)

    cost = each.unit_price * each.quantity
    covered = min(cost, left)
    left -= covered
    if covered < cost {
      amount = cost - covered
      found.push(Gap { line: each.line, quantity: amount.ceil_div(each.unit_price), amount })
    }
  }

  found
}

// The open goods that the order's holds and gift cards no longer cover.
pub fn needs_hold(order: Order) -> List<Gap> {
  claim result.sum(gap => gap.amount) == max(
    order.lines.sum(
      line => line.unit_price * (line.quantity - units_shipped(order.shipped, line.number))
    ) - order.methods.sum(method => spendable(order, method)),
    0,
  )

  var open = List<Goods>()
  for at, line in order.lines {
    invariant cost_of(open) == order.lines[..at].sum(
      each => each.unit_price * (each.quantity - units_shipped(order.shipped, each.number))
    )

    open.push(Goods {
      line: line.number,
      unit_price: line.unit_price,
      quantity: order.open_quantity(line),
    })
  }

  gaps(open, order.funds())
}
