// Which goods the money doesn't reach.
import ./order { Line, Order, Price, max_total, spendable, units_shipped, usable }
import ./purse { Cents }

pub type Units = Int where 0 <= it <= 10_000

// Some of one line's units.
pub data Goods { line: Int, unit_price: Price, quantity: Units }

// What a line lacks, and how many of its units that leaves wholly or partly unfunded.
pub data Gap { line: Int, quantity: Int, amount: Int }

pub spec fn cost_of(goods: [Goods]) -> Int {
  claim result >= 0

  goods.sum(each => each.unit_price * each.quantity)
}

// How much of this line's price the money doesn't reach, once the lines before it are paid for.
spec fn lack(goods: [Goods], line: Int, funds: Int) -> Int {
  require 1 <= line <= goods.size

  max(cost_of(goods[..line]) - funds, 0) - max(cost_of(goods[..line - 1]) - funds, 0)
}

// The gap has just what its line lacks, and the fewest units that are worth that much.
spec fn is_exact(gap: Gap, goods: [Goods], funds: Int) -> Bool {
  goods.get(gap.line - 1) is some(each)
    and gap.amount == lack(goods, gap.line, funds) > 0
    and 1 <= gap.quantity <= each.quantity
    and each.unit_price * (gap.quantity - 1) < gap.amount <= each.unit_price * gap.quantity
}

// Each line that lacks money is listed, once and in order, and no other is.
pub spec fn lists_unfunded(gaps: [Gap], goods: [Goods], funds: Int) -> Bool {
  (every gap in gaps { is_exact(gap, goods, funds) })
    and (every at in 1..gaps.size { gaps[at - 1].line < gaps[at].line })
    and every line in 1..=goods.size {
      if lack(goods, line, funds) > 0 {
        any gap in gaps { gap.line == line }
      }
    }
}

// The price of the units that are listed.
pub spec fn listed_cost(gaps: [Gap], goods: [Goods]) -> Int {
  gaps.sum(gap => (goods.get(gap.line - 1)?.unit_price else 0) * gap.quantity)
}

pub spec fn open_goods(order: Order) -> [Goods] {
  order.lines.map(line => Goods {
    line: line.number,
    unit_price: line.unit_price,
    quantity: line.quantity - units_shipped(order.shipped, line.number),
  })
}

// The money goes to the goods in order, as it would if they all shipped together.
pub fn gaps(goods: [Goods], funds: Cents) -> List<Gap> {
  proved require every at, each in goods { each.line == at + 1 }
  claim lists_unfunded(result, goods, funds)
  claim result.sum(gap => gap.amount) == max(cost_of(goods) - funds, 0)
  claim every gap in result { gap.amount > 0 }

  // The harm: the units that aren't listed can't all be paid for.
  claim cost_of(goods) - listed_cost(result, goods) <= funds

  var found = List<Gap>(), left: Cents = funds
  for at, each in goods {
    invariant left == max(funds - cost_of(goods[..at]), 0)
    invariant found.sum(gap => gap.amount) == max(cost_of(goods[..at]) - funds, 0)

    cost = each.unit_price * each.quantity
    covered = min(cost, left)
    left -= covered
    if covered < cost {
      amount = cost - covered
      found.push(Gap { line: each.line, quantity: amount.ceil_div(each.unit_price), amount })
    }
  }

  found
}

// That many units of each of the order's lines.
pub inline fn goods_of(order: Order, quantity_of: fn(Line) -> Int) -> List<Goods> {
  order.lines.map(line => {
    Goods { line: line.number, unit_price: line.unit_price, quantity: quantity_of(line) }
  })
}

// The open goods that the order's holds and gift cards no longer cover.
pub fn needs_hold(order: Order) -> List<Gap> {
  claim never panics
  claim terminates
  claim lists_unfunded(result, open_goods(order), usable(order))
  claim result.sum(gap => gap.amount) <= max_total
  claim cost_of(open_goods(order)) - listed_cost(result, open_goods(order)) <= usable(order)
  claim result.sum(gap => gap.amount) == max(
    order.lines.sum(
      line => line.unit_price * (line.quantity - units_shipped(order.shipped, line.number))
    ) - order.methods.sum(method => spendable(order, method)),
    0,
  )

  open = order.open_quantities()
  gaps(goods_of(order, line => open[line.number - 1]), order.funds())
}
