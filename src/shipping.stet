// Funding a shipment in full, or refusing it.
import ./choice
import ./coverage { Gap, Goods }
import ./limits { max_lines }
import ./order {
  Entry, Line, Order, Quantity, Shipment, Shipped, admits_shipment, amount_of, max_line_price,
  max_total, paid_by, paid_for, spendable, units_shipped, usable,
}
import ./purse { Bill, Purse, held_by }
import ./rules

// Part of a request to ship. If several name one line, they add up.
pub data Item { line: Int, quantity: Quantity }
pub type Items = List<Item> where 1 <= it.size <= max_lines

pub type Refusal = no_such_line(Int) | not_open(Int) | short(List<Gap>)

pub spec fn units_asked(items: [Item], line: Int) -> Int {
  claim result >= 0

  items.sum(item => if item.line == line { item.quantity } else { 0 })
}

pub spec fn are_open(order: Order, items: [Item]) -> Bool {
  (every item in items { 1 <= item.line <= order.lines.size }) and every line in order.lines {
    units_shipped(order.shipped, line.number) + units_asked(items, line.number) <= line.quantity
  }
}

pub spec fn cost_of(order: Order, items: [Item]) -> Int {
  claim if are_open(order, items) { 0 <= result <= max_total }

  order.lines.sum(line => line.unit_price * units_asked(items, line.number))
}

pub spec fn value_of(open: [Int], order: Order) -> Int {
  order.lines.sum(line => line.unit_price * (open.get(line.number - 1) else 0))
}

spec fn is_affordable(order: Order, items: [Item]) -> Bool {
  cost_of(order, items) <= usable(order)
}

pub spec fn asked_goods(order: Order, items: [Item]) -> [Goods] {
  require are_open(order, items)

  order.lines.map(line => {
    Goods {
      line: line.number,
      unit_price: line.unit_price,
      quantity: units_asked(items, line.number),
    }
  })
}

pub fn ship(order: Order, items: [Item]) -> Shipment {
  claim never panics except ["deep recursion"]
  claim succeeds == (are_open(order, items) and is_affordable(order, items))

  // A refusal says exactly which goods lack money, or else names a line that's at fault.
  claim if fails :short(gaps) {
    are_open(order, items)
      and coverage.lists_unfunded(gaps, asked_goods(order, items), usable(order))
  }

  claim if fails :short(gaps) {
    gaps.sum(gap => gap.amount) == cost_of(order, items) - usable(order)
  }

  claim if fails :no_such_line(number) {
    not (1 <= number <= order.lines.size) and any item in items { item.line == number }
  }

  claim if fails :not_open(number) {
    order.lines.get(number - 1) is some(line)
      and units_shipped(order.shipped, number) + units_asked(items, number) > line.quantity
  }

  // Each line ships what was asked, and is funded to the cent.
  claim if succeeds {
    every line in order.lines {
      units_shipped(result.shipped, line.number) == units_asked(items, line.number)
        and paid_for(result.captures, line.number)
          == line.unit_price * units_asked(items, line.number)
    }
  }

  // Nothing else is charged.
  claim if succeeds {
    every entry in result.captures {
      entry.event == result.number
        and entry.at == order.now
        and 1 <= entry.line <= order.lines.size
        and 1 <= entry.method <= order.methods.size
    }
  }

  claim if succeeds {
    every method in order.methods {
      paid_by(result.captures, method.number) <= spendable(order, method)
    }
  }

  // The harms, stated without `spendable`: a card is charged beyond its hold, a gift card is
  // overdrawn, or either is charged after it has expired or when its single capture is used.
  claim if succeeds {
    every method in order.methods {
      if method.kind != :gift_card and paid_by(result.captures, method.number) > 0 {
        paid_by(order.captures, method.number) + paid_by(result.captures, method.number)
          <= amount_of(order.resizes, method)
      }
    }
  }

  claim if succeeds {
    every method in order.methods {
      if method.kind == :gift_card and paid_by(result.captures, method.number) > 0 {
        paid_by(order.captures, method.number) + paid_by(result.captures, method.number)
          <= method.initial_amount + paid_by(order.refunds, method.number)
      }
    }
  }

  claim if succeeds {
    every entry in result.captures {
      if order.methods[entry.method - 1].expires_at is some(end) { entry.at < end }
    }
  }

  claim if succeeds {
    every entry in result.captures {
      if order.methods[entry.method - 1].kind == :single_capture_hold {
        every earlier in order.captures { earlier.method != entry.method }
      }
    }
  }

  // A method pays nothing until each that goes before it has paid all that it can.
  claim if succeeds {
    every first in order.methods {
      every second in order.methods {
        if choice.goes_before(first, second) and paid_by(result.captures, second.number) > 0 {
          paid_by(result.captures, first.number) == spendable(order, first)
        }
      }
    }
  }

  // The order still keeps every rule once the shipment is added, and its number is new.
  claim if succeeds and items.size > 0 { admits_shipment(order, result) }
  claim if succeeds {
    every earlier in order.shipped { earlier.shipment < result.number }
  }

  var open = order.open_quantities()
  set_aside(edit open, order, items)
  cost = price_of(order, items)
  purses = purses_of(order)
  if cost > purses.sum(purse => purse.cents) { fail Refusal.short(unfunded(order, items)) }
  queue = choice.arrange(order, purses, cost)
  prove every method in 1..=order.methods.size {
    any each in queue { each.method == method }
  } by {
    prove purses[method - 1].method == method
  }

  spec arranged = queue
  shipment = fund(order, items, queue)
  proof urgent_money_goes_first(order, arranged, shipment.captures)
  prove every entry in shipment.captures { held_by(purses, entry.method) > 0 }
  proof shipment_keeps_rules(order, items, shipment)
  shipment
}

fn unfunded(order: Order, items: [Item]) -> List<Gap> {
  proved require are_open(order, items)
  claim coverage.lists_unfunded(result, asked_goods(order, items), usable(order))
  claim result.sum(gap => gap.amount) == max(cost_of(order, items) - usable(order), 0)

  coverage.gaps(coverage.goods_of(order, line => quantity_of(items, line)), order.funds())
}

fn quantity_of(items: [Item], line: Line) -> Int {
  claim result == units_asked(items, line.number)

  items.sum(item => if item.line == line.number { item.quantity } else { 0 })
}

pub fn price_of(order: Order, items: [Item]) -> Int {
  proved require are_open(order, items)
  claim result == cost_of(order, items)

  var cost = 0
  for at, line in order.lines {
    invariant cost <= at * max_line_price

    cost += line.unit_price * quantity_of(items, line)
  }

  cost
}

// Takes the items out of `open`, which has the units of each line that no earlier shipment takes.
pub fn set_aside(edit open: List<Int>, order: Order, items: [Item]) {
  require open.size == order.lines.size
  claim open.size == order.lines.size
  claim if succeeds {
    every line in order.lines {
      0 <= open[line.number - 1] == (old open)[line.number - 1] - units_asked(items, line.number)
    }
  }

  claim if succeeds {
    value_of(open, order) == value_of(old open, order) - cost_of(order, items)
  }

  for item in items {
    if not (1 <= item.line <= order.lines.size) { fail Refusal.no_such_line(item.line) }
  }

  for at, line in order.lines {
    invariant open.size == order.lines.size and open[at..] == (old open)[at..]
    invariant every done in order.lines[..at] {
      0 <= open[done.number - 1] == (old open)[done.number - 1] - units_asked(items, done.number)
    }

    quantity = quantity_of(items, line)
    if quantity > open[at] { fail Refusal.not_open(line.number) }
    open[at] -= quantity
  }
}

fn purses_of(order: Order) -> List<Purse> {
  claim result.size == order.methods.size
  claim every at, purse in result { purse.method == at + 1 and purse.cents <= max_total }

  claim result.sum(purse => purse.cents) == order.methods.sum(method => spendable(order, method))
  claim every number: Int {
    held_by(result, number)
      == if 1 <= number <= order.methods.size {
        spendable(order, order.methods[number - 1])
      } else {
        0
      }
  }

  balances = order.balances()
  var purses = List<Purse>()
  for at, method in order.methods {
    purses.push(Purse { method: method.number, cents: balances[at].available })
  }

  purses
}

// Pays for the lines in order.
fn fund(order: Order, items: [Item], take purses: List<Purse>) -> Shipment {
  proved require are_open(order, items)
  proved require order.lines.sum(line => line.unit_price * units_asked(items, line.number))
    <= purses.sum(purse => purse.cents)
  claim every line in order.lines {
    units_shipped(result.shipped, line.number) == units_asked(items, line.number)
      and paid_for(result.captures, line.number)
        == line.unit_price * units_asked(items, line.number)
  }

  proved require purse.are_distinct(purses)
  claim purse.pay_in_turn(old purses, result.captures)
  claim result.number == order.shipment_count() + 1
  claim every row in result.shipped {
    row.shipment == result.number and row.at == order.now and 1 <= row.line <= order.lines.size
  }

  claim every entry in result.captures {
    entry.event == result.number and entry.at == order.now and 1 <= entry.line <= order.lines.size
  }

  claim every method: Int {
    paid_by(result.captures, method) <= held_by(old purses, method)
  }

  number = order.shipment_count() + 1
  var shipped = List<Shipped>(), captures = List<Entry>()
  for at, line in order.lines {
    invariant order.lines[at..].sum(each => each.unit_price * units_asked(items, each.number))
      <= purses.sum(purse => purse.cents)
    invariant purse.are_spent_in_turn(old purses, purses)
    invariant every method: Int {
      held_by(purses, method) + paid_by(captures, method) == held_by(old purses, method)
    }

    invariant every entry in captures {
      entry.event == number and entry.at == order.now and 1 <= entry.line <= at
    }

    invariant every row in shipped {
      row.shipment == number and row.at == order.now and 1 <= row.line <= at
    }

    invariant every done in order.lines[..at] {
      units_shipped(shipped, done.number) == units_asked(items, done.number)
        and paid_for(captures, done.number) == done.unit_price * units_asked(items, done.number)
    }

    quantity = quantity_of(items, line)
    if quantity == 0 { continue }
    shipped.push(Shipped { shipment: number, line: line.number, quantity, at: order.now })
    due = line.unit_price * quantity
    entries = purse.pay(edit purses, Bill { event: number, line: line.number, at: order.now, due })

    // Without these, the proof of the last invariant takes a long search.
    prove paid_for(entries, line.number) == due and paid_for(captures, line.number) == 0
    prove every done in order.lines[..at] { paid_for(entries, done.number) == 0 }
    captures.append(entries)
  }

  proof purse.entries_are_in_turn(old purses, purses, captures)
  Shipment { number, shipped, captures }
}

// ## Proofs

proof fn urgent_money_goes_first(order: Order, queue: [Purse], captures: [Entry]) {
  require choice.is_in_order(order, queue) and purse.pay_in_turn(queue, captures)
  require every method in 1..=order.methods.size {
    any each in queue { each.method == method }
  }

  claim every first in order.methods {
    every second in order.methods {
      if choice.goes_before(first, second) and paid_by(captures, second.number) > 0 {
        paid_by(captures, first.number) == held_by(queue, first.number)
      }
    }
  } by {
    at = queue.find_where(each => each.method == first.number) else 0
    later = queue.find_where(each => each.method == second.number) else 0
    prove 1 <= first.number <= order.methods.size and 1 <= second.number <= order.methods.size
    prove queue[at].method == first.number and queue[later].method == second.number
  }
}

proof fn shipment_keeps_rules(order: Order, items: [Item], shipment: Shipment) {
  require are_open(order, items) and shipment.number == order.shipment_count() + 1
  require every row in shipment.shipped {
    row.shipment == shipment.number and row.at == order.now and 1 <= row.line <= order.lines.size
  }

  require every entry in shipment.captures {
    entry.event == shipment.number and entry.at == order.now
  }

  require rules.are_known(shipment.captures, order.lines, order.methods)
  require every line in order.lines {
    units_shipped(shipment.shipped, line.number) == units_asked(items, line.number)
      and paid_for(shipment.captures, line.number)
        == line.unit_price * units_asked(items, line.number)
  }

  require every method in order.methods {
    paid_by(shipment.captures, method.number) <= spendable(order, method)
  }

  claim if items.size > 0 { admits_shipment(order, shipment) }

  if items.size > 0 {
    prove units_asked(items, order.lines[items[0].line - 1].number) > 0
    prove shipment.shipped.size > 0
    spec shipped = order.shipped + shipment.shipped
    spec captures = order.captures + shipment.captures
    prove every entry in shipment.captures { spendable(order, order.methods[entry.method - 1]) > 0 }
    prove rules.is_shipped_and_funded(order.lines, shipped, captures)
    prove rules.is_within_balances(order.methods, captures, order.refunds, order.resizes)
    prove rules.is_captured_in_time(order.methods, captures)
    prove rules.is_captured_once(order.methods, captures)
    prove rules.is_refunded_within_funding(order.lines, order.methods, captures, order.refunds)
    prove rules.is_numbered(shipped, captures, order.refunds)
  }
}
