// Sending money back to the methods that funded a line.
import ./order { Amount, Entry, Order, admits_refund, max_total, moved, paid_by, sum_of }
import ./purse { Bill, Purse, held_by }
import ./rules

// `too_much` has the most that could be refunded.
pub type Refusal = no_such_line | too_much(Int)

spec fn owed(order: Order, line: Int, method: Int) -> Int {
  moved(order.captures, line, method) - moved(order.refunds, line, method)
}

// One method has paid for the line since the other last did.
spec fn paid_since(captures: [Entry], line: Int, method: Int, other: Int) -> Bool {
  any at, entry in captures {
    entry.line == line and entry.method == method and every later in at..captures.size {
      captures[later].line != line or captures[later].method != other
    }
  }
}

// Returns the entries that the refund adds to the order. The method that paid last is repaid first.
pub fn refund(order: Order, line: Int, amount: Amount) -> List<Entry> {
  claim never panics
  claim succeeds
    == (1 <= line <= order.lines.size
      and amount <= order.methods.sum(method => owed(order, line, method.number)))
  claim if succeeds { result.sum(entry => entry.amount) == amount }
  claim if succeeds {
    every entry in result { entry.line == line }
  }

  // The harm: a method gets back more for this line than it gave, which may be nothing.
  claim if succeeds {
    every entry in result {
      moved(order.refunds, line, entry.method) + paid_by(result, entry.method)
        <= moved(order.captures, line, entry.method)
    }
  }

  // A method gets nothing back until each that has paid for the line since is repaid in full.
  claim if succeeds {
    every method in 1..=order.methods.size {
      every other in 1..=order.methods.size {
        if paid_by(result, other) > 0 and paid_since(order.captures, line, method, other) {
          paid_by(result, method) == owed(order, line, method)
        }
      }
    }
  }

  // The order still keeps every rule once the refund is added, and its number is new.
  claim if succeeds { admits_refund(order, result) }
  claim if succeeds {
    every earlier in order.refunds { earlier.event < result[0].event }
  }

  if not (1 <= line <= order.lines.size) { fail Refusal.no_such_line }
  purses = purses_of(order, line)
  most = purses.sum(purse => purse.cents)
  if amount > most { fail Refusal.too_much(most) }

  spec owing = purses
  var latest_first = purses.sorted_by(purse => captures_since(order, line, purse.method))
  bill = Bill { event: order.refund_count() + 1, line, at: order.now, due: amount }
  spec queue = latest_first
  entries = purse.pay(edit latest_first, bill)
  proof purse.entries_are_in_turn(queue, latest_first, entries)
  prove every method in 1..=order.methods.size {
    any each in queue { each.method == method }
  } by {
    prove owing[method - 1].method == method
  }

  proof latest_are_repaid_first(order, line, queue, entries)
  prove every entry in entries { held_by(owing, entry.method) > 0 }
  proof refund_keeps_rules(order, line, entries)
  entries
}

// What each method has given for this line, and not yet had back.
fn purses_of(order: Order, line: Int) -> List<Purse> {
  proved require 1 <= line <= order.lines.size
  claim result.size == order.methods.size
  claim every at, purse in result { purse.method == at + 1 and purse.cents <= max_total }
  claim result.sum(purse => purse.cents)
    == order.methods.sum(method => owed(order, line, method.number))
  claim every number: Int {
    held_by(result, number)
      == if 1 <= number <= order.methods.size { owed(order, line, number) } else { 0 }
  }

  var purses = List<Purse>()
  for method in order.methods {
    cents = total_between(order.captures, line, method.number)
      - total_between(order.refunds, line, method.number)
    purses.push(Purse { method: method.number, cents })
  }

  purses
}

fn total_between(entries: [Entry], line: Int, method: Int) -> Int {
  proved require sum_of(entries) <= max_total
  claim result == moved(entries, line, method)

  entries.sum(entry => if entry.line == line and entry.method == method { entry.amount } else { 0 })
}

// How many entries have been captured since this method last paid for this line.
fn captures_since(order: Order, line: Int, method: Int) -> Int {
  claim result == idle_for(order.captures, line, method)

  last = order.captures.find_last_where(entry => entry.line == line and entry.method == method)
  if last is some(at) { order.captures.size - 1 - at } else { order.captures.size }
}

// ## Proofs

// What `captures_since` returns, which is the key of the refund's sort.
spec fn idle_for(captures: [Entry], line: Int, method: Int) -> Int {
  last = captures.find_last_where(entry => entry.line == line and entry.method == method)
  if last is some(at) { captures.size - 1 - at } else { captures.size }
}

proof fn latest_are_repaid_first(order: Order, line: Int, queue: [Purse], entries: [Entry]) {
  require purse.pay_in_turn(queue, entries)
  require every method in 1..=order.methods.size {
    any each in queue { each.method == method }
  }

  require every later in 0..queue.size {
    every at in 0..later {
      idle_for(order.captures, line, queue[at].method)
        <= idle_for(order.captures, line, queue[later].method)
    }
  }

  claim every method in 1..=order.methods.size {
    every other in 1..=order.methods.size {
      if paid_by(entries, other) > 0 and paid_since(order.captures, line, method, other) {
        paid_by(entries, method) == held_by(queue, method)
      }
    }
  }

  // The one that paid since has been idle for less long, and so is earlier in the queue.
  prove every method in 1..=order.methods.size {
    every other in 1..=order.methods.size {
      if paid_since(order.captures, line, method, other) {
        idle_for(order.captures, line, method) < idle_for(order.captures, line, other)
      }
    }
  }
}

proof fn refund_keeps_rules(order: Order, line: Int, entries: [Entry]) {
  require 1 <= line <= order.lines.size and entries.size > 0
  require every entry in entries {
    entry.line == line
      and 1 <= entry.method <= order.methods.size
      and entry.event == order.refund_count() + 1
      and entry.at == order.now
  }

  require every method in 1..=order.methods.size {
    paid_by(entries, method) <= owed(order, line, method)
  }

  claim admits_refund(order, entries)

  prove every other in 1..=order.lines.size {
    every method in 1..=order.methods.size {
      moved(entries, other, method) == if other == line { paid_by(entries, method) } else { 0 }
    }
  }
}
