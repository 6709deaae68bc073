// Paying a bill from several purses in turn. This is the only code that makes a trail's entries.
import ./order { Entry, max_total, paid_by }

pub type Cents = Int where it >= 0

// How much may be taken from one method.
pub data Purse { method: Int, cents: Cents }

// What's due for one line, in the shipment or refund whose number is `event`.
pub data Bill { event: Int, line: Int, at: Moment, due: Cents }

pub spec fn held_by(purses: [Purse], method: Int) -> Int {
  claim result >= 0

  purses.sum(purse => if purse.method == method { purse.cents } else { 0 })
}

pub spec fn are_distinct(purses: [Purse]) -> Bool {
  every later in 0..purses.size {
    every at in 0..later { purses[at].method != purses[later].method }
  }
}

// They're the same purses, and none has been touched while an earlier one has money left.
pub spec fn are_spent_in_turn(before: [Purse], after: [Purse]) -> Bool {
  before.size == after.size
    and (every at, purse in after {
      purse.method == before[at].method and purse.cents <= before[at].cents
    })
    and every later in 0..after.size {
      every at in 0..later {
        after[later].cents == before[later].cents or after[at].cents == 0
      }
    }
}

// The same, told from the entries: a purse only pays once each earlier one has paid all that it
// had.
pub spec fn pay_in_turn(purses: [Purse], entries: [Entry]) -> Bool {
  every later in 0..purses.size {
    every at in 0..later {
      paid_by(entries, purses[later].method) == 0
        or paid_by(entries, purses[at].method) == held_by(purses, purses[at].method)
    }
  }
}

// Empties each purse before it takes from the next.
pub fn pay(edit purses: List<Purse>, bill: Bill) -> List<Entry> {
  proved require bill.due <= purses.sum(purse => purse.cents)
  proved require bill.due <= max_total
  claim result.sum(entry => entry.amount) == bill.due
  claim are_spent_in_turn(old purses, purses)
  claim purses.sum(purse => purse.cents) == (old purses).sum(purse => purse.cents) - bill.due
  claim every method: Int {
    held_by(purses, method) + paid_by(result, method) == held_by(old purses, method)
  }

  claim every entry in result {
    entry.event == bill.event and entry.line == bill.line and entry.at == bill.at
  }

  var entries = List<Entry>(), due: Int = bill.due
  for at in 0..purses.size {
    invariant every done in 0..at { due == 0 or purses[done].cents == 0 }
    invariant entries.sum(entry => entry.amount) == bill.due - due
    invariant purses.sum(purse => purse.cents) + bill.due - due
      == (old purses).sum(purse => purse.cents)

    // Each cent that has left a purse is in an entry for that purse's method.
    invariant every method: Int {
      held_by(purses, method) + paid_by(entries, method) == held_by(old purses, method)
    }

    amount = min(due, purses[at].cents)
    if amount == 0 { continue }
    purses[at].cents -= amount
    due -= amount
    entries.push(Entry {
      event: bill.event,
      line: bill.line,
      method: purses[at].method,
      amount,
      at: bill.at,
    })
  }

  entries
}

pub proof fn entries_are_in_turn(before: [Purse], after: [Purse], entries: [Entry]) {
  require are_distinct(before) and are_spent_in_turn(before, after)
  require every method: Int {
    held_by(after, method) + paid_by(entries, method) == held_by(before, method)
  }

  claim pay_in_turn(before, entries)

  prove every at in 0..before.size {
    held_by(before, before[at].method) == before[at].cents
      and held_by(after, before[at].method) == after[at].cents
  }
}

test "a bill empties each purse before the next, and skips an empty one" {
  var purses: List<Purse> =
    [(3, 40), (1, 0), (2, 50), (4, 9)].map(((method, cents)) => Purse { method, cents })
  entries = pay(edit purses, Bill { event: 1, line: 1, at: Moment.epoch(), due: 60 })
  expect entries.map(entry => (entry.method, entry.amount)) == [(3, 40), (2, 20)]
  expect purses.map(purse => purse.cents) == [0, 0, 30, 9]
}
