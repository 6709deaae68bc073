// Paying a bill from several purses in turn. This is the only code that makes a trail's entries.
import ./order { Entry, max_total, paid_by }

pub type Cents = Int where it >= 0

// How much may be taken from one method.
pub data Purse { method: Int, cents: Cents }

// What's due for one line, in the shipment or refund whose number is `event`.
pub data Bill { event: Int, line: Int, at: Moment, due: Cents }

pub spec fn held_by(purses: [Purse], method: Int) -> Int {
  claim result >= 0

  purses.sum(purse => if purse.method == method { purse.cents } else { 0 })
}

// Empties each purse before it takes from the next.
pub fn pay(edit purses: List<Purse>, bill: Bill) -> List<Entry> {
  proved require bill.due <= purses.sum(purse => purse.cents)
  proved require bill.due <= max_total
  claim result.sum(entry => entry.amount) == bill.due
  claim purses.sum(purse => purse.cents) == (old purses).sum(purse => purse.cents) - bill.due
  claim every method: Int {
    held_by(purses, method) + paid_by(result, method) == held_by(old purses, method)
  }

  claim every entry in result {
    entry.event == bill.event and entry.line == bill.line and entry.at == bill.at
  }

  var entries = List<Entry>(), due: Int = bill.due
  for at in 0..purses.size {
    invariant 0 <= due <= purses[at..].sum(purse => purse.cents)
    invariant entries.sum(entry => entry.amount) == bill.due - due
    invariant purses.sum(purse => purse.cents) + bill.due - due
      == (old purses).sum(purse => purse.cents)

    // Each cent that has left a purse is in an entry for that purse's method.
    invariant every method: Int {
      held_by(purses, method) + paid_by(entries, method) == held_by(old purses, method)
    }

    amount = min(due, purses[at].cents)
    if amount == 0 { continue }
    purses[at].cents -= amount
    due -= amount
    entries.push(Entry {
      event: bill.event,
      line: bill.line,
      method: purses[at].method,
      amount,
      at: bill.at,
    })
  }

  entries
}

test "a bill empties each purse before the next, and skips an empty one" {
  var purses: List<Purse> =
    [(3, 40), (1, 0), (2, 50), (4, 9)].map(((method, cents)) => Purse { method, cents })
  entries = pay(edit purses, Bill { event: 1, line: 1, at: Moment.epoch(), due: 60 })
  expect entries.map(entry => (entry.method, entry.amount)) == [(3, 40), (2, 20)]
  expect purses.map(purse => purse.cents) == [0, 0, 30, 9]
}
