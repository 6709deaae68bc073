// The audit is proved to agree with the rules, so these also check that the rules forbid each harm.
import ./order { Amount }
import ./samples { day, order_of }

data History {
  shipped: List<Shipped>,
  captures: List<Entry>,
  refunds: List<Entry>,
  resizes: List<Resize> = [],
}

fn entry(event: Int, line: Int, method: Int, amount: Amount) -> Entry {
  Entry { event, line, method, amount, at: day(0) }
}

// The gift card pays for line 1, has it refunded, and then helps to pay for line 2.
fn fair_history() -> History {
  History {
    shipped: [(1, 1), (2, 2)].map(((shipment, line)) => {
      Shipped { shipment, line, quantity: 1, at: day(0) }
    }),
    captures: [entry(1, 1, 1, 4), entry(1, 1, 3, 6), entry(2, 2, 2, 14), entry(2, 2, 3, 6)],
    refunds: [entry(1, 1, 3, 6), entry(2, 2, 2, 1)],
  }
}

fn passes_after(change: fn(edit History)) -> Bool {
  order = order_of(
    [(10, 1), (20, 1), (0, 1)],
    [(:single_capture_hold, 9, 1), (:hold, 14, 1), (:gift_card, 6, none)],
  )

  var history = fair_history()
  change(edit history)
  passes(
    order.lines, order.methods, history.shipped, history.captures, history.refunds, history.resizes,
  )
}

test "a history passes with each method at its limit, or at its last second" {
  expect passes_after(_ => {})
  expect passes_after(history => history.captures[2].at = day(1) - 1s)
}

test "a capture fails if it's late, too large, or the second of a single-capture hold" {
  expect not passes_after(history => history.captures[2].at = day(1))
  expect not passes_after(history => history.refunds[0].amount = 5)  // overdraws the gift card
  expect not passes_after(history => history.captures[3] = entry(2, 2, 2, 6))
  expect not passes_after(history => {
    history.captures[2].amount = 13
    history.captures.push(entry(2, 2, 1, 1))
  })

  // The hold's refund went to its card, so this cent is beyond the hold.
  expect not passes_after(history => {
    history.captures[2].amount = 15
    history.captures[3].amount = 5
  })
}

test "goods fail if they're a cent short, a cent over, or more than was ordered" {
  expect not passes_after(history => history.captures[0].amount = 3)
  expect not passes_after(history => history.captures[0].amount = 5)
  for quantity in 1..=2 {
    free_goods = Shipped { shipment: 3, line: 3, quantity, at: day(0) }
    expect passes_after(history => history.shipped.push(free_goods)) == (quantity == 1)
  }
}

test "a refund fails if it's more than its method gave that line" {
  expect passes_after(history => history.refunds.push(entry(3, 1, 1, 4)))
  expect not passes_after(history => history.refunds.push(entry(3, 1, 1, 5)))
  expect not passes_after(history => history.refunds.push(entry(3, 1, 2, 1)))
}

fn History.resize(edit self, method: Int, amount: Amount, at: Moment = day(0)) {
  @resizes.push(Resize { number: @resizes.size + 1, method, amount, at })
}

test "a hold's captures are judged by its last resize, and by no other hold's" {
  expect not passes_after(history => history.resize(2, 13))
  expect passes_after(history => {
    history.resize(2, 15)
    history.resize(1, 4)
    history.captures[2].amount = 15
    history.captures[3].amount = 5
  })

  expect not passes_after(history => {
    history.resize(2, 99)
    history.resize(2, 13)
    history.resize(1, 99)
  })
}

test "a resize fails if it's late, or isn't of a hold" {
  expect passes_after(history => history.resize(2, 14, day(1) - 1s))
  expect not passes_after(history => history.resize(2, 14, day(1)))
  expect not passes_after(history => history.resize(each(0, 3, 4), 99))
}

test "rows fail if they're out of order, or name a line or a method that isn't there" {
  expect not passes_after(history => history.shipped.reverse())
  expect not passes_after(history => history.refunds.reverse())
  expect not passes_after(history => history.captures[3].event = 3)
  expect not passes_after(history => history.shipped[0].line = 4)
  expect not passes_after(history => history.captures.push(entry(2, 4, 1, 1)))
  expect not passes_after(history => history.refunds.push(entry(3, 1, 0, 1)))
}
