// Which methods a shipment takes its money from. This only puts the purses in an order, so a
// mistake here could waste a hold, but couldn't overdraw one.
import ./limits { max_methods }
import ./order { Method, Order, max_total }
import ./purse { Purse }

// The purses are the order's and cover the cost, and no sum of them can overflow.
spec fn can_pay(order: Order, purses: [Purse], cost: Int) -> Bool {
  purses.size <= max_methods
    and (every purse in purses {
      1 <= purse.method <= order.methods.size and purse.cents <= max_total
    })
    and 0 <= cost <= purses.sum(purse => purse.cents)
    and cost <= max_total
}

// The first expires sooner. Or they tie, and it's a hold before a gift card, or else the older.
// Neither is a single-capture hold, since those may be moved up or passed over.
pub spec fn goes_before(first: Method, second: Method) -> Bool {
  expires_sooner =
    first.expires_at is some(end) and not (second.expires_at is some(other) and other <= end)
  wins_tie = if first.kind == second.kind {
    first.number < second.number
  } else {
    first.kind == :hold
  }

  first.kind != :single_capture_hold
    and second.kind != :single_capture_hold
    and (expires_sooner or (first.expires_at == second.expires_at and wins_tie))
}

// No purse comes after one that it should go before.
pub spec fn is_in_order(order: Order, purses: [Purse]) -> Bool {
  (every purse in purses { 1 <= purse.method <= order.methods.size })
    and every later in 0..purses.size {
      every at in 0..later {
        not goes_before(
          order.methods[purses[later].method - 1],
          order.methods[purses[at].method - 1],
        )
      }
    }
}

// Returns the purses in the order that they should be spent. They're all of the order's usable
// money, and have to hold at least `cost`.
pub fn arrange(order: Order, purses: [Purse], cost: Int) -> List<Purse> {
  proved require can_pay(order, purses, cost)
  claim is_permutation(result, purses)
  claim is_in_order(order, result)

  by_expiry = purses.sorted_by(purse => urgency(order.method(purse.method)))
  prove is_in_order(order, by_expiry)
  chosen = choose_single_holds(order, by_expiry, cost)

  // The chosen ones go first, since whatever is left in them is lost. The sort is stable.
  by_expiry.sorted_by(purse => {
    if chosen.has(purse.method) { 0 } else if is_single(order, purse) { 2 } else { 1 }
  })
}

fn is_single(order: Order, purse: Purse) -> Bool {
  order.method(purse.method).kind == :single_capture_hold
}

// Money that expires first goes first. On a tie, the least flexible kind does, and then the oldest.
fn urgency(method: Method) -> (Bool, Moment, Int, Int) {
  flexibility = match method.kind {
    :single_capture_hold => 0
    :hold => 1
    :gift_card => 2
  }

  (method.expires_at is none, method.expires_at else Moment.epoch(), flexibility, method.number)
}

// A single-capture hold, and the money in other kinds of method that's more urgent than it is.
data Candidate { method: Int, cents: Int, flexible_before: Int }

// `flexible` is all of the money in other kinds of method. `spare` is what the order could release
// and still fund all of its open goods.
data Search { flexible: Int, spare: Int }

// Some holds to capture, and how much that releases which the open goods needed.
data Pick { methods: List<Int>, lost: Int }

fn choose_single_holds(order: Order, by_expiry: [Purse], cost: Int) -> List<Int> {
  proved require can_pay(order, by_expiry, cost)
  claim every number in result { order.methods.get(number - 1)?.kind == :single_capture_hold }

  var candidates = List<Candidate>(), flexible = 0, funds = 0
  for at, purse in by_expiry {
    invariant 0 <= flexible <= funds <= at * max_total
    invariant flexible + candidates.sum(each => each.cents)
      == by_expiry[..at].sum(each => each.cents)

    funds += purse.cents
    if not is_single(order, purse) {
      flexible += purse.cents
    } else if purse.cents > 0 {
      candidates.push(Candidate {
        method: purse.method,
        cents: purse.cents,
        flexible_before: flexible,
      })
    }
  }

  search = Search { flexible, spare: max(funds - order.open_value(), 0) }
  pick = search.best(candidates, cost) else panic("all of the purses together cover the cost")
  pick.methods
}

// Returns the pick that loses least, and on a tie the one with the most urgent holds. Returns none
// if these holds and the flexible money can't cover what's due.
fn Search.best(self, candidates: [Candidate], due: Int) -> Pick? {
  proved require -max_total <= due <= max_total
    and @flexible >= 0
    and 0 <= @spare <= max_methods * max_total
  proved require every each in candidates {
    0 < each.cents <= max_total and each.flexible_before >= 0
  }

  claim terminates
  claim if result is some(pick) {
    every number in pick.methods {
      any each in candidates { each.method == number }
    }
  }

  claim if due <= @flexible + candidates.sum(each => each.cents) { result is not none }

  reached = candidates.first()?.flexible_before else @flexible
  if due <= reached { return Pick { methods: [], lost: max(-due - @spare, 0) } }

  next = try candidates.first()

  // allow(deep-input): there are at most `max_open_single_holds` candidates.
  var taken = try @best(candidates[1..], due - next.cents)
  if taken.lost > 0 and @best(candidates[1..], due) is some(skipped) and skipped.lost < taken.lost {
    return skipped
  }

  taken.methods.push(next.method)
  taken
}
