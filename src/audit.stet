// Tests a history against the rules. A proof can't see into the database, so this is where the
// proofs about an order begin. It runs on every request, and so takes only a few passes.
import ./order { Entry, Lines, Methods, Resize, Shipped, moved, paid_by, paid_for, units_shipped }
import ./rules
import ./tally

pub fn passes(
  lines: Lines,
  methods: Methods,
  shipped: [Shipped],
  captures: [Entry],
  refunds: [Entry],
  resizes: [Resize],
) -> Bool {
  claim result == rules.are_kept(lines, methods, shipped, captures, refunds, resizes)

  shipped.all(row => 1 <= row.line <= lines.size)
    and are_known(captures, lines, methods)
    and are_known(refunds, lines, methods)
    and is_shipped_and_funded(lines, shipped, captures)
    and is_within_balances(methods, captures, refunds, resizes)
    and are_of_live_holds(resizes, methods)
    and captures.all(entry => not methods[entry.method - 1].has_expired(entry.at))
    and is_captured_once(methods, captures)
    and is_refunded_within_funding(lines, methods, captures, refunds)
    and is_numbered(shipped, captures, refunds)
}

fn are_known(entries: [Entry], lines: Lines, methods: Methods) -> Bool {
  claim result == rules.are_known(entries, lines, methods)

  entries.all(entry => 1 <= entry.line <= lines.size and 1 <= entry.method <= methods.size)
}

fn is_shipped_and_funded(lines: Lines, shipped: [Shipped], captures: [Entry]) -> Bool {
  proved require every row in shipped { 1 <= row.line <= lines.size }
  proved require every entry in captures { 1 <= entry.line <= lines.size }
  claim result == rules.is_shipped_and_funded(lines, shipped, captures)

  units = tally.by_key(shipped, lines.size + 1, row => row.line, row => row.quantity)
  paid = tally.by_key(captures, lines.size + 1, entry => entry.line, entry => entry.amount)
  lines.all(line => {
    units[line.number] <= line.quantity
      and paid[line.number] == line.unit_price * units[line.number]
  })
}

fn is_within_balances(
  methods: Methods,
  captures: [Entry],
  refunds: [Entry],
  resizes: [Resize],
) -> Bool {
  proved require every entry in captures { 1 <= entry.method <= methods.size }
  proved require every entry in refunds { 1 <= entry.method <= methods.size }
  claim result == rules.is_within_balances(methods, captures, refunds, resizes)

  paid = tally.by_key(captures, methods.size + 1, entry => entry.method, entry => entry.amount)
  repaid = tally.by_key(refunds, methods.size + 1, entry => entry.method, entry => entry.amount)
  methods.all(method => {
    restored = if method.kind == :gift_card { repaid[method.number] } else { 0 }
    paid[method.number] <= restored + method.amount_after(resizes)
  })
}

fn are_of_live_holds(resizes: [Resize], methods: Methods) -> Bool {
  claim result == rules.are_of_live_holds(resizes, methods)

  resizes.all(resize => {
    1 <= resize.method <= methods.size
      and methods[resize.method - 1].kind != :gift_card
      and not methods[resize.method - 1].has_expired(resize.at)
  })
}

fn is_captured_once(methods: Methods, captures: [Entry]) -> Bool {
  proved require every entry in captures { 1 <= entry.method <= methods.size }
  claim result == rules.is_captured_once(methods, captures)

  var events = List.filled<Int?>(methods.size, none)
  for at, entry in captures {
    invariant every earlier in captures[..at] {
      if methods[earlier.method - 1].kind == :single_capture_hold {
        events[earlier.method - 1] == some(earlier.event)
      }
    }

    if methods[entry.method - 1].kind != :single_capture_hold { continue }
    if events[entry.method - 1] is some(event) and event != entry.event { return false }
    events[entry.method - 1] = entry.event
  }

  true
}

fn is_refunded_within_funding(
  lines: Lines,
  methods: Methods,
  captures: [Entry],
  refunds: [Entry],
) -> Bool {
  proved require rules.are_known(captures, lines, methods)
  proved require rules.are_known(refunds, lines, methods)
  claim result == rules.is_refunded_within_funding(lines, methods, captures, refunds)

  given = tally_pairs(captures, lines, methods)
  returned = tally_pairs(refunds, lines, methods)
  for line in 0..lines.size {
    for method in 0..methods.size {
      if returned[line][method] > given[line][method] { return false }
    }
  }

  true
}

// Returns a row for each line, with the total for each method.
fn tally_pairs(entries: [Entry], lines: Lines, methods: Methods) -> List<List<i128>> {
  proved require rules.are_known(entries, lines, methods)
  claim result.size == lines.size and every row in result { row.size == methods.size }
  claim every line in 1..=lines.size {
    every method in 1..=methods.size {
      result[line - 1][method - 1] == moved(entries, line, method)
    }
  }

  var totals = List.filled(lines.size, List.filled(methods.size, i128(0)))
  for at, entry in entries {
    invariant totals.size == lines.size and every row in totals { row.size == methods.size }
    invariant every line in 1..=lines.size {
      every method in 1..=methods.size {
        totals[line - 1][method - 1] == moved(entries[..at], line, method)
      }
    }

    totals[entry.line - 1][entry.method - 1] += entry.amount
  }

  totals
}

fn is_numbered(shipped: [Shipped], captures: [Entry], refunds: [Entry]) -> Bool {
  claim result == rules.is_numbered(shipped, captures, refunds)

  last_shipment = shipped.last()?.shipment else 0
  last_refund = refunds.last()?.event else 0
  last_shipment <= shipped.size
    and last_refund <= refunds.size
    and shipped.all(row => 1 <= row.shipment <= last_shipment)
    and captures.all(entry => 1 <= entry.event <= last_shipment)
    and refunds.all(entry => 1 <= entry.event <= last_refund)
}
