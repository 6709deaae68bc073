// What has to be true of an order's whole history, however many steps it has had.
import ./limits { max_lines }
import ./order {
  Entry, Line, Method, Resize, Shipped, amount_of, max_line_price, max_total, moved, paid_by,
  paid_for, sum_of, units_shipped,
}

pub spec fn are_kept(
  lines: [Line],
  methods: [Method],
  shipped: [Shipped],
  captures: [Entry],
  refunds: [Entry],
  resizes: [Resize],
) -> Bool {
  (every row in shipped { 1 <= row.line <= lines.size })
    and are_known(captures, lines, methods)
    and are_known(refunds, lines, methods)
    and is_shipped_and_funded(lines, shipped, captures)
    and is_within_balances(methods, captures, refunds, resizes)
    and are_of_live_holds(resizes, methods)
    and is_captured_in_time(methods, captures)
    and is_captured_once(methods, captures)
    and is_refunded_within_funding(lines, methods, captures, refunds)
    and is_numbered(shipped, captures, refunds)
}

pub spec fn are_known(entries: [Entry], lines: [Line], methods: [Method]) -> Bool {
  every entry in entries {
    1 <= entry.line <= lines.size and 1 <= entry.method <= methods.size
  }
}

// No more has shipped than was ordered, and each line has been charged for just what has shipped.
pub spec fn is_shipped_and_funded(lines: [Line], shipped: [Shipped], captures: [Entry]) -> Bool {
  every line in lines {
    units_shipped(shipped, line.number) <= line.quantity
      and paid_for(captures, line.number) == line.unit_price * units_shipped(shipped, line.number)
  }
}

// No method has paid more than its latest amount, besides what was refunded to a gift card.
pub spec fn is_within_balances(
  methods: [Method],
  captures: [Entry],
  refunds: [Entry],
  resizes: [Resize],
) -> Bool {
  every method in methods {
    paid_by(captures, method.number)
      <= amount_of(resizes, method)
        + if method.kind == :gift_card { paid_by(refunds, method.number) } else { 0 }
  }
}

// Only a hold is resized, and only before it expires.
pub spec fn are_of_live_holds(resizes: [Resize], methods: [Method]) -> Bool {
  every resize in resizes {
    methods.get(resize.method - 1) is some(method)
      and method.kind != :gift_card
      and not (method.expires_at is some(end) and resize.at >= end)
  }
}

pub spec fn is_captured_in_time(methods: [Method], captures: [Entry]) -> Bool {
  every entry in captures {
    if methods.get(entry.method - 1)?.expires_at is some(end) { entry.at < end }
  }
}

// All that a single-capture hold has paid was for one shipment.
pub spec fn is_captured_once(methods: [Method], captures: [Entry]) -> Bool {
  every one in captures {
    every other in captures {
      if one.method == other.method and methods.get(one.method - 1)?.kind == :single_capture_hold {
        one.event == other.event
      }
    }
  }
}

// No method has had more back for a line than it gave.
pub spec fn is_refunded_within_funding(
  lines: [Line],
  methods: [Method],
  captures: [Entry],
  refunds: [Entry],
) -> Bool {
  every line in 1..=lines.size {
    every method in 1..=methods.size {
      moved(refunds, line, method) <= moved(captures, line, method)
    }
  }
}

// The last shipment and the last refund have the highest numbers, so the next ones are new. Each
// has at least one row.
pub spec fn is_numbered(shipped: [Shipped], captures: [Entry], refunds: [Entry]) -> Bool {
  last_shipment = shipped.last()?.shipment else 0
  last_refund = refunds.last()?.event else 0
  last_shipment <= shipped.size
    and last_refund <= refunds.size
    and (every row in shipped { 1 <= row.shipment <= last_shipment })
    and (every entry in captures { 1 <= entry.event <= last_shipment })
    and (every entry in refunds { 1 <= entry.event <= last_refund })
}

// ## What follows from them

// No method has had back more than it paid, and all that's been paid is within the largest order.
pub proof fn bound_the_totals(
  lines: [Line],
  methods: [Method],
  shipped: [Shipped],
  captures: [Entry],
  refunds: [Entry],
  resizes: [Resize],
) {
  require lines.size <= max_lines and every at, line in lines { line.number == at + 1 }
  require are_kept(lines, methods, shipped, captures, refunds, resizes)
  claim every method in 1..=methods.size { paid_by(refunds, method) <= paid_by(captures, method) }
  claim sum_of(refunds) <= sum_of(captures) <= max_total

  spec line_numbers = range_list(1, lines.size + 1)
  prove every method in 1..=methods.size {
    paid_by(refunds, method) <= paid_by(captures, method)
  } by {
    sum_by_key(
      refunds,
      lines.size,
      entry => entry.line,
      entry => if entry.method == method { entry.amount } else { 0 },
    )
    sum_by_key(
      captures,
      lines.size,
      entry => entry.line,
      entry => if entry.method == method { entry.amount } else { 0 },
    )
    prove paid_by(refunds, method) == line_numbers.sum(line => moved(refunds, line, method))
    prove paid_by(captures, method) == line_numbers.sum(line => moved(captures, line, method))
  }

  sum_by_key(refunds, methods.size, entry => entry.method, entry => entry.amount)
  sum_by_key(captures, methods.size, entry => entry.method, entry => entry.amount)
  sum_by_key(captures, lines.size, entry => entry.line, entry => entry.amount)
  prove every line in 1..=lines.size { paid_for(captures, line) <= max_line_price } by {
    prove lines[line - 1].number == line
  }

  sum_bounds(line_numbers, line => paid_for(captures, line), 0, max_line_price)
}

// A sum can be added up one key at a time.
pub proof fn sum_by_key(
  entries: [Entry],
  last: Int,
  key: fn(Entry) -> Int,
  term: fn(Entry) -> Int,
) {
  require every entry in entries { 1 <= key(entry) <= last }
  claim entries.sum(term)
    == range_list(1, last + 1)
      .sum(each => entries.sum(entry => if key(entry) == each { term(entry) } else { 0 }))

  prove every entry in entries {
    term(entry)
      == range_list(1, last + 1).sum(each => if key(entry) == each { term(entry) } else { 0 })
  } by {
    sum_differs_at(
      range_list(1, last + 1),
      key(entry) - 1,
      each => if key(entry) == each { term(entry) } else { 0 },
      _ => 0,
    )
  }

  sum_by_rows_or_columns(
    entries,
    range_list(1, last + 1),
    (entry, each) => if key(entry) == each { term(entry) } else { 0 },
    term,
    each => entries.sum(entry => if key(entry) == each { term(entry) } else { 0 }),
  )
}
