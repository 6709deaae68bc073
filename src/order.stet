// An order and all that has happened to it, as a plain value. Money is in cents.
import json { Json }
import sql { Row }
import ./audit
import ./limits { max_lines, max_methods, max_resizes }
import ./rules
import ./tally

// With these ranges an order's total is under 2^53, so any client's JSON reader keeps it exact.
pub const max_total = max_lines * max_line_price
pub const max_line_price = 100_000_000 * 10_000  // The most units, at the highest price.
pub type Price = Int where 0 <= it <= 100_000_000
pub type Quantity = Int where 1 <= it <= 10_000
pub type Amount = Int where 1 <= it <= 100_000_000_000_000
type Total = Int where 0 <= it <= max_total

pub data Line { number: Int, sku: Text, unit_price: Price, quantity: Quantity }
pub Line is Row

// Capturing any of a `single_capture_hold` releases the rest of it.
pub type Kind = hold | single_capture_hold | gift_card
pub Kind is Json
pub Kind is Row

pub fn hold_kind(is_single_capture: Bool) -> Kind {
  if is_single_capture { :single_capture_hold } else { :hold }
}

// A way to pay, as it was added. The label is the pretend card's name, or the gift card's code.
pub data Method {
  number: Int,
  kind: Kind,
  label: Text,
  initial_amount: Amount,
  expires_at: Moment?,
}

pub Method is Row { initial_amount as "amount" }

// A hold's new total, which stands until its next resize.
pub data Resize { number: Int, method: Int, amount: Amount, at: Moment }
pub Resize is Row

// How many of one line's units left in one shipment.
pub data Shipped { shipment: Int, line: Int, quantity: Quantity, at: Moment }
pub Shipped is Row

// One step of the funding trail: money that moved between a method and a line, in the shipment or
// refund whose number is `event`.
pub data Entry { event: Int, line: Int, method: Int, amount: Amount, at: Moment }
pub Entry is Row

// The rows that a shipment adds to its order.
pub data Shipment { number: Int, shipped: List<Shipped>, captures: List<Entry> }

pub type Lines = List<Line>
  where it.size <= max_lines and every at, line in it { line.number == at + 1 }

pub type Methods = List<Method>
  where it.size <= max_methods and every at, method in it { method.number == at + 1 }

pub type Resizes = List<Resize>
  where it.size <= max_resizes and every at, resize in it { resize.number == at + 1 }

// `now` is the order's own clock. Lines, methods, shipments, refunds and resizes are each numbered
// from 1. No balance is kept: each is worked out from the history, which is oldest first.
pub type Order {
  pub readonly id: Int,
  pub readonly now: Moment,
  pub readonly lines: Lines,
  pub readonly methods: Methods = [],
  pub readonly shipped: List<Shipped> = [],
  pub readonly captures: List<Entry> = [],
  pub readonly refunds: List<Entry> = [],
  pub readonly resizes: Resizes = [],
}
  claim rules.are_kept(@lines, @methods, @shipped, @captures, @refunds, @resizes)

  // These follow from the rules, and are why no sum of money overflows.
  claim sum_of(@refunds) <= sum_of(@captures) <= max_total
  claim every method in @methods {
    paid_by(@refunds, method.number) <= paid_by(@captures, method.number)
  }

  // Its clock never goes back, and nothing that has happened is changed or forgotten.
  claim every method { grew_from(self, old self) }

// ## Making and changing an order

pub fn Order.new(id: Int, now: Moment, take lines: Lines) -> Order { Order { id, now, lines } }

// Returns none if the saved rows break a rule.
pub fn Order.restore(
  id: Int,
  now: Moment,
  take lines: Lines,
  take methods: Methods,
  take shipped: List<Shipped>,
  take captures: List<Entry>,
  take refunds: List<Entry>,
  take resizes: Resizes,
) -> Order? {
  claim never panics
  claim (result is not none) == rules.are_kept(lines, methods, shipped, captures, refunds, resizes)
  claim if result is some(order) {
    (order.id, order.now, order.lines, order.methods) == (id, now, lines, methods)
      and (order.shipped, order.captures, order.refunds) == (shipped, captures, refunds)
      and order.resizes == resizes
  }

  if not audit.passes(lines, methods, shipped, captures, refunds, resizes) { return none }
  proof rules.bound_the_totals(lines, methods, shipped, captures, refunds, resizes)
  Order { id, now, lines, methods, shipped, captures, refunds, resizes }
}

pub fn Order.set_clock(edit self, now: Moment) {
  proved require now >= @now

  @now = now
}

pub fn Order.add_method(edit self, take method: Method) {
  proved require method.number == @methods.size + 1 <= max_methods

  @methods.push(method)
}

pub fn Order.add_shipment(edit self, shipment: Shipment) {
  proved require admits_shipment(self, shipment)
  claim @shipped == old @shipped + shipment.shipped
  claim @captures == old @captures + shipment.captures
  claim @shipment_count() == (old self).shipment_count() + 1
  claim sum_of(shipment.captures) <= max_total

  @shipped.extend(shipment.shipped)
  @captures.extend(shipment.captures)
  proof rules.bound_the_totals(@lines, @methods, @shipped, @captures, @refunds, @resizes)
}

pub fn Order.add_refund(edit self, entries: [Entry]) {
  proved require admits_refund(self, entries)
  claim @refunds == old @refunds + entries
  claim @refund_count() == (old self).refund_count() + 1

  @refunds.extend(entries)
  proof rules.bound_the_totals(@lines, @methods, @shipped, @captures, @refunds, @resizes)
}

pub fn Order.add_resize(edit self, resize: Resize) {
  proved require admits_resize(self, resize)
  claim identical(self, Order { ..old self, resizes: @resizes })
  claim @resizes == old @resizes + [resize]

  // The hold can pay its new amount less what it has paid, and every other method is as it was.
  claim every method in @methods {
    if method.number == resize.method {
      amount_of(@resizes, method) == resize.amount
        and spendable(self, method) == resize.amount - paid_by(@captures, method.number) >= 0
    } else {
      amount_of(@resizes, method) == amount_of(old @resizes, method)
        and spendable(self, method) == spendable(old self, method)
    }
  }

  @resizes.push(resize)
}

// ## Looking back

// A point in an order's history. That's only added to, so the length of each list is enough.
pub data Mark {
  id: Int,
  now: Moment,
  methods: Size,
  shipped: Size,
  captures: Size,
  refunds: Size,
  resizes: Size = 0,  // A mark may have been saved before holds could be resized.
}

pub Mark is Json { is_saved = true }

pub fn Order.mark(self) -> Mark {
  Mark {
    id: @id,
    now: @now,
    methods: @methods.size,
    shipped: @shipped.size,
    captures: @captures.size,
    refunds: @refunds.size,
    resizes: @resizes.size,
  }
}

// The order as it was when the mark was made. Returns none if it can't have been at that point.
pub fn Order.as_of(self, mark: Mark) -> Order? {
  claim never panics
  claim every earlier: Order {
    if grew_from(self, earlier) and earlier.mark() == mark { result == some(earlier) }
  }

  Order.restore(
    @id,
    now: mark.now,
    lines: @lines,
    methods: try @methods.slice(0, mark.methods),
    shipped: try @shipped.slice(0, mark.shipped),
    captures: try @captures.slice(0, mark.captures),
    refunds: try @refunds.slice(0, mark.refunds),
    resizes: try @resizes.slice(0, mark.resizes),
  )
}

// ## Reading an order

pub fn Order.full_price(self) -> Int { @lines.sum(line => line.unit_price * line.quantity) }

pub fn Method.has_expired(self, now: Moment) -> Bool { @expires_at is some(end) and now >= end }

pub fn Method.amount_after(self, resizes: [Resize]) -> Amount {
  claim result == amount_of(resizes, self)

  resizes.last_where(resize => resize.method == @number)?.amount else @initial_amount
}

pub fn Order.line(self, number: Int) -> read Line {
  require 1 <= number <= @lines.size

  @lines[number - 1]
}

pub fn Order.method(self, number: Int) -> read Method {
  if not (1 <= number <= @methods.size) { panic("the order has that method") }
  @methods[number - 1]
}

pub fn Order.shipment_count(self) -> Int { @shipped.last()?.shipment else 0 }

pub fn Order.shipment(self, number: Int) -> Shipment {
  Shipment {
    number,
    shipped: @shipped.filter(row => row.shipment == number),
    captures: @captures.filter(entry => entry.event == number),
  }
}

pub fn Order.refund_count(self) -> Int { @refunds.last()?.event else 0 }

// How many units each line has left to ship. A plan asks for each of its shipments, inside a
// transaction, so this makes one pass over the history, and not one for each line.
pub fn Order.open_quantities(self) -> List<Int> {
  claim result.size == @lines.size
  claim every at, line in @lines {
    result[at] == line.quantity - units_shipped(@shipped, line.number)
  }

  shipped = tally.by_key(@shipped, @lines.size + 1, row => row.line, row => row.quantity)
  @lines.map(line => line.quantity - Int(shipped[line.number]))
}

pub fn Order.open_value(self) -> Int {
  claim 0 <= result <= max_total
  claim result
    == @lines.sum(line => line.unit_price * (line.quantity - units_shipped(@shipped, line.number)))

  open = @open_quantities()
  var value = 0
  for at, line in @lines {
    invariant 0 <= value <= at * max_line_price

    value += line.unit_price * open[at]
  }

  value
}

pub fn method_total(entries: [Entry], method: Int) -> Int {
  proved require sum_of(entries) <= max_total
  claim result == paid_by(entries, method)

  var total = 0
  for at, entry in entries {
    invariant total == paid_by(entries[..at], method) <= sum_of(entries[..at])

    if entry.method == method { total += entry.amount }
  }

  total
}

pub fn line_total(entries: [Entry], line: Int) -> Int {
  proved require sum_of(entries) <= max_total
  claim never panics
  claim result == paid_for(entries, line)

  entries.sum(entry => if entry.line == line { entry.amount } else { 0 })
}

// ## Balances

// Where one method's money is, at the order's clock.
pub data Balance {
  amount: Int,  // As it was last resized.
  captured: Int,
  refunded: Int,
  available: Int,  // What a shipment could take.
  released: Int,   // What expired, or was given up by a single capture.
  lapsed: Int,     // The part of that which expired.
}

// Each method's balance. Like `open_quantities`, this doesn't make a pass for each one.
pub fn Order.balances(self) -> List<Balance> {
  claim result.size == @methods.size
  claim every at, method in @methods {
    result[at].available == spendable(self, method)
      and 0 <= result[at].available <= amount_of(@resizes, method)
  }

  size = @methods.size + 1
  captured = tally.by_key(@captures, size, entry => entry.method, entry => entry.amount)
  refunded = tally.by_key(@refunds, size, entry => entry.method, entry => entry.amount)
  @methods.map(method => {
    @balance_of(method, Int(captured[method.number]), Int(refunded[method.number]))
  })
}

fn Order.balance_of(self, method: Method, captured: Total, refunded: Total) -> Balance {
  amount = method.amount_after(@resizes)

  // A refund restores a gift card, but a hold's goes to its card.
  unspent = amount - captured + if method.kind == :gift_card { refunded } else { 0 }
  kept = if method.kind == :single_capture_hold and captured > 0 { 0 } else { unspent }
  available = if method.has_expired(@now) { 0 } else { kept }
  Balance {
    amount,
    captured,
    refunded,
    available,
    released: unspent - available,
    lapsed: kept - available,
  }
}

// What a shipment could take from all of the methods now.
pub fn Order.funds(self) -> Int {
  claim result == @methods.sum(method => spendable(self, method))
  claim 0 <= result <= max_methods * max_total

  @balances().sum(balance => balance.available)
}

pub fn Order.open_single_holds(self) -> Int {
  balances = @balances()
  @methods.count(method => {
    method.kind == :single_capture_hold and balances[method.number - 1].available > 0
  })
}

// ## Terms for claims

pub spec fn grew_from(order: Order, earlier: Order) -> Bool {
  order.id == earlier.id
    and order.now >= earlier.now
    and order.lines == earlier.lines
    and earlier.methods.is_prefix_of(order.methods)
    and earlier.shipped.is_prefix_of(order.shipped)
    and earlier.captures.is_prefix_of(order.captures)
    and earlier.refunds.is_prefix_of(order.refunds)
    and earlier.resizes.is_prefix_of(order.resizes)
}

// The shipment has the next number and the order's time, and the rules hold once it's added.
pub spec fn admits_shipment(order: Order, shipment: Shipment) -> Bool {
  shipment.number == order.shipment_count() + 1
    and shipment.shipped.size > 0
    and (every row in shipment.shipped { row.shipment == shipment.number and row.at == order.now })
    and (every entry in shipment.captures {
      entry.event == shipment.number and entry.at == order.now
    })
    and rules.are_kept(
      order.lines,
      order.methods,
      order.shipped + shipment.shipped,
      order.captures + shipment.captures,
      order.refunds,
      order.resizes,
    )
}

// The same, of a refund.
pub spec fn admits_refund(order: Order, entries: [Entry]) -> Bool {
  entries.size > 0
    and (every entry in entries {
      entry.event == order.refund_count() + 1 and entry.at == order.now
    })
    and rules.are_kept(
      order.lines,
      order.methods,
      order.shipped,
      order.captures,
      order.refunds + entries,
      order.resizes,
    )
}

// And of a resize. What a single capture has released stays released.
pub spec fn admits_resize(order: Order, resize: Resize) -> Bool {
  resize.number == order.resizes.size + 1 <= max_resizes
    and resize.at == order.now
    and order.methods.get(resize.method - 1) is some(hold)
    and not is_closed(order, hold)
    and rules.are_kept(
      order.lines,
      order.methods,
      order.shipped,
      order.captures,
      order.refunds,
      order.resizes + [resize],
    )
}

pub spec fn sum_of(entries: [Entry]) -> Int { entries.sum(entry => entry.amount) }

pub spec fn paid_by(entries: [Entry], method: Int) -> Int {
  claim 0 <= result <= sum_of(entries)
  claim every entry in entries {
    if entry.method == method { result > 0 }
  }

  entries.sum(entry => if entry.method == method { entry.amount } else { 0 })
}

pub spec fn paid_for(entries: [Entry], line: Int) -> Int {
  claim 0 <= result <= sum_of(entries)

  entries.sum(entry => if entry.line == line { entry.amount } else { 0 })
}

// How much has moved between this line and this method.
pub spec fn moved(entries: [Entry], line: Int, method: Int) -> Int {
  claim 0 <= result <= sum_of(entries)

  entries.sum(entry => if entry.line == line and entry.method == method { entry.amount } else { 0 })
}

pub spec fn units_shipped(shipped: [Shipped], line: Int) -> Int {
  claim result >= 0

  shipped.sum(row => if row.line == line { row.quantity } else { 0 })
}

// A method's amount is that of its last resize, if it has had one.
pub spec fn amount_of(resizes: [Resize], method: Method) -> Int {
  claim 1 <= result <= max_total

  last = resizes.find_last_where(resize => resize.method == method.number)
  if last is some(at) { resizes[at].amount } else { method.initial_amount }
}

// It has had its single capture.
pub spec fn is_closed(order: Order, method: Method) -> Bool {
  method.kind == :single_capture_hold and paid_by(order.captures, method.number) > 0
}

pub spec fn spendable(order: Order, method: Method) -> Int {
  is_in_date = method.expires_at is none or (method.expires_at is some(end) and order.now < end)
  restored = if method.kind == :gift_card { paid_by(order.refunds, method.number) } else { 0 }
  if is_in_date and not is_closed(order, method) {
    amount_of(order.resizes, method) + restored - paid_by(order.captures, method.number)
  } else {
    0
  }
}

pub spec fn usable(order: Order) -> Int { order.methods.sum(method => spendable(order, method)) }
