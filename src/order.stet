// An order and all that has happened to it, as a plain value. Money is in cents.
import json { Json }
import sql { Row }

pub const max_lines = 100
pub const max_methods = 100
pub const max_shipments = 200
pub const max_refunds = 500

// With these limits an order's total is under 2^53, so any client's JSON reader keeps it exact.
pub type Price = Int where 0 <= it <= 100_000_000
pub type Quantity = Int where 1 <= it <= 10_000
pub type Amount = Int where 1 <= it <= 100_000_000_000_000

pub data Line { number: Int, sku: Text, unit_price: Price, quantity: Quantity }
pub Line is Row

// Capturing any of a `single_capture_hold` releases the rest of it.
pub type Kind = hold | single_capture_hold | gift_card
pub Kind is Json
pub Kind is Row

// A way to pay. The label is the pretend card's name, or the gift card's code.
pub data Method { number: Int, kind: Kind, label: Text, amount: Amount, expires_at: Moment? }
pub Method is Row

// How many of one line's units left in one shipment.
pub data Shipped { shipment: Int, line: Int, quantity: Quantity, at: Moment }
pub Shipped is Row

// One step of the funding trail: money that moved between a method and a line, in the shipment or
// refund whose number is `event`.
pub data Entry { event: Int, line: Int, method: Int, amount: Amount, at: Moment }
pub Entry is Row

pub type Lines = List<Line>
  where it.size <= max_lines and every at, line in it { line.number == at + 1 }

pub type Methods = List<Method>
  where it.size <= max_methods and every at, method in it { method.number == at + 1 }

// `now` is the order's own clock. Lines, methods, shipments and refunds are each numbered from 1.
// No balance is kept: each is worked out from the history, which is oldest first.
pub data Order {
  id: Int,
  now: Moment,
  lines: Lines,
  methods: Methods = [],
  shipped: List<Shipped> = [],
  captures: List<Entry> = [],
  refunds: List<Entry> = [],
}

pub fn Order.total(self) -> Int { @lines.sum(line => line.unit_price * line.quantity) }

pub fn Method.has_expired(self, now: Moment) -> Bool { @expires_at is some(end) and now >= end }

pub fn Order.line(self, number: Int) -> read Line { @lines[number - 1] }

pub fn Order.method(self, number: Int) -> read Method { @methods[number - 1] }

pub fn Order.shipment_count(self) -> Int { @shipped.last()?.shipment else 0 }

pub fn Order.refund_count(self) -> Int { @refunds.last()?.event else 0 }

pub fn Order.open_quantity(self, line: Line) -> Int {
  claim result == line.quantity - units_shipped(@shipped, line.number)

  line.quantity - @shipped.sum(row => if row.line == line.number { row.quantity } else { 0 })
}

pub fn Order.open_value(self) -> Int { @lines.sum(line => line.unit_price * @open_quantity(line)) }

pub fn method_total(entries: [Entry], method: Int) -> Int {
  claim result == paid_by(entries, method)

  entries.sum(entry => if entry.method == method { entry.amount } else { 0 })
}

pub fn line_total(entries: [Entry], line: Int) -> Int {
  claim result == paid_for(entries, line)

  entries.sum(entry => if entry.line == line { entry.amount } else { 0 })
}

// What a shipment could take from all of the methods now.
pub fn Order.funds(self) -> Int {
  claim result == @methods.sum(method => spendable(self, method))

  var funds = 0
  for method in @methods { funds += @available(method) }

  funds
}

// What a shipment could take from this one.
pub fn Order.available(self, method: Method) -> Int {
  claim result == spendable(self, method)

  if method.has_expired(@now) { 0 } else { @balance(method) }
}

// The same, if it hadn't expired. A refund restores a gift card, but a hold's goes to its card.
pub fn Order.balance(self, method: Method) -> Int {
  captured = method_total(@captures, method.number)
  match method.kind {
    :hold => method.amount - captured
    :single_capture_hold => if captured == 0 { method.amount } else { 0 }
    :gift_card => method.amount - captured + method_total(@refunds, method.number)
  }
}

pub fn Order.open_single_holds(self) -> Int {
  @methods.count(method => method.kind == :single_capture_hold and @available(method) > 0)
}

// ## Terms for claims

pub spec fn paid_by(entries: [Entry], method: Int) -> Int {
  claim result >= 0
  claim every entry in entries {
    if entry.method == method { result > 0 }
  }

  entries.sum(entry => if entry.method == method { entry.amount } else { 0 })
}

pub spec fn paid_for(entries: [Entry], line: Int) -> Int {
  entries.sum(entry => if entry.line == line { entry.amount } else { 0 })
}

// How much has moved between this line and this method.
pub spec fn moved(entries: [Entry], line: Int, method: Int) -> Int {
  entries.sum(entry => if entry.line == line and entry.method == method { entry.amount } else { 0 })
}

pub spec fn units_shipped(shipped: [Shipped], line: Int) -> Int {
  shipped.sum(row => if row.line == line { row.quantity } else { 0 })
}

pub spec fn spendable(order: Order, method: Method) -> Int {
  is_in_date = method.expires_at is none or (method.expires_at is some(end) and order.now < end)
  is_closed = method.kind == :single_capture_hold and paid_by(order.captures, method.number) > 0
  restored = if method.kind == :gift_card { paid_by(order.refunds, method.number) } else { 0 }
  if is_in_date and not is_closed {
    method.amount + restored - paid_by(order.captures, method.number)
  } else {
    0
  }
}
