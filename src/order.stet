// An order and all that has happened to it, as a plain value. Money is in cents.
import json { Json }
import sql { Row }

pub const max_lines = 100
pub const max_methods = 100

// With these limits an order's total is under 2^53, so any client's JSON reader keeps it exact.
pub type Price = Int where 0 <= it <= 100_000_000
pub type Quantity = Int where 1 <= it <= 10_000
pub type Amount = Int where 1 <= it <= 100_000_000_000_000

pub data Line { number: Int, sku: Text, unit_price: Price, quantity: Quantity }
pub Line is Row

// Capturing any of a `single_capture_hold` releases the rest of it.
pub type Kind = hold | single_capture_hold | gift_card
pub Kind is Json
pub Kind is Row

// A way to pay. The label is the pretend card's name, or the gift card's code.
pub data Method { number: Int, kind: Kind, label: Text, amount: Amount, expires_at: Moment? }
pub Method is Row

// `now` is the order's own clock. Lines and methods are each numbered from 1.
pub data Order { id: Int, now: Moment, lines: List<Line>, methods: List<Method> = [] }
  where (every at, line in lines { line.number == at + 1 })
    and (every at, method in methods { method.number == at + 1 })

pub fn Order.total(self) -> Int { @lines.sum(line => line.unit_price * line.quantity) }

pub fn Method.has_expired(self, now: Moment) -> Bool { @expires_at is some(end) and now >= end }
