// An order and all that has happened to it, as a plain value. Money is in cents.
import sql { Row }

pub const max_lines = 100

// With these limits an order's total is under 2^53, so any client's JSON reader keeps it exact.
pub type Price = Int where 0 <= it <= 100_000_000
pub type Quantity = Int where 1 <= it <= 10_000

pub data Line { number: Int, sku: Text, unit_price: Price, quantity: Quantity }
pub Line is Row

// `now` is the order's own clock. Lines are numbered from 1.
pub data Order { id: Int, now: Moment, lines: List<Line> }
  where every at, line in lines { line.number == at + 1 }

pub fn Order.total(self) -> Int { @lines.sum(line => line.unit_price * line.quantity) }
