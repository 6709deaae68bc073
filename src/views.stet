// What the API shows of an order.
import format { Flat }
import json { Json }
import server/row_ids { Id }
import ./access { Orders }
import ./coverage { Gap }
import ./order {
  Balance, Entry, Kind, Line, Method, Order, Shipment, line_total, max_total, method_total, sum_of,
}
import ./planning { Placed, Span }

// ## Orders

pub data OrderView {
  id: Id<Orders>,
  now: Moment,
  total: Int,
  captured: Int,
  refunded: Int,
  lines: List<LineView>,
  methods: List<MethodView>,
  needs_hold: Shortfall,
}

pub OrderView is Json

// These are part of the order, so its id covers their text.
pub OrderView is row_ids.Searchable {
  skip lines
  skip methods
}

pub fn of_order(order: Order) -> OrderView {
  claim never panics
  claim shows(result.needs_hold, order, coverage.needs_hold(order))

  open = order.open_quantities()
  balances = order.balances()
  var lines = List<LineView>(), methods = List<MethodView>()
  for at, line in order.lines { lines.push(of_line(order, line, open[at])) }
  for at, method in order.methods { methods.push(of_balance(method, balances[at])) }

  OrderView {
    id: Id<Orders>(order.id),
    now: order.now,
    total: order.full_price(),
    captured: total_moved(order.captures),
    refunded: total_moved(order.refunds),
    lines,
    methods,
    needs_hold: of_gaps(order, coverage.needs_hold(order)),
  }
}

fn total_moved(entries: [Entry]) -> Int {
  proved require sum_of(entries) <= max_total

  entries.sum(entry => entry.amount)
}

pub data LineView {
  line: Int,
  sku: Text,
  unit_price: Int,
  quantity: Int,
  open_quantity: Int,
  captured: Int,
  refunded: Int,
  funding: List<Funding>,
  refunds: List<Repayment>,
}

pub data Funding { shipment: Int, method: Int, amount: Int, at: Moment }
pub data Repayment { refund: Int, method: Int, amount: Int, at: Moment }

fn of_line(order: Order, line: Line, open_quantity: Int) -> LineView {
  LineView {
    line: line.number,
    sku: line.sku,
    unit_price: line.unit_price,
    quantity: line.quantity,
    open_quantity,
    captured: line_total(order.captures, line.number),
    refunded: line_total(order.refunds, line.number),
    funding: order.captures.filter(entry => entry.line == line.number).map(entry => {
      Funding { shipment: entry.event, method: entry.method, amount: entry.amount, at: entry.at }
    }),
    refunds: order.refunds.filter(entry => entry.line == line.number).map(entry => {
      Repayment { refund: entry.event, method: entry.method, amount: entry.amount, at: entry.at }
    }),
  }
}

// ## Unfunded goods

pub data Shortfall is Json { amount: Int, lines: List<UnfundedLine> }
pub data UnfundedLine is Json { line: Int, sku: Text, quantity: Int, amount: Int }
pub UnfundedLine is row_ids.Searchable { skip sku }  // A line is never deleted.

// The reply has just these gaps, each with its own line's SKU.
spec fn shows(shortfall: Shortfall, order: Order, gaps: [Gap]) -> Bool {
  shortfall.amount == gaps.sum(gap => gap.amount)
    and shortfall.lines.size == gaps.size
    and every at, shown in shortfall.lines {
      Gap { line: shown.line, quantity: shown.quantity, amount: shown.amount } == gaps[at]
        and order.lines.get(shown.line - 1) is some(line)
        and shown.sku == line.sku
    }
}

pub spec fn can_show(order: Order, gaps: [Gap]) -> Bool {
  (every gap in gaps { 1 <= gap.line <= order.lines.size and gap.amount > 0 })
    and gaps.sum(gap => gap.amount) <= max_total
}

pub fn of_gaps(order: Order, gaps: [Gap]) -> Shortfall {
  proved require can_show(order, gaps)
  claim never panics
  claim shows(result, order, gaps)

  Shortfall {
    amount: gaps.sum(gap => gap.amount),
    lines: gaps.map(gap => {
      UnfundedLine {
        line: gap.line,
        sku: order.line(gap.line).sku,
        quantity: gap.quantity,
        amount: gap.amount,
      }
    }),
  }
}

// ## Holds and gift cards

pub type Status = open | spent | expired

pub data MethodView {
  method: Int,
  kind: Kind,
  label: Text,
  amount: Int,
  expires_at: Moment?,
  status: Status,
  available: Int,
  captured: Int,
  refunded: Int,
  released: Int,
}

pub MethodView is Json { writes_null = true }
pub MethodView is row_ids.Searchable { skip label }  // A method is never deleted.

pub fn of_method(order: Order, number: Int) -> MethodView {
  proved require 1 <= number <= order.methods.size
  claim never panics

  of_balance(order.method(number), order.balances()[number - 1])
}

fn of_balance(method: Method, balance: Balance) -> MethodView {
  MethodView {
    method: method.number,
    kind: method.kind,
    label: method.label,
    amount: balance.amount,
    expires_at: method.expires_at,
    status: if balance.available > 0 {
      :open
    } else if balance.lapsed > 0 {
      :expired
    } else {
      :spent
    },
    available: balance.available,
    captured: balance.captured,
    refunded: balance.refunded,
    released: balance.released,
  }
}

// ## Shipments

pub data ShipmentView is Json { trail: Flat<Trail>, needs_hold: Shortfall }

pub data Trail is Json {
  shipment: Int,
  at: Moment,
  amount: Int,
  captures: List<Capture>,
  lines: List<ShippedLine>,
}

// What one method was charged for the whole shipment.
pub data Capture { method: Int, amount: Int, released: Int }
pub data ShippedLine { line: Int, quantity: Int, amount: Int, funding: List<Share> }
pub data Share { method: Int, amount: Int }

// `order` is as it is after the shipment.
pub fn of_shipment(order: Order, shipment: Shipment) -> ShipmentView {
  proved require sum_of(shipment.captures) <= max_total
  claim never panics
  claim shows(result.needs_hold, order, coverage.needs_hold(order))

  ShipmentView {
    trail: Flat(trail_of(order, shipment, order.now)),
    needs_hold: of_gaps(order, coverage.needs_hold(order)),
  }
}

fn trail_of(order: Order, shipment: Shipment, at: Moment) -> Trail {
  proved require sum_of(shipment.captures) <= max_total

  var captures = List<Capture>()
  for method in order.methods {
    if of_capture(order, method, shipment) is some(capture) { captures.push(capture) }
  }

  Trail {
    shipment: shipment.number,
    at,
    amount: total_moved(shipment.captures),
    captures,
    lines: shipment.shipped.map(row => {
      ShippedLine {
        line: row.line,
        quantity: row.quantity,
        amount: line_total(shipment.captures, row.line),
        funding: shares(shipment.captures.filter(entry => entry.line == row.line)),
      }
    }),
  }
}

// A single-capture hold isn't resized after its capture, so its amount is as it was then.
fn of_capture(order: Order, method: Method, shipment: Shipment) -> Capture? {
  proved require sum_of(shipment.captures) <= max_total

  amount = method_total(shipment.captures, method.number)
  if amount == 0 { return none }
  released = if method.kind == :single_capture_hold {
    method.amount_after(order.resizes) - amount
  } else {
    0
  }

  Capture { method: method.number, amount, released }
}

fn shares(entries: [Entry]) -> List<Share> {
  entries.map(entry => Share { method: entry.method, amount: entry.amount })
}

// ## Plans

pub data PlanView is Json {
  shipments: List<Trail>,
  fresh_holds: List<FreshHold>,
  lapses: List<Lapse>,
  needs_hold: Shortfall,
}

pub data FreshHold {
  method: Int,
  at: Moment,
  amount: Int,
  expires_at: Moment?,
  shipment: Int,
  unfunded: Shortfall,
}

pub data Lapse { method: Int, at: Moment, amount: Int }

// `order` is as it is after the plan.
pub fn of_plan(order: Order, span: Span) -> PlanView {
  claim shows(result.needs_hold, order, coverage.needs_hold(order))

  var shipments = List<Trail>()
  for number in span.first_shipment..=order.shipment_count() {
    shipment = order.shipment(number)
    shipments.push(trail_of(order, shipment, time_of(shipment)))
  }

  PlanView {
    shipments,
    fresh_holds: span.fresh_holds.map(placed => of_fresh_hold(order, placed)),
    lapses: lapses_since(order, span.began),
    needs_hold: of_gaps(order, coverage.needs_hold(order)),
  }
}

fn time_of(shipment: Shipment) -> Moment {
  shipment.shipped.first()?.at else panic("a shipment has at least one line")
}

fn of_fresh_hold(order: Order, placed: Placed) -> FreshHold {
  hold = order.method(placed.method)
  shipment = order.shipment(placed.shipment)
  goods = coverage.goods_of(order, line => {
    shipment.shipped.first_where(row => row.line == line.number)?.quantity else 0
  })

  FreshHold {
    method: hold.number,
    at: time_of(shipment),
    amount: hold.initial_amount,
    expires_at: hold.expires_at,
    shipment: shipment.number,
    unfunded: of_gaps(order, coverage.gaps(goods, placed.funds)),
  }
}

// A plan has no refunds, so what's in an expired method is what it had when it expired.
fn lapses_since(order: Order, began: Moment) -> List<Lapse> {
  balances = order.balances()
  lapses = order.methods.filter_map(method => {
    at = try method.expires_at
    amount = balances[method.number - 1].lapsed
    if began < at and amount > 0 { Lapse { method: method.number, at, amount } } else { none }
  })

  lapses.sorted_by(lapse => (lapse.at, lapse.method))
}

// ## Refunds

pub data RefundView is Json {
  refund: Int,
  at: Moment,
  line: Int,
  amount: Int,
  returned: List<Share>,
}

pub fn of_refund(entries: [Entry]) -> RefundView {
  proved require entries.size > 0 and sum_of(entries) <= max_total
  claim never panics

  first = entries.first() else panic("a refund is for at least a cent")
  RefundView {
    refund: first.event,
    at: first.at,
    line: first.line,
    amount: total_moved(entries),
    returned: shares(entries),
  }
}
