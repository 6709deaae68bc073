// Playing a plan of shipments on a copy of an order, and placing the fresh holds that it needs.
import error
import json { Json }
import ./order { Amount, Mark, Method, Order, grew_from, max_shipments, max_total, units_shipped }
import ./purse { Cents }
import ./shipping { Item, are_open, cost_of, units_asked }
import ./views
import ./steps { Items, Label, Seconds }

// ## What's asked

// It's counted from the order's clock.
pub type Delay = Int where it >= 0

pub data Planned { after_seconds: Delay, items: Items }
pub type Schedule = List<Planned> where 1 <= it.size <= max_shipments

// The database would refuse a NUL, and a forecast doesn't ask it.
pub type Card = Label where not it.contains("\0"), "can't have a NUL"

pub data HoldTerms {
  card: Card,
  expires_in_seconds: Seconds = steps.usual_hold_seconds,
  single_capture: Bool = false,
}

pub data Plan { shipments: Schedule, fresh_hold: HoldTerms? = none }
pub Plan is Json

// ## What comes of it

// A fresh hold, the shipment that it was placed for, and the money that was usable without it.
pub data Placed { method: Int, shipment: Int, funds: Cents }

// Where a plan lies in its order's history. With the order, that's enough to show all of it.
pub data Span { began: Moment, first_shipment: Int, end: Mark, fresh_holds: List<Placed> }
pub Span is Json { is_saved = true }

pub data Outcome { order: Order, span: Span }

// `position` is the shipment's place in the plan, from 1.
pub data Refusal { position: Int, cause: Cause }
pub type Cause = shipment(shipping.Refusal) | other(error.Error)

// ## Playing it

pub fn play(start: Order, plan: Plan) -> Outcome {
  claim if succeeds {
    grew_from(result.order, start) and result.order.refunds == start.refunds
  }

  claim if fails Refusal { cause: :shipment(:short(gaps)), .. } { views.can_show(start, gaps) }

  stops = check_times_and_goods(start, plan.shipments)
  var order = copy start, fresh_holds = List<Placed>()
  for at, stop in stops {
    invariant grew_from(order, start) and order.refunds == start.refunds
    invariant order.now == if at == 0 { start.now } else { stops[at - 1].at }

    placed = ship_at(edit order, stop, stops[at + 1..], plan.fresh_hold) catch failure {
      fail Refusal {
        position: at + 1,
        cause: match failure {
          shipping.Refusal(refusal) => :shipment(refusal)
          error.Error(other) => :other(other)
        },
      }
    }

    if placed is some(hold) { fresh_holds.push(hold) }
  }

  first_shipment = start.shipment_count() + 1
  span = Span { began: start.now, first_shipment, end: order.mark(), fresh_holds }
  Outcome { order, span }
}

// A planned shipment whose time and goods have been checked.
data Stop { at: Moment, items: Items, price: Cents }

fn check_times_and_goods(order: Order, schedule: Schedule) -> List<Stop> {
  claim if succeeds { result.size == schedule.size and total(result) <= max_total }
  claim if succeeds {
    every at, stop in result { is_stop_for(stop, schedule[at], order) }
  }

  claim if succeeds { are_in_order(result) }
  claim never fails Refusal { cause: :shipment(:short(_)), .. }

  var stops = List<Stop>(), open = order.lines.map(line => order.open_quantity(line))
  for at, planned in schedule {
    invariant stops.size == at and are_in_order(stops)
    invariant every done, stop in stops { is_stop_for(stop, schedule[done], order) }
    invariant open.size == order.lines.size
    invariant every line in order.lines {
      0 <= open[line.number - 1] <= line.quantity - units_shipped(order.shipped, line.number)
    }

    invariant total(stops) + value_of(open, order) <= max_total

    position = at + 1
    time = time_of(order.now, schedule, at) catch other {
      fail Refusal { position, cause: :other(other) }
    }

    set_aside(edit open, order, planned.items) catch refusal {
      fail Refusal { position, cause: :shipment(refusal) }
    }

    price = shipping.price_of(order, planned.items)
    stops.push(Stop { at: time, items: planned.items, price })
  }

  stops
}

fn time_of(now: Moment, schedule: Schedule, at: Int) -> Moment {
  require 0 <= at < schedule.size

  seconds = schedule[at].after_seconds
  if at > 0 and seconds < schedule[at - 1].after_seconds {
    fail error.bad_request("That's earlier than the shipment before it.", code: "out_of_order")
  }

  if seconds == 0 { now } else { steps.later(now, seconds) }
}

// Takes the items out of `open`, which has the units of each line that no earlier shipment takes.
fn set_aside(edit open: List<Int>, order: Order, items: Items) {
  require open.size == order.lines.size
  claim open.size == order.lines.size
  claim if succeeds {
    every line in order.lines {
      0 <= open[line.number - 1] == (old open)[line.number - 1] - units_asked(items, line.number)
    }
  }

  claim if succeeds {
    value_of(open, order) == value_of(old open, order) - cost_of(order, items)
  }

  shipping.check_lines(order, items)
  for at, line in order.lines {
    invariant open.size == order.lines.size and open[at..] == (old open)[at..]
    invariant every done in order.lines[..at] {
      0 <= open[done.number - 1] == (old open)[done.number - 1] - units_asked(items, done.number)
    }

    quantity = shipping.quantity_of(items, line)
    if quantity > open[at] { fail shipping.Refusal.not_open(line.number) }
    open[at] -= quantity
  }
}

// Takes the steps that a developer would by hand, and returns the fresh hold if one was needed.
fn ship_at(edit order: Order, stop: Stop, later: [Stop], terms: HoldTerms?) -> Placed? {
  proved require stop.at >= order.now and stop.price + total(later) <= max_total
  claim grew_from(order, old order) and order.refunds == (old order).refunds
  claim order.now == stop.at
  claim if fails shipping.Refusal(:short(gaps)) { views.can_show(old order, gaps) }

  order.set_clock(stop.at)
  steps.check_room_for_shipment(order)

  var placed: Placed? = none
  funds = order.funds()
  if stop.price > funds and terms is some(given) {
    hold = fresh_hold(order, given, stop.price - funds, later)
    placed = Placed { method: hold.number, shipment: order.shipment_count() + 1, funds }
    order.add_method(hold)
  }

  order.add_shipment(shipping.ship(order, stop.items))
  placed
}

// Authorizations cost fees, so a hold also covers the later shipments that it lasts for.
fn fresh_hold(order: Order, terms: HoldTerms, lacking: Amount, later: [Stop]) -> Method {
  proved require lacking + total(later) <= max_total
  claim never panics

  kind = steps.hold_kind(terms.single_capture)
  var hold = steps.next_method(order, kind, terms.card, lacking, terms.expires_in_seconds)
  if not terms.single_capture {
    hold.amount += later.sum(stop => if hold.has_expired(stop.at) { 0 } else { stop.price })
  }

  hold
}

// ## Terms for claims

spec fn total(stops: [Stop]) -> Int {
  claim result >= 0

  stops.sum(stop => stop.price)
}

spec fn value_of(open: [Int], order: Order) -> Int {
  order.lines.sum(line => line.unit_price * (open.get(line.number - 1) else 0))
}

spec fn is_stop_for(stop: Stop, planned: Planned, order: Order) -> Bool {
  (stop.at - order.now).micros() == planned.after_seconds * 1_000_000
    and stop.items == planned.items
    and stop.price == cost_of(order, stop.items)
}

spec fn are_in_order(stops: [Stop]) -> Bool {
  every later in 0..stops.size {
    every at in 0..later { stops[at].at <= stops[later].at }
  }
}
