// Playing a plan of shipments on a copy of an order, and placing the fresh holds that it needs.
import error
import json { Json }
import ./order { Amount, Mark, Method, Order, max_shipments }
import ./purse { Cents }
import ./shipping
import ./steps { Items, Label, Seconds }

// ## What's asked

// It's counted from the order's clock.
pub type Delay = Int where it >= 0

pub data Planned { after_seconds: Delay, items: Items }
pub type Schedule = List<Planned> where 1 <= it.size <= max_shipments

// The database would refuse a NUL, and a forecast doesn't ask it.
pub type Card = Label where not it.contains("\0"), "can't have a NUL"

pub data HoldTerms {
  card: Card,
  expires_in_seconds: Seconds = steps.usual_hold_seconds,
  single_capture: Bool = false,
}

pub data Plan { shipments: Schedule, fresh_hold: HoldTerms? = none }
pub Plan is Json

// ## What comes of it

// A fresh hold, the shipment that it was placed for, and the money that was usable without it.
pub data Placed { method: Int, shipment: Int, funds: Cents }

// Where a plan lies in its order's history. With the order, that's enough to show all of it.
pub data Span { began: Moment, first_shipment: Int, end: Mark, fresh_holds: List<Placed> }
pub Span is Json { is_saved = true }

pub data Outcome { order: Order, span: Span }

// `position` is the shipment's place in the plan, from 1.
pub data Refusal { position: Int, cause: Cause }
pub type Cause = shipment(shipping.Refusal) | other(error.Error)

// ## Playing it

pub fn play(start: Order, plan: Plan) -> Outcome {
  stops = check_times_and_goods(start, plan.shipments)
  var order = copy start, fresh_holds = List<Placed>()
  for at, stop in stops {
    placed = ship_at(edit order, stop, stops[at + 1..], plan.fresh_hold) catch failure {
      fail Refusal {
        position: at + 1,
        cause: match failure {
          shipping.Refusal(refusal) => :shipment(refusal)
          error.Error(other) => :other(other)
        },
      }
    }

    if placed is some(hold) { fresh_holds.push(hold) }
  }

  first_shipment = start.shipment_count() + 1
  span = Span { began: start.now, first_shipment, end: order.mark(), fresh_holds }
  Outcome { order, span }
}

// A planned shipment whose time and goods have been checked.
data Stop { at: Moment, items: Items, price: Int }

fn check_times_and_goods(order: Order, schedule: Schedule) -> List<Stop> {
  var stops = List<Stop>(), open = order.lines.map(line => order.open_quantity(line))
  for at, planned in schedule {
    position = at + 1
    time = time_of(order.now, schedule, at) catch other {
      fail Refusal { position, cause: :other(other) }
    }

    set_aside(edit open, order, planned.items) catch refusal {
      fail Refusal { position, cause: :shipment(refusal) }
    }

    price = shipping.price_of(order, planned.items)
    stops.push(Stop { at: time, items: planned.items, price })
  }

  stops
}

fn time_of(now: Moment, schedule: Schedule, at: Int) -> Moment {
  seconds = schedule[at].after_seconds
  if at > 0 and seconds < schedule[at - 1].after_seconds {
    fail error.bad_request("That's earlier than the shipment before it.", code: "out_of_order")
  }

  if seconds == 0 { now } else { steps.later(now, seconds) }
}

// Takes the items out of `open`, which has the units of each line that no earlier shipment takes.
fn set_aside(edit open: List<Int>, order: Order, items: Items) {
  shipping.check_lines(order, items)
  for at, line in order.lines {
    quantity = shipping.quantity_of(items, line)
    if quantity > open[at] { fail shipping.Refusal.not_open(line.number) }
    open[at] -= quantity
  }
}

// Takes the steps that a developer would by hand, and returns the fresh hold if one was needed.
fn ship_at(edit order: Order, stop: Stop, later: [Stop], terms: HoldTerms?) -> Placed? {
  order.set_clock(stop.at)
  steps.check_room_for_shipment(order)

  var placed: Placed? = none
  funds = order.funds()
  if stop.price > funds and terms is some(given) {
    hold = fresh_hold(order, given, stop.price - funds, later)
    placed = Placed { method: hold.number, shipment: order.shipment_count() + 1, funds }
    order.add_method(hold)
  }

  order.add_shipment(shipping.ship(order, stop.items))
  placed
}

// Authorizations cost fees, so a hold also covers the later shipments that it lasts for.
fn fresh_hold(order: Order, terms: HoldTerms, lacking: Amount, later: [Stop]) -> Method {
  kind = steps.hold_kind(terms.single_capture)
  var hold = steps.next_method(order, kind, terms.card, lacking, terms.expires_in_seconds)
  if not terms.single_capture {
    hold.amount += later.sum(stop => if hold.has_expired(stop.at) { 0 } else { stop.price })
  }

  hold
}
