// Playing a plan of shipments on a copy of an order, and placing the fresh holds that it needs.
import error
import json { Json }
import ./choice
import ./limits { Label, Seconds, max_methods, max_shipments, usual_hold_seconds }
import ./order {
  Amount, Mark, Method, Order, Shipment, amount_of, grew_from, hold_kind, max_total, paid_by,
  paid_for, spendable, sum_of, units_shipped, usable,
}
import ./purse { Cents }
import ./refusals
import ./rules
import ./shipping { Item, Items, cost_of, units_asked, value_of }
import ./views

// ## What's asked

// It's counted from the order's clock.
pub type Delay = Int where it >= 0

pub data Planned { after_seconds: Delay, items: Items }
pub type Schedule = List<Planned> where 1 <= it.size <= max_shipments

pub data HoldTerms {
  card: Label,
  expires_in_seconds: Seconds = usual_hold_seconds,
  single_capture: Bool = false,
}

pub data Plan { shipments: Schedule, fresh_hold: HoldTerms? = none }
pub Plan is Json

// ## What comes of it

// A fresh hold, the shipment that it was placed for, and the money that was usable without it.
pub data Placed { method: Int, shipment: Int, funds: Cents }

// Where a plan lies in its order's history. With the order, that's enough to show all of it.
pub data Span { began: Moment, first_shipment: Int, end: Mark, fresh_holds: List<Placed> }
pub Span is Json { is_saved = true }

pub data Outcome { order: Order, span: Span }

// `position` is the shipment's place in the plan, from 1.
pub data Refusal { position: Int, cause: Cause }
pub type Cause = shipment(shipping.Refusal) | other(error.Error)

// ## Playing it

pub fn play(start: Order, plan: Plan) -> Outcome {
  claim if succeeds {
    grew_from(result.order, start)
      and result.order.refunds == start.refunds
      and result.order.resizes == start.resizes
  }

  claim if fails Refusal { cause: :shipment(:short(gaps)), .. } { views.can_show(start, gaps) }

  // Every fresh hold is captured in full, and there are none unless the plan allows them.
  claim if succeeds {
    every hold in result.order.methods[start.methods.size..] {
      paid_by(result.order.captures, hold.number) == hold.initial_amount
    }
  }

  claim if succeeds and plan.fresh_hold is none { result.order.methods == start.methods }
  claim if fails Refusal { cause: :shipment(:short(_)), .. } { plan.fresh_hold is none }

  // All of it happens: each shipment, just its goods, and the clock's move to the last one's time.
  claim if succeeds {
    result.order.shipment_count() == start.shipment_count() + plan.shipments.size <= max_shipments
  }

  claim if succeeds {
    every line in start.lines {
      units_shipped(result.order.shipped, line.number)
        == units_shipped(start.shipped, line.number) + units_planned(plan.shipments, line.number)
    }
  }

  claim if succeeds {
    is_after(result.order.now, start.now, plan.shipments[plan.shipments.size - 1].after_seconds)
  }

  stops = check_times_and_goods(start, plan.shipments)
  var order = copy start, fresh_holds = List<Placed>()
  for at, stop in stops {
    invariant grew_from(order, start)
      and order.refunds == start.refunds
      and order.resizes == start.resizes
    invariant order.now == if at == 0 { start.now } else { stops[at - 1].at }
    invariant order.shipment_count() == start.shipment_count() + at
    invariant at == 0 or order.shipment_count() <= max_shipments
    invariant if plan.fresh_hold is none { order.methods == start.methods }
    invariant every line in start.lines {
      units_shipped(order.shipped, line.number)
        == units_shipped(start.shipped, line.number)
          + units_planned(plan.shipments[..at], line.number)
    }

    invariant every hold in order.methods[start.methods.size..] {
      will_be_emptied(hold, order, stops[at..], plan.fresh_hold)
    }

    placed = ship_at(edit order, stop, stops[at + 1..], plan.fresh_hold) catch failure {
      fail Refusal {
        position: at + 1,
        cause: match failure {
          shipping.Refusal(refusal) => :shipment(refusal)
          error.Error(other) => :other(other)
        },
      }
    }

    if placed is some(hold) { fresh_holds.push(hold) }
  }

  first_shipment = start.shipment_count() + 1
  span = Span { began: start.now, first_shipment, end: order.mark(), fresh_holds }
  Outcome { order, span }
}

// A planned shipment whose time and goods have been checked.
data Stop { at: Moment, items: Items, price: Cents }

fn check_times_and_goods(order: Order, schedule: Schedule) -> List<Stop> {
  claim if succeeds {
    result.size == schedule.size and price_of_stops(result) <= max_total
  }

  claim if succeeds {
    every at, stop in result { is_stop_for(stop, schedule[at], order) }
  }

  claim if succeeds { are_in_order(result) }
  claim never fails Refusal { cause: :shipment(:short(_)), .. }

  var stops = List<Stop>(), open = order.open_quantities()
  for at, planned in schedule {
    invariant stops.size == at and are_in_order(stops)
    invariant every done, stop in stops { is_stop_for(stop, schedule[done], order) }
    invariant open.size == order.lines.size
    invariant every line in order.lines {
      0 <= open[line.number - 1] <= line.quantity - units_shipped(order.shipped, line.number)
    }

    invariant price_of_stops(stops) + value_of(open, order) <= max_total

    position = at + 1
    time = time_of(order.now, schedule, at) catch other {
      fail Refusal { position, cause: :other(other) }
    }

    shipping.set_aside(edit open, order, planned.items) catch refusal {
      fail Refusal { position, cause: :shipment(refusal) }
    }

    price = shipping.price_of(order, planned.items)
    stops.push(Stop { at: time, items: planned.items, price })
  }

  stops
}

fn time_of(now: Moment, schedule: Schedule, at: Int) -> Moment {
  require 0 <= at < schedule.size

  seconds = schedule[at].after_seconds
  if at > 0 and seconds < schedule[at - 1].after_seconds { fail refusals.out_of_order() }
  if seconds == 0 { now } else { refusals.checked_time(now, seconds) }
}

// Takes the steps that a developer would by hand, and returns the fresh hold if one was needed.
fn ship_at(edit order: Order, stop: Stop, later: [Stop], terms: HoldTerms?) -> Placed? {
  proved require order.now <= stop.at and every next in later { stop.at <= next.at }
  proved require stop.price == cost_of(order, stop.items) <= max_total - price_of_stops(later)
  claim grew_from(order, old order) and order.refunds == (old order).refunds
  claim order.resizes == (old order).resizes
  claim order.now == stop.at
  claim if terms is none { order.methods == (old order).methods }
  claim if fails shipping.Refusal(:short(gaps)) {
    terms is none and views.can_show(old order, gaps)
  }

  claim if succeeds {
    order.shipment_count() == (old order).shipment_count() + 1 <= max_shipments
  }

  claim if succeeds {
    every line in order.lines {
      units_shipped(order.shipped, line.number)
        == units_shipped((old order).shipped, line.number) + units_asked(stop.items, line.number)
    }
  }

  claim if succeeds {
    every hold in order.methods {
      if hold.number > (old order).methods.size
          or will_be_emptied(hold, old order, [stop] + later, terms) {
        will_be_emptied(hold, order, later, terms)
      }
    }
  }

  spec earlier = order
  order.set_clock(stop.at)
  refusals.check_room_for_shipment(order)
  spec unaided = order
  proof outlasts_the_wait(earlier, unaided, [stop] + later, terms)

  var placed: Placed? = none
  funds = order.funds()
  if stop.price > funds and terms is some(given) {
    hold = fresh_hold(order, given, stop.price - funds, later)
    placed = Placed { method: hold.number, shipment: order.shipment_count() + 1, funds }
    order.add_method(hold)
    prove usable(order) == funds + order.methods[unaided.methods.size].initial_amount
  }

  spec funded = order
  shipment = shipping.ship(order, stop.items)
  order.add_shipment(shipment)
  proof spends_its_price(funded, order, shipment, stop.items)
  proof stays_on_course(funded, order, stop, later, terms)

  // The new hold has to pay.
  prove if placed is some(new) {
    paid_by(shipment.captures, new.method) >= stop.price - funds > 0
  }

  // So each earlier fresh hold, which goes before it, is emptied.
  prove every hold in unaided.methods {
    if placed is not none and will_be_emptied(hold, unaided, [stop] + later, terms) {
      paid_by(order.captures, hold.number) == hold.initial_amount
    }
  }

  // And the shipments that the new one was sized for will empty it in turn.
  prove if placed is some(new) {
    will_be_emptied(order.methods[new.method - 1], order, later, terms)
  }

  placed
}

// Authorizations cost fees, so a hold also covers the later shipments that it lasts for.
fn fresh_hold(order: Order, terms: HoldTerms, lacking: Amount, later: [Stop]) -> Method {
  proved require lacking + price_of_stops(later) <= max_total
  claim never panics
  claim if succeeds {
    result.number == order.methods.size + 1 <= max_methods
      and result.kind == hold_kind(terms.single_capture)
      and result.expires_at is some(end)
      and is_after(end, order.now, terms.expires_in_seconds)
      and result.initial_amount
        == lacking + if terms.single_capture { 0 } else { due_before(later, end) }
  }

  kind = hold_kind(terms.single_capture)
  var hold = refusals.checked_method(order, kind, terms.card, lacking, terms.expires_in_seconds)
  if not terms.single_capture {
    hold.initial_amount += later.sum(stop => if hold.has_expired(stop.at) { 0 } else { stop.price })
  }

  hold
}

// ## Terms for claims

spec fn price_of_stops(stops: [Stop]) -> Int {
  claim result >= 0

  stops.sum(stop => stop.price)
}

spec fn units_planned(shipments: [Planned], line: Int) -> Int {
  shipments.sum(planned => units_asked(planned.items, line))
}

spec fn is_after(time: Moment, start: Moment, seconds: Int) -> Bool {
  (time - start).micros() == seconds * 1_000_000
}

spec fn is_stop_for(stop: Stop, planned: Planned, order: Order) -> Bool {
  is_after(stop.at, order.now, planned.after_seconds)
    and stop.items == planned.items
    and stop.price == cost_of(order, stop.items)
}

spec fn are_in_order(stops: [Stop]) -> Bool {
  every later in 0..stops.size {
    every at in 0..later { stops[at].at <= stops[later].at }
  }
}

spec fn due_before(stops: [Stop], end: Moment) -> Int {
  claim result >= 0

  stops.sum(stop => if stop.at < end { stop.price } else { 0 })
}

// The hold hasn't been resized, and has been captured in full. Or else the shipments that it lasts
// for will take all of the usable money, and a later fresh hold wouldn't expire sooner, so would
// only pay once it's empty.
spec fn will_be_emptied(hold: Method, order: Order, stops: [Stop], terms: HoldTerms?) -> Bool {
  if amount_of(order.resizes, hold) != hold.initial_amount { return false }
  if paid_by(order.captures, hold.number) == hold.initial_amount { return hold.kind != :gift_card }
  hold.kind == :hold
    and terms is some(given)
    and not given.single_capture
    and hold.expires_at is some(end)
    and 0 < (end - order.now).micros() <= given.expires_in_seconds * 1_000_000
    and usable(order) <= due_before(stops, end)
}

// ## Proofs

// A hold with money left has a shipment to come before it expires, and waiting adds no money.
proof fn outlasts_the_wait(before: Order, after: Order, stops: [Stop], terms: HoldTerms?) {
  require before.now <= after.now and every stop in stops { after.now <= stop.at }
  require after.methods == before.methods
    and after.captures == before.captures
    and after.refunds == before.refunds
    and after.resizes == before.resizes
  claim every hold in before.methods {
    if will_be_emptied(hold, before, stops, terms) { will_be_emptied(hold, after, stops, terms) }
  }
}

// A shipment takes at least as much from the usable money as from what's due.
proof fn stays_on_course(
  before: Order,
  after: Order,
  stop: Stop,
  later: [Stop],
  terms: HoldTerms?,
) {
  require grew_from(after, before) and after.now == before.now and after.methods == before.methods
  require after.resizes == before.resizes
  require usable(after) <= usable(before) - stop.price
  claim every hold in before.methods {
    if will_be_emptied(hold, before, [stop] + later, terms) {
      will_be_emptied(hold, after, later, terms)
    }
  } by {
    prove paid_by(before.captures, hold.number) <= paid_by(after.captures, hold.number)
  }
}

// A shipment uses up at least its price. So no method is left with more than the others could
// spare.
proof fn spends_its_price(before: Order, after: Order, shipment: Shipment, items: [Item]) {
  require after.now == before.now
    and after.methods == before.methods
    and after.refunds == before.refunds
    and after.resizes == before.resizes
  require after.captures == before.captures + shipment.captures
  require rules.are_known(shipment.captures, before.lines, before.methods)
  require every line in before.lines {
    paid_for(shipment.captures, line.number) == line.unit_price * units_asked(items, line.number)
  }

  require every method in before.methods {
    paid_by(shipment.captures, method.number) <= spendable(before, method)
  }

  claim usable(after) <= usable(before) - cost_of(before, items)
  claim every method in before.methods {
    spendable(before, method) - paid_by(shipment.captures, method.number)
      <= usable(before) - cost_of(before, items)
  }

  spec captures = shipment.captures
  rules.sum_by_key(captures, before.lines.size, entry => entry.line, entry => entry.amount)
  rules.sum_by_key(captures, before.methods.size, entry => entry.method, entry => entry.amount)
  prove before.lines.map(line => line.number) == range_list(1, before.lines.size + 1)
  prove before.methods.map(method => method.number) == range_list(1, before.methods.size + 1)
  prove sum_of(captures) == before.lines.sum(line => paid_for(captures, line.number))
  prove sum_of(captures) == cost_of(before, items)
  prove sum_of(captures) == before.methods.sum(method => paid_by(captures, method.number))
  prove before.methods.sum(method => spendable(before, method) - paid_by(captures, method.number))
    == usable(before) - cost_of(before, items)
  prove every method in before.methods {
    spendable(after, method) <= spendable(before, method) - paid_by(captures, method.number)
  }
}
