// Following a forecast by hand, which has to give the same replies and the same refusals.
import json
import keys { KeyChecks }
import random
import server/scenarios { Reply }
import ./replies { moment_at, shares_at }
import ./requests { Rehearsal, a_day, admin, new_order, plan_body, plan_of, plan_routes }
import ./sandbox { fake_keys, with_server }

with scenarios
with Keys, KeyChecks = fake_keys()

// The JSON of an object, with another field at its end.
fn with_field(object: Str, name: Str, value: Str) -> Text {
  "{object[..object.size - 1]},\"{name}\":{value}}"
}

// Each shipment is its day and its items, and a fresh hold its days and whether it's
// single-capture.
data Trial { shipments: List<(Int, List<(Int, Int)>)>, days: Int, is_single: Bool }

fn Trial.body(self) -> Text {
  terms = json.object()
    .put("card", "admin's visa")
    .put("expires_in_seconds", @days * a_day)
    .put("single_capture", @is_single)
  plan_body(@shipments.map(((day, items)) => (day * a_day, copy items)), terms.finish())
}

// Advances the clock, and returns each lapse's time, method and amount.
fn Rehearsal.lapses_in(self, seconds: Int) -> List<(Moment, Int, Int)> {
  (before, after) = (@get(), @advance(seconds))
  var lapses = List<(Moment, Int, Int)>()
  for at in 0..before.int_at("methods.size") {
    lost = before.int_at("methods.{at}.available") - after.int_at("methods.{at}.available")
    if lost > 0 {
      lapses.push((moment_at(after, "methods.{at}.expires_at"), at + 1, lost))
    }
  }

  lapses
}

fn follow(order: Rehearsal, trial: Trial, forecast: Reply) {
  var today = 0, holds = 0, lapses = List<(Moment, Int, Int)>()
  for at, (day, items) in trial.shipments {
    if day > today { lapses.append(order.lapses_in((day - today) * a_day)) }
    today = day
    var shipment = order.ship(items)
    if shipment.status() == 402 {
      path = "fresh_holds.{holds}"
      holds += 1
      expect forecast.json_at("{path}.unfunded") == shipment.json_at("unfunded")
      hold = order.hold(forecast.int_at("{path}.amount"), trial.days * a_day, trial.is_single)
      shipment = order.ship(items)
      for (by_hand, field) in [
        (hold, "method"),
        (hold, "expires_at"),
        (shipment, "shipment"),
        (shipment, "at"),
      ] {
        expect forecast.json_at("{path}.{field}") == by_hand.json_at(field)
      }
    }

    expect shipment.body == with_field(
      forecast.json_at("shipments.{at}"),
      "needs_hold",
      shipment.json_at("needs_hold"),
    )
  }

  shown = order.get()
  expect forecast.int_at("shipments.size") == trial.shipments.size
  expect forecast.int_at("fresh_holds.size") == holds
  expect forecast.json_at("needs_hold") == shown.json_at("needs_hold")
  expect lapses.sorted() == List.filled_by(forecast.int_at("lapses.size"), at => {
    path = "lapses.{at}"
    (
      moment_at(forecast, "{path}.at"),
      forecast.int_at("{path}.method"),
      forecast.int_at("{path}.amount"),
    )
  })

  for (method, amount) in shares_at(forecast, "fresh_holds") {
    expect shown.int_at("methods.{method - 1}.captured") == amount
  }
}

fn random_trial(edit rng: random.Rng) -> Trial {
  var day = 0
  shipments = List.filled_by(1 + rng.below(6), _ => {
    day += rng.below(3)
    (day, List.filled_by(1 + rng.below(3), _ => (1 + rng.below(4), 1 + rng.below(2))))
  })

  Trial { shipments, days: 1 + rng.below(4), is_single: rng.below(4) == 0 }
}

// The same seed gives the same order and clock, with methods of each kind and a history.
fn random_order(seed: u64) -> Rehearsal {
  var rng = random.new(seed)
  order = new_order(admin(), [(7, 40), (0, 40), (12, 40), (20, 40)])
  _ = order.advance((Moment.from_seconds(2_000_000_000) - moment_at(order.get(), "now")).seconds())
  _ = order.gift_card(7 + rng.below(20))
  _ = (order.ship([(1, 1)]), order.refund(1, 1 + rng.below(7)))
  for _ in 0..rng.below(6) {
    _ = order.hold(1 + rng.below(60), (1 + rng.below(7)) * a_day, is_single: rng.below(2) == 0)
  }

  _ = (order.resize(2 + rng.below(2), 1 + rng.below(60)), order.advance(a_day))
  order
}

test "following a forecast by hand gives its replies, and leaves the order that its plan does" {
  set_time_limit(5m)
  with_server(() => {
    var rng = random.new(1)
    for seed in 0..30 {
      (by_hand, planned) = (random_order(u64(seed)), random_order(u64(seed)))
      trial = random_trial(edit rng)
      forecast = by_hand.post("forecast", trial.body())
      follow(by_hand, trial, forecast)
      expect planned.post("plans", trial.body()).body == forecast.body
      for field in ["now", "lines", "methods", "needs_hold"] {
        expect planned.get().json_at(field) == by_hand.get().json_at(field)
      }
    }
  })
}

test "a plan's refusal is its step's own, with a position" {
  with_server(() => {
    order = new_order(admin(), [(30, 2)])
    for _ in 0..20 { _ = order.hold(1, is_single: true) }
    far = Int.max_value()
    for (plan, by_hand) in [
      (plan_of([(0, 2, 1)]), order.ship([(2, 1)])),
      (plan_of([(0, 1, 3)]), order.ship([(1, 3)])),
      (plan_of([(0, 1, 2)]), order.ship([(1, 2)])),
      (plan_body([(far, [(1, 1)])], none), order.advance(far)),
      (
        plan_of([(0, 1, 1)], `{"card":"visa","single_capture":true}`),
        order.hold(10, is_single: true),
      ),
      (
        plan_of([(0, 1, 1)], "\{\"card\":\"visa\",\"expires_in_seconds\":{far}}"),
        order.hold(10, far),
      ),
    ] {
      for route in plan_routes {
        refused = order.post(route, plan)
        expect refused.status() == by_hand.status()
        expect refused.header("content-type") == by_hand.header("content-type")
        expect refused.body == with_field(by_hand.body, "position", "1")
      }
    }
  })
}
