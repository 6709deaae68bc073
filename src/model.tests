// Runs whole rehearsals beside a slow, plain model of README.md's "How the money is chosen" and
// "Plans", and compares every entry of every trail. The model calls none of the program's code.
import random
import ./coverage { Gap }
import ./order { Kind, Method, Order }
import ./planning { HoldTerms, Plan, Planned }
import ./refunding
import ./resizing
import ./samples { day, order_of, trail }
import ./shipping { Item }

const prices = [7, 0, 12, 20]
const ordered = 4
const never_expires = 999

data Card { number: Int, kind: Kind, expiry: Int, left: Int, captured: Int = 0 }

// What a method has given a line, and not had back.
data Credit { line: Int, method: Int, cents: Int }

data Model {
  today: Int = 0,
  cards: List<Card> = [],
  open: List<Int> = prices.map(_ => ordered),
  credits: List<Credit> = [],  // The latest to be paid is last.
}

fn Card.is_single(self) -> Bool { @kind == :single_capture_hold }

// The cards that can pay, in the order that a shipment reaches for them.
fn Model.queue(self) -> List<Card> {
  var queue = List<Card>()
  for expiry in Set.of(@cards.map(card => card.expiry)).keys().sorted() {
    for kind in [Kind.single_capture_hold, :hold, :gift_card] {
      queue.append(@cards.filter(card => card.expiry == expiry and card.kind == kind))
    }
  }

  queue.filter(card => card.expiry > @today and card.left > 0)
}

fn Model.funds(self) -> Int { @queue().sum(card => card.left) }

fn price_of(quantities: [Int]) -> Int {
  List.filled_by(prices.size, at => prices[at] * quantities[at]).sum()
}

// Funds these goods a unit at a time, and lists each line's units and cents that aren't reached.
fn Model.lacking(self, quantities: [Int]) -> List<Gap> {
  var funds = @funds(), lacking = List<Gap>()
  for at, price in prices {
    var gap = Gap { line: at + 1, quantity: 0, amount: 0 }
    for _ in 0..quantities[at] {
      if funds < price {
        gap.quantity += 1
        gap.amount += price - funds
      }

      funds = max(funds - price, 0)
    }

    if gap.quantity > 0 { lacking.push(gap) }
  }

  lacking
}

// Tries passing over each set of single-capture holds, and returns the cards in the order that
// they pay. Of the sets that leave the least unfunded, it keeps the most urgent holds.
fn Model.payers(self, cost: Int) -> List<Card> {
  queue = @queue()
  singles = queue.filter(card => card.is_single())
  var best = List<Card>(), least = Int.max_value()
  for set in 0..1 << singles.size {
    var reached = List<Card>()
    for card in queue {
      is_passed = singles.find(card) is some(at) and ((set >> (singles.size - 1 - at)) & 1) == 1
      if not is_passed and reached.sum(each => each.left) < cost { reached.push(card) }
    }

    if reached.sum(card => card.left) < cost { continue }
    closed = reached.filter(card => card.is_single())
    released = max(closed.sum(card => card.left) - cost, 0)
    unfunded = max(price_of(@open) + released - queue.sum(card => card.left), 0)
    if unfunded < least {
      best = closed + reached.filter(card => not card.is_single())
      least = unfunded
    }
  }

  best
}

// Returns each entry's line, method and amount.
fn Model.ship(edit self, quantities: [Int]) -> List<(Int, Int, Int)> {
  payers = @payers(price_of(quantities))
  var entries = List<(Int, Int, Int)>()
  for at, price in prices {
    var due = price * quantities[at]
    @open[at] -= quantities[at]
    for payer in payers {
      cents = min(due, @cards[payer.number - 1].left)
      if cents == 0 { continue }
      @cards[payer.number - 1].left -= cents
      @cards[payer.number - 1].captured += cents
      due -= cents
      entries.push((at + 1, payer.number, cents))
    }
  }

  for (line, method, cents) in entries {
    if @cards[method - 1].is_single() { @cards[method - 1].left = 0 }
    found = @credits.find_where(credit => credit.line == line and credit.method == method)
    earlier = if found is some(at) { @credits.remove(at).cents } else { 0 }
    @credits.push(Credit { line, method, cents: earlier + cents })
  }

  entries
}

fn Model.refund(edit self, line: Int, amount: Int) -> List<(Int, Int, Int)> {
  var entries = List<(Int, Int, Int)>(), due = amount
  for at in reverse 0..@credits.size {
    edit credit = @credits[at]
    cents = min(due, credit.cents)
    if credit.line != line or cents == 0 { continue }
    credit.cents -= cents
    due -= cents
    entries.push((line, credit.method, cents))
    if @cards[credit.method - 1].kind == :gift_card { @cards[credit.method - 1].left += cents }
  }

  entries
}

// Returns false if it can't be done.
fn Model.resize(edit self, number: Int, amount: Int) -> Bool {
  edit card = @cards.first_where(each => each.number == number) else return false
  if card.kind == :gift_card or card.expiry <= @today { return false }
  if card.captured > if card.is_single() { 0 } else { amount } { return false }
  card.left = amount - card.captured
  true
}

// ## Plans

// A day counted from the plan's start, and how many of each line ship on it.
data Parcel { day: Int, quantities: List<Int> }

// What a plan did. Each fresh hold is its number, its amount and the day that it expires.
data Played { holds: List<(Int, Int, Int)> = [], trail: List<(Int, Int, Int)> = [] }

// Where a plan is refused, and why.
type Fault = out_of_order(Int) | not_open(Int) | short(Int, List<Gap>)

// A fresh hold's terms are the days that it lasts, and whether it's single-capture.
fn Model.play(edit self, parcels: [Parcel], terms: (Few, Bool)?) -> Played {
  for at, parcel in parcels {
    if parcels[..at].any(other => other.day > parcel.day) { fail Fault.out_of_order(at + 1) }
    for line, open in @open {
      asked = parcels[..at + 1].sum(each => each.quantities[line])
      if asked > open { fail Fault.not_open(at + 1) }
    }
  }

  start = @today
  var played = Played {}
  for at, parcel in parcels {
    @today = start + parcel.day
    lacking = @lacking(parcel.quantities)
    if not lacking.is_empty() {
      (days, is_single) = terms else fail Fault.short(at + 1, lacking)
      served = if is_single {
        [parcel]
      } else {
        parcels[at..].filter(each => start + each.day < @today + days)
      }

      card = Card {
        number: @cards.size + 1,
        kind: if is_single { :single_capture_hold } else { :hold },
        expiry: @today + days,
        left: served.sum(each => price_of(each.quantities)) - @funds(),
      }

      played.holds.push((card.number, card.left, card.expiry))
      @cards.push(card)
    }

    played.trail.append(@ship(parcel.quantities))
  }

  played
}

// ## Rehearsals

type Small = Int where 1 <= it <= 40
type Few = Int where 1 <= it <= 3
type Which = Int where 1 <= it <= 4
type Picks = List<(Which, Few)> where 1 <= it.size <= 3

// Each shipment of a plan is some days after the one before it. A step back puts it out of order.
type Wait = Int where -1 <= it <= 2
type Stops = List<(Wait, Picks)> where 1 <= it.size <= 6

// A method that's added with no count of days never expires. A resize counts back from the newest.
type Action =
  | add(Kind, Small, Few?)
  | next_day
  | ship(Picks)
  | refund(Which, Small)
  | resize(Which, Small)
  | plan(Stops, (Few, Bool)?)

type Actions = List<Action> where it.size <= 16

fn add(edit order: Order, edit model: Model, kind: Kind, amount: Int, days: Int?) {
  number = model.cards.size + 1
  expiry = days.map(count => model.today + count)
  expires_at = expiry.map(on => day(on))
  order.add_method(Method { number, kind, label: "visa", initial_amount: amount, expires_at })
  model.cards.push(Card { number, kind, expiry: expiry else never_expires, left: amount })
}

fn items_of(picks: Picks) -> List<Item> { picks.map(((line, quantity)) => Item { line, quantity }) }

fn quantities_of(picks: Picks) -> List<Int> {
  var quantities = prices.map(_ => 0)
  for (line, quantity) in picks { quantities[line - 1] += quantity }
  quantities
}

fn ship(edit order: Order, edit model: Model, picks: Picks) {
  (items, quantities) = (items_of(picks), quantities_of(picks))
  if picks.any(((line, _)) => quantities[line - 1] > model.open[line - 1]) {
    expect shipping.ship(order, items) fails :not_open(_)
    return
  }

  lacking = model.lacking(quantities)
  shipment = shipping.ship(order, items) catch refusal {
    expect not lacking.is_empty() and refusal == :short(lacking)
    return
  }

  expect lacking == [] and trail(shipment.captures) == model.ship(quantities)
  order.add_shipment(shipment)
}

fn refund(edit order: Order, edit model: Model, line: Int, amount: Int) {
  most = model.credits.filter(credit => credit.line == line).sum(credit => credit.cents)
  entries = refunding.refund(order, line, amount) catch refusal {
    expect amount > most and refusal == :too_much(most)
    return
  }

  expect amount <= most and trail(entries) == model.refund(line, amount)
  order.add_refund(entries)
}

fn resize(edit order: Order, edit model: Model, number: Int, amount: Int) {
  is_done = model.resize(number, amount)
  resized = resizing.resize(order, number, amount) catch _ {
    expect not is_done
    return
  }

  expect is_done
  order.add_resize(resized)
}

fn plan(edit order: Order, edit model: Model, stops: Stops, terms: (Few, Bool)?) {
  var parcels = List<Parcel>(), shipments = List<Planned>(), on = 0
  for (wait, picks) in stops {
    on = max(on + wait, 0)
    parcels.push(Parcel { day: on, quantities: quantities_of(picks) })
    shipments.push(Planned { after_seconds: on * 86_400, items: items_of(picks) })
  }

  fresh_hold = terms.map(((days, single_capture)) => {
    HoldTerms { card: "visa", expires_in_seconds: days * 86_400, single_capture }
  })

  var after = copy model
  outcome = planning.play(order, Plan { shipments, fresh_hold }) catch refusal {
    fault: Fault = match refusal.cause {
      :other(other) if other.client_code() == "out_of_order" => :out_of_order(refusal.position)
      :shipment(:not_open(_)) => :not_open(refusal.position)
      :shipment(:short(gaps)) => :short(refusal.position, gaps)
      else => panic("these plans break no other rule")
    }

    _ = after.play(parcels, terms) catch expected {
      expect fault == expected
      return
    }

    panic("the model plays this plan")
  }

  played = after.play(parcels, terms)
  expect trail(outcome.order.captures[order.captures.size..]) == played.trail
  expect outcome.order.methods[order.methods.size..].map(hold => {
    (hold.number, Int(hold.initial_amount), hold.expires_at)
  }) == played.holds.map(((number, amount, expiry)) => (number, amount, some(day(expiry))))

  for (number, amount, _) in played.holds {
    expect played.trail.sum(((_, method, cents)) => if method == number { cents } else { 0 })
      == amount
  }

  expect outcome.order.now == day(after.today)
  order = outcome.order
  model = after
}

fn rehearse(actions: [Action]) {
  var order = order_of(prices.map(price => (price, ordered)), []), model = Model {}
  for action in actions {
    match action {
      :add(kind, amount, days) => add(edit order, edit model, kind, amount, days.map(n => Int(n)))
      :next_day => {
        model.today += 1
        order.set_clock(day(model.today))
      }
      :ship(picks) => ship(edit order, edit model, picks)
      :refund(line, amount) => refund(edit order, edit model, line, amount)
      :resize(back, amount) => resize(edit order, edit model, model.cards.size + 1 - back, amount)
      :plan(stops, terms) => plan(edit order, edit model, stops, terms)
    }

    expect coverage.needs_hold(order) == model.lacking(model.open)
  }
}

test "every trail, refusal and fresh hold is the model's" (actions: Actions) { rehearse(actions) }

fn random_action(edit rng: random.Rng) -> Action {
  (cents, days) = (1 + rng.below(30), 1 + rng.below(3))
  match rng.below(15) {
    0 | 1 => :add(:hold, cents, days)
    2 | 3 | 4 => :add(:single_capture_hold, cents, days)
    5 => :add(:gift_card, cents, if rng.below(2) == 0 { none } else { days })
    6 => :next_day
    7 | 8 | 9 => :ship(List.filled_by(days, _ => (1 + rng.below(4), 1 + rng.below(4) / 3)))
    10 | 11 | 12 => :resize(1 + rng.below(4), cents)
    else => :refund(1 + rng.below(4), 1 + cents / 2)
  }
}

// Generated lists are short, so few of them reach a tie, or a line that several methods have paid.
test "and so they are over long rehearsals" (seed: u32) {
  var rng = random.new(seed)
  for _ in 0..5 { rehearse(List.filled_by(50, _ => random_action(edit rng))) }
}

fn random_plan(edit rng: random.Rng) -> Action {
  stops = List.filled_by(1 + rng.below(6), _ => {
    wait: Wait = if rng.below(30) == 0 { -1 } else { rng.below(5) / 2 }
    picks: Picks = List.filled_by(1 + rng.below(2), _ => (1 + rng.below(4), 1))
    (wait, picks)
  })

  :plan(stops, if rng.below(6) == 0 { none } else { (1 + rng.below(3), rng.below(4) == 0) })
}

// A long rehearsal soon ships all of its goods, so these have only a few steps before each plan.
test "and so are the fresh holds of plans, each of which is captured in full" (seed: u32) {
  var rng = random.new(seed)
  for _ in 0..20 {
    rehearse(List.filled_by(18, at => {
      if at % 9 == 8 { random_plan(edit rng) } else { random_action(edit rng) }
    }))
  }
}
