// Runs whole rehearsals beside a slow, plain model of README.md's "How the money is chosen", and
// compares every entry of every trail. The model calls none of the program's code.
import random
import ./coverage { Gap }
import ./order { Kind, Method, Order }
import ./refunding
import ./samples { day, order_of, trail }
import ./shipping { Item }

const prices = [7, 0, 12, 20]
const ordered = 4
const never_expires = 999

data Card { number: Int, kind: Kind, expiry: Int, left: Int }

// What a method has given a line, and not had back.
data Credit { line: Int, method: Int, cents: Int }

data Model {
  today: Int = 0,
  cards: List<Card> = [],
  open: List<Int> = prices.map(_ => ordered),
  credits: List<Credit> = [],  // The latest to be paid is last.
}

fn Card.is_single(self) -> Bool { @kind == :single_capture_hold }

// The cards that can pay, in the order that a shipment reaches for them.
fn Model.queue(self) -> List<Card> {
  var queue = List<Card>()
  for expiry in Set.of(@cards.map(card => card.expiry)).keys().sorted() {
    for kind in [Kind.single_capture_hold, :hold, :gift_card] {
      queue.append(@cards.filter(card => card.expiry == expiry and card.kind == kind))
    }
  }

  queue.filter(card => card.expiry > @today and card.left > 0)
}

fn Model.funds(self) -> Int { @queue().sum(card => card.left) }

fn price_of(quantities: [Int]) -> Int {
  List.filled_by(prices.size, at => prices[at] * quantities[at]).sum()
}

// Funds these goods a unit at a time, and lists each line's units and cents that aren't reached.
fn Model.lacking(self, quantities: [Int]) -> List<Gap> {
  var funds = @funds(), lacking = List<Gap>()
  for at, price in prices {
    var gap = Gap { line: at + 1, quantity: 0, amount: 0 }
    for _ in 0..quantities[at] {
      if funds < price {
        gap.quantity += 1
        gap.amount += price - funds
      }

      funds = max(funds - price, 0)
    }

    if gap.quantity > 0 { lacking.push(gap) }
  }

  lacking
}

// Tries passing over each set of single-capture holds, and returns the cards in the order that
// they pay. Of the sets that leave the least unfunded, it keeps the most urgent holds.
fn Model.payers(self, cost: Int) -> List<Card> {
  queue = @queue()
  singles = queue.filter(card => card.is_single())
  var best = List<Card>(), least = Int.max_value()
  for set in 0..1 << singles.size {
    var reached = List<Card>()
    for card in queue {
      is_passed = singles.find(card) is some(at) and ((set >> (singles.size - 1 - at)) & 1) == 1
      if not is_passed and reached.sum(each => each.left) < cost { reached.push(card) }
    }

    if reached.sum(card => card.left) < cost { continue }
    closed = reached.filter(card => card.is_single())
    released = max(closed.sum(card => card.left) - cost, 0)
    unfunded = max(price_of(@open) + released - queue.sum(card => card.left), 0)
    if unfunded < least {
      best = closed + reached.filter(card => not card.is_single())
      least = unfunded
    }
  }

  best
}

// Returns each entry's line, method and amount.
fn Model.ship(edit self, quantities: [Int]) -> List<(Int, Int, Int)> {
  payers = @payers(price_of(quantities))
  var entries = List<(Int, Int, Int)>()
  for at, price in prices {
    var due = price * quantities[at]
    @open[at] -= quantities[at]
    for payer in payers {
      cents = min(due, @cards[payer.number - 1].left)
      if cents == 0 { continue }
      @cards[payer.number - 1].left -= cents
      due -= cents
      entries.push((at + 1, payer.number, cents))
    }
  }

  for (line, method, cents) in entries {
    if @cards[method - 1].is_single() { @cards[method - 1].left = 0 }
    found = @credits.find_where(credit => credit.line == line and credit.method == method)
    earlier = if found is some(at) { @credits.remove(at).cents } else { 0 }
    @credits.push(Credit { line, method, cents: earlier + cents })
  }

  entries
}

fn Model.refund(edit self, line: Int, amount: Int) -> List<(Int, Int, Int)> {
  var entries = List<(Int, Int, Int)>(), due = amount
  for at in reverse 0..@credits.size {
    edit credit = @credits[at]
    cents = min(due, credit.cents)
    if credit.line != line or cents == 0 { continue }
    credit.cents -= cents
    due -= cents
    entries.push((line, credit.method, cents))
    if @cards[credit.method - 1].kind == :gift_card { @cards[credit.method - 1].left += cents }
  }

  entries
}

// ## Rehearsals

type Small = Int where 1 <= it <= 40
type Few = Int where 1 <= it <= 3
type Which = Int where 1 <= it <= 4
type Picks = List<(Which, Few)> where 1 <= it.size <= 3

// A method that's added with no count of days never expires.
type Action = add(Kind, Small, Few?) | next_day | ship(Picks) | refund(Which, Small)
type Actions = List<Action> where it.size <= 16

fn add(edit order: Order, edit model: Model, kind: Kind, amount: Int, days: Int?) {
  number = model.cards.size + 1
  expiry = days.map(count => model.today + count)
  expires_at = expiry.map(on => day(on))
  order.add_method(Method { number, kind, label: "visa", amount, expires_at })
  model.cards.push(Card { number, kind, expiry: expiry else never_expires, left: amount })
}

fn ship(edit order: Order, edit model: Model, picks: Picks) {
  items = picks.map(((line, quantity)) => Item { line, quantity })
  var quantities = prices.map(_ => 0)
  for (line, quantity) in picks { quantities[line - 1] += quantity }
  if picks.any(((line, _)) => quantities[line - 1] > model.open[line - 1]) {
    expect shipping.ship(order, items) fails :not_open(_)
    return
  }

  lacking = model.lacking(quantities)
  shipment = shipping.ship(order, items) catch refusal {
    expect not lacking.is_empty() and refusal == :short(lacking)
    return
  }

  expect lacking == [] and trail(shipment.captures) == model.ship(quantities)
  order.add_shipment(shipment)
}

fn refund(edit order: Order, edit model: Model, line: Int, amount: Int) {
  most = model.credits.filter(credit => credit.line == line).sum(credit => credit.cents)
  entries = refunding.refund(order, line, amount) catch refusal {
    expect amount > most and refusal == :too_much(most)
    return
  }

  expect amount <= most and trail(entries) == model.refund(line, amount)
  order.add_refund(entries)
}

fn rehearse(actions: [Action]) {
  var order = order_of(prices.map(price => (price, ordered)), []), model = Model {}
  for action in actions {
    match action {
      :add(kind, amount, days) => add(edit order, edit model, kind, amount, days.map(n => Int(n)))
      :next_day => {
        model.today += 1
        order.set_clock(day(model.today))
      }
      :ship(picks) => ship(edit order, edit model, picks)
      :refund(line, amount) => refund(edit order, edit model, line, amount)
    }

    expect coverage.needs_hold(order) == model.lacking(model.open)
  }
}

test "every trail, refusal and fresh hold is the model's" (actions: Actions) { rehearse(actions) }

fn random_action(edit rng: random.Rng) -> Action {
  (cents, days) = (1 + rng.below(30), 1 + rng.below(3))
  match rng.below(12) {
    0 | 1 => :add(:hold, cents, days)
    2 | 3 | 4 => :add(:single_capture_hold, cents, days)
    5 => :add(:gift_card, cents, if rng.below(2) == 0 { none } else { days })
    6 => :next_day
    7 | 8 | 9 => :ship(List.filled_by(days, _ => (1 + rng.below(4), 1 + rng.below(4) / 3)))
    else => :refund(1 + rng.below(4), 1 + cents / 2)
  }
}

// Generated lists are short, so few of them reach a tie, or a line that several methods have paid.
test "and so they are over long rehearsals" (seed: u32) {
  var rng = random.new(seed)
  for _ in 0..5 { rehearse(List.filled_by(40, _ => random_action(edit rng))) }
}
