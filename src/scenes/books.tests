// Random rehearsals. The test keeps its own books from the replies, and judges each one by
// SPEC.md's rules. The books share no code with the program, or with src/model.tests.
import keys { KeyChecks }
import random
import server/scenarios
import ./replies { money_of, shares_at }
import ./requests { Rehearsal, admin, new_order }
import ./sandbox { fake_keys, with_server }

with scenarios
with Keys, KeyChecks = fake_keys()

type Small = Int where 1 <= it <= 60
type Few = Int where 1 <= it <= 2
type Which = Int where 0 <= it <= 2

type Action =
  | hold(Small, Few)
  | single_hold(Small, Few)
  | gift_card(Small)
  | next_day
  | ship(Which, Few)
  | ship_each(Few)
  | refund(Which, Small)
  | resize(Which, Small)  // It counts back from the newest method.

type Actions = List<Action> where it.size <= 16

const prices = [7, 12, 20]
const ordered = 3

data Card {
  left: Int,
  last_day: Int,
  is_single: Bool = false,
  is_gift: Bool = false,
  paid: Int = 0,
}

data Books {
  today: Int = 0,
  cards: List<Card> = [],
  open: List<Int> = [ordered, ordered, ordered],
  given: Map<(Int, Int), Int> = Map(),  // by line and method, less what was refunded
}

fn Books.usable(self, card: Card) -> Int {
  if @today <= card.last_day { card.left } else { 0 }
}

fn Books.funds(self) -> Int { @cards.sum(card => @usable(card)) }

fn Books.ship(edit self, order: Rehearsal, items: [(Int, Int)]) {
  reply = order.ship(items)
  cost = items.sum(((line, quantity)) => prices[line - 1] * quantity)
  if items.any(((line, quantity)) => quantity > @open[line - 1]) {
    expect reply.status() == 409
    return
  }

  if cost > @funds() {
    expect reply.status() == 402 and reply.int_at("unfunded.amount") == cost - @funds()
    return
  }

  var charged = Map<Int, Int>()
  for at, (line, quantity) in items {
    shares = shares_at(reply, "lines.{at}.funding")
    expect shares.sum(share => share.1) == prices[line - 1] * quantity
    @open[line - 1] -= quantity
    for (method, amount) in shares {
      charged.get_or_insert(method, 0) += amount
      @given.get_or_insert((line, method), 0) += amount
    }
  }

  expect Map.of_pairs(shares_at(reply, "captures")) == charged
  for method, amount in charged {
    expect amount <= @usable(@cards[method - 1])
    edit card = @cards[method - 1]
    card.left = if card.is_single { 0 } else { card.left - amount }
    card.paid += amount
  }
}

fn Books.refund(edit self, order: Rehearsal, line: Int, amount: Int) {
  reply = order.refund(line, amount)
  if amount > @given.map((key, cents) => if key.0 == line { cents } else { 0 }).sum() {
    expect reply.status() == 409
    return
  }

  shares = shares_at(reply, "returned")
  expect shares.sum(share => share.1) == amount
  for (method, cents) in shares {
    edit given = @given.get_or_insert((line, method), 0)
    expect cents <= given
    given -= cents
    if @cards[method - 1].is_gift { @cards[method - 1].left += cents }
  }
}

fn Books.resize(edit self, order: Rehearsal, method: Int, amount: Int) {
  before = order.get()
  reply = order.resize(method, amount)
  after = order.get()
  expect after.json_at("lines") == before.json_at("lines")
  for at in 0..@cards.size {
    if at + 1 != method or reply.status() != 200 {
      expect after.json_at("methods.{at}") == before.json_at("methods.{at}")
    }
  }

  if method < 1 {
    expect reply.status() == 400
    return
  }

  edit card = @cards[method - 1]
  is_over = @today > card.last_day or (card.is_single and card.paid > 0)
  if card.is_gift or is_over or amount < card.paid {
    expect reply.status() == 409
    return
  }

  card.left = amount - card.paid
  expect money_of(reply) == [amount, card.left, card.paid, 0]
}

fn Books.act(edit self, order: Rehearsal, action: Action) {
  match action {
    :hold(amount, days) | :single_hold(amount, days) => {
      is_single = action is :single_hold(_, _)
      _ = order.hold(amount, days * 86_400, is_single)
      @cards.push(Card { left: amount, last_day: @today + days - 1, is_single })
    }
    :gift_card(amount) => {
      _ = order.gift_card(amount, "gift {@cards.size}")
      @cards.push(Card { left: amount, last_day: 999, is_gift: true })
    }
    :next_day => {
      _ = order.advance(86_400)
      @today += 1
    }
    :ship(at, quantity) => @ship(order, [(at + 1, quantity)])
    :ship_each(quantity) => @ship(order, [(1, quantity), (2, 1), (3, 1)])
    :refund(at, amount) => @refund(order, at + 1, amount)
    :resize(back, amount) => @resize(order, @cards.size - back, amount)
  }
}

fn rehearse(actions: [Action]) {
  order = new_order(admin(), prices.map(price => (price, ordered)))
  var books = Books {}
  for action in actions {
    books.act(order, action)
    shown = order.get()
    for at, card in books.cards {
      expect shown.int_at("methods.{at}.available") == books.usable(card)
    }

    // Funds the open goods a unit at a time, to find those that the money doesn't reach.
    var funds = books.funds(), lacking = List<(Int, Int, Int)>()
    for at, price in prices {
      var units = 0, cents = 0
      for _ in 0..books.open[at] {
        if funds < price {
          units += 1
          cents += price - funds
        }

        funds = max(funds - price, 0)
      }

      if units > 0 { lacking.push((at + 1, units, cents)) }
    }

    expect lacking == List.filled_by(shown.int_at("needs_hold.lines.size"), at => {
      path = "needs_hold.lines.{at}"
      (shown.int_at("{path}.line"), shown.int_at("{path}.quantity"), shown.int_at("{path}.amount"))
    })
  }
}

test "the server agrees with plain books" (actions: Actions) {
  set_time_limit(5m)
  with_server(() => rehearse(actions))
}

// Generated lists are short, so few of them get as far as a refund of a split payment.
test "the server agrees with plain books over long rehearsals" {
  set_time_limit(5m)
  with_server(() => {
    var rng = random.new(1)
    for _ in 0..12 {
      rehearse(List.filled_by(36, _ => {
        (cents, few, line) = (1 + rng.below(25), 1 + rng.below(2), rng.below(3))
        match rng.below(12) {
          0 => Action.hold(cents, few)
          1 | 2 => :single_hold(cents, few)
          3 => :gift_card(cents)
          4 => :next_day
          5 | 6 => :ship(line, few)
          7 => :ship_each(few)
          8 | 9 => :resize(line, cents)
          else => :refund(line, cents)
        }
      }))
    }
  })
}
