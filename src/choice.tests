import ./coverage
import ./order { Kind, method_total }
import ./samples { order_of }
import ./shipping { Item }

// Ships `cost` of an order that's worth `total`, and returns what each method was charged.
fn charges(cost: Int, total: Int, methods: [(Kind, Int, Int?)]) -> List<Int> {
  order = order_of([(1, total)], methods)
  shipment = shipping.ship(order, [Item { line: 1, quantity: cost }])
  order.methods.map(method => method_total(shipment.captures, method.number))
}

const single = Kind.single_capture_hold

test "a small shipment doesn't waste a single-capture hold that the rest of the order needs" {
  expect charges(30, 130, [(single, 100, 1), (:gift_card, 30, none)]) == [0, 30]
}

test "it does use one that expires first, if the rest of the order can do without it" {
  expect charges(30, 100, [(single, 100, 1), (:hold, 100, 2)]) == [30, 0]
}

test "a single-capture hold is filled before money that would keep" {
  expect charges(90, 130, [(:hold, 30, 1), (single, 100, 2)]) == [0, 90]
}

test "the holds that fit the shipment are found, though others expire sooner" {
  expect charges(70, 180, [(single, 60, 1), (single, 50, 2), (single, 40, 3), (single, 30, 4)])
    == [0, 0, 40, 30]
}

test "if some money has to be released, it's the least that can be" {
  expect charges(45, 210, [(single, 100, 1), (single, 50, 2), (single, 60, 3)]) == [0, 45, 0]
}

test "when a hold is passed over, the rest still go in order of expiry" {
  expect charges(30, 140, [(single, 100, 1), (:hold, 30, 2), (single, 10, 3)]) == [0, 30, 0]
}

type Small = Int where 1 <= it <= 40
data Source { kind: Kind, amount: Small, days: u8 }
type Sources = List<Source> where it.size <= 8

// The most money that any way of paying `cost` leaves, by trying each set of single-capture holds.
fn most_left(sources: [Source], cost: Int) -> Int? {
  var left = List<Int>()
  for set in 0..1 << sources.size {
    var closed = 0, untouched = 0, flexible = 0
    for at, source in sources {
      if source.kind != single {
        flexible += source.amount
      } else if ((set >> at) & 1) == 1 {
        closed += source.amount
      } else {
        untouched += source.amount
      }
    }

    if closed + flexible >= cost { left.push(untouched + flexible - max(cost - closed, 0)) }
  }

  left.max()
}

test "no other choice leaves more of the order funded" (
  sources: Sources,
  first: Small,
  second: Small,
  rest: u8,
) {
  methods: List<(Kind, Int, Int?)> =
    sources.map(each => (each.kind, Int(each.amount), some(1 + Int(each.days % 4))))
  cost = first + second
  var order = order_of([(cost, 1), (rest, 1)], methods)
  items = [Item { line: 1, quantity: 1 }]
  if most_left(sources, cost) is some(left) {
    order.add_shipment(shipping.ship(order, items))
    expect coverage.needs_hold(order).sum(gap => gap.amount) == max(Int(rest) - left, 0)
  } else {
    expect shipping.ship(order, items) fails :short(_)
  }
}
