// Requests that race each other on one order.
import keys { KeyChecks }
import tasks
import server/scenarios
import ./requests { admin, new_order, usual_order, usual_plan }
import ./sandbox { fake_keys, is_edit_saved, with_server }

with scenarios
with Keys, KeyChecks = fake_keys()

test "shipments that race can't spend the same money, or ship the same goods" {
  with_server(() => {
    (poor, small) = (new_order(admin(), [(30, 9)]), new_order(admin(), [(30, 2)]))
    _ = (poor.hold(70), small.hold(900))
    expect tasks.map_index(4, _ => poor.ship([(1, 1)]).status()).sorted() == [201, 201, 402, 402]
    expect tasks.map_index(4, _ => small.ship([(1, 1)]).status()).sorted() == [201, 201, 409, 409]
    expect poor.get().int_at("captured") == 60 and small.get().int_at("captured") == 60
  })
}

test "refunds that race can't return more than the line was given" {
  with_server(() => {
    order = new_order(admin(), [(50, 1)])
    _ = (order.hold(30), order.gift_card(20), order.ship([(1, 1)]))
    expect tasks.map_index(4, _ => order.refund(1, 20).status()).sorted() == [201, 201, 409, 409]
    expect order.get().int_at("refunded") == 40
  })
}

test "plans that race each other, their own repeats, a shipment and a forecast each happen whole" {
  with_server(() => {
    (order, keyed, shared) = (usual_order(), usual_order(), usual_order())
    expect tasks.map_index(3, _ => order.post("plans", usual_plan()).status()).sorted()
      == [201, 409, 409]

    forecast = keyed.post("forecast", usual_plan()).body
    repeats = tasks.map_index(3, _ => keyed.with_key("k").post("plans", usual_plan()))
    expect repeats.all(reply => reply.status() == 201 and reply.body == forecast)
    expect [order, keyed].all(each => each.get().int_at("methods.size") == 4)

    expected = shared.post("forecast", usual_plan()).body
    replies = simulate(only: [], () => tasks.map_index(3, at => match at {
      0 => shared.post("plans", usual_plan())
      1 => shared.ship([(3, 1)])
      else => shared.post("forecast", usual_plan())
    }))

    shown = shared.get()
    expect [(201, 409, 15_000, 4), (409, 201, 2000, 2)].has(
      (
        replies[0].status(),
        replies[1].status(),
        shown.int_at("captured"),
        shown.int_at("methods.size"),
      )
    )
    expect replies[2].body == expected or replies[2].text_at("code") == "not_open"
  })
}

test "a shipment that races its hold's expiry is captured in time, or refused" {
  with_server(() => {
    order = new_order(admin(), [(30, 1)])
    start = order.get().text_at("now")
    _ = order.hold(30, 60)
    replies = simulate(only: [], () => {
      tasks.map_index(2, at => if at == 0 { order.ship([(1, 1)]) } else { order.advance(60) })
    })

    shown = order.get()
    expect replies[1].body == shown.body
    if replies[0].status() == 201 {
      expect shown.text_at("lines.0.funding.0.at") == start
    } else {
      expect replies[0].status() == 402 and shown.int_at("methods.0.released") == 30
    }
  })
}

test "holds that race get their own numbers, a gift card is added once, and advances add up" {
  with_server(() => {
    order = new_order(admin(), [(100, 1)])
    _ = (order.hold(1, 3), order.hold(1, 4))
    expect tasks.map_index(3, _ => order.hold(10).int_at("method")).sorted() == [3, 4, 5]
    expect tasks.map_index(3, _ => order.gift_card(20).status()).sorted() == [201, 409, 409]
    expect tasks.map_index(3, _ => order.advance(1).status()) == [200, 200, 200]
    expect order.get().int_at("needs_hold.amount") == 49
  })
}

test "shipments that race a refund to a gift card spend it at most once" {
  with_server(() => {
    order = new_order(admin(), [(30, 3)])
    _ = (order.gift_card(30), order.ship([(1, 1)]))
    statuses = simulate(only: [], () => tasks.map_index(3, at => {
      if at == 0 { order.refund(1, 30).status() } else { order.ship([(1, 1)]).status() }
    }))

    expect [[201, 201, 402], [201, 402, 201], [201, 402, 402]].has([
      statuses[0],
      statuses[1],
      statuses[2],
    ])
    spent = 30 * statuses[1..].count(status => status == 201)
    expect order.get().int_at("methods.0.available") == 30 - spent
  })
}

test "a shipment that races the lowering of its hold comes first, or is refused" {
  with_server(() => {
    order = new_order(admin(), [(30, 1)])
    _ = order.hold(30)
    statuses = simulate(only: [], () => tasks.map_index(2, at => {
      if at == 0 { order.ship([(1, 1)]).status() } else { order.resize(1, 29).status() }
    }))

    shown = order.get()
    expect [(201, 409, 30, 30), (402, 200, 29, 0)].has(
      (statuses[0], statuses[1], shown.int_at("methods.0.amount"), shown.int_at("captured"))
    )
  })
}

test "resizes that race can't pass the limit, and one of them stands" {
  set_time_limit(5m)
  with_server(() => {
    order = new_order(admin(), [(30, 1)])
    _ = order.hold(30)
    expect is_edit_saved([
      "insert into resize select id, n, 1, 30, clock from orders, generate_series(1, 198) n",
    ])

    statuses = tasks.map_index(4, at => order.resize(1, at + 1).status())
    expect statuses.sorted() == [200, 200, 409, 409]
    expect statuses[order.get().int_at("methods.0.amount") - 1] == 200
  })
}
