// Developers and their tokens, and keeping them apart.
import keys { KeyChecks }
import server/access_test { Customer }
import server/scenarios { TestClient, anonymous }
import server/two_worlds
import ./requests {
  Rehearsal, add_developer, admin, new_order, plan_of, plan_routes, visa, with_token,
}
import ./sandbox { fake_keys, is_edit_saved, with_server }

with scenarios
with Keys, KeyChecks = fake_keys()

fn set_up_developer(name: Str) -> Customer {
  developer = add_developer(name)
  for _ in 0..2 {
    order = new_order(developer, [(100, 50)])
    _ = (order.hold(5000), order.ship([(1, 1)]), order.refund(1, 1), order.resize(1, 4000))
    for route in plan_routes { _ = order.post(route, plan_of([(0, 1, 1)], visa)) }
  }

  _ = developer.get("/orders?after={developer.get("/orders?limit=1").text_at("next")}")
  Customer { people: [developer] }
}

type DeveloperId = Int where 1 <= it <= 3
type FewIds = List<DeveloperId> where it.size <= 4

// ## Tokens

test "only the admin adds developers" {
  with_server(() => {
    expect anonymous().post("/developers", `{"name":"bo"}`).status() == 401
    expect add_developer("ann").post("/developers", `{"name":"bo"}`).status() == 403
  })
}

test "only the admin replaces a token, which ends the old one and keeps the orders" {
  with_server(() => {
    ann = add_developer("ann")
    order = new_order(ann, [(1, 1)])
    expect ann.post("/developers/2/token", "").status() == 403
    expect admin().post("/developers/3/token", "").status() == 404
    renewed = with_token("ann", admin().post("/developers/2/token", "").text_at("token"))
    expect order.get().status() == 401 and renewed.get(order.path).status() == 200
  })
}

test "the admin's own token is a setting, so no route issues another for the admin's orders" {
  with_server(() => {
    refused = admin().post("/developers/1/token", "")
    expect refused.status() == 409 and refused.text_at("code") == "admin_token_is_a_setting"
    expect not is_edit_saved(["update developer set token_hash = sha256('a token') where id = 1"])
  })
}

test "whoever's token is replaced, just one of all those ever issued reaches each order" (
  ids: FewIds,
) {
  with_server(() => {
    var clients: List<TestClient> = [admin(), add_developer("ann"), add_developer("bo")]
    orders = clients.map(client => new_order(client, [(1, 1)]))
    for id in ids {
      reply = admin().post("/developers/{id}/token", "")
      if reply.status() == 201 { clients.push(with_token("renewed", reply.text_at("token"))) }
    }

    for order in orders {
      expect clients.count(client => client.get(order.path).status() == 200) == 1
    }
  })
}

// ## Keeping developers apart

// This finds each route by itself, and fails if one developer can see or change another's data.
test "each route keeps developers apart" {
  set_time_limit(5m)
  access_test.run(with_server, set_up_developer, [
    :untested("/developers/*"),  // Only the admin can call these.
  ])
}

// An order's id comes from one counter, so the order exists in both worlds.
test "a developer can't tell what has happened to another's order" {
  set_time_limit(5m)
  two_worlds.run(with_server, worlds => {
    (ann, bo) = (add_developer("ann"), add_developer("bo"))
    (hers, his) = (new_order(ann, [(100, 5), (7, 1)]), new_order(bo, [(100, 5)]))
    _ = his.hold(300)
    _ = worlds.secretly(owner: ann, outsiders: [bo, admin(), anonymous()], () => {
      _ = (hers.gift_card(60), hers.with_key("k").hold(500), hers.ship([(1, 5)]))
      _ = (hers.refund(1, 30), hers.resize(2, 600))
      hers.advance(60)
    })

    // These would succeed on her order in one world, and fail in the other.
    intruder = Rehearsal { client: bo, path: hers.path }
    _ = (
      intruder.gift_card(60),
      intruder.ship([(2, 1)]),
      intruder.refund(1, 1),
      intruder.resize(2, 700),
    )
    for route in plan_routes { _ = intruder.post(route, plan_of([(0, 1, 1)], visa)) }
    _ = (his.with_key("k").gift_card(60), his.ship([(1, 1)]), his.refund(1, 1), his.resize(1, 400))
    for route in plan_routes { _ = his.post(route, plan_of([(0, 1, 1)], visa)) }
  })
}
