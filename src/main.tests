// These tests run the real server beside an empty database, on a simulated network and clock.
import json
import keys { FakeKeys }
import server/access_test { Customer }
import server/db { Schema }
import server/scenarios { Reply, TestClient, anonymous, as_user }
import server/test_db

with scenarios

const admin_token: Str = "the admin's token for tests"

// The test database accepts any client, so its password is empty.
with Keys, KeyChecks =
  FakeKeys.with_keys([("DATABASE_URL", "".bytes), ("ADMIN_TOKEN", admin_token.bytes)])

fn with_server(scene: fn()) { test_db.run(main, database.Migrations.steps, scene) }

fn with_token(name: Str, token: Str) -> TestClient {
  as_user(name).with_header("authorization", "Bearer {token}")
}

fn admin() -> TestClient { with_token("admin", admin_token) }

fn add_developer(name: Str) -> TestClient {
  added = admin().post("/developers", json.object().put("name", name).finish())
  with_token(name, added.text_at("token"))
}

// One order, and the developer who is rehearsing it.
data Rehearsal { client: TestClient, path: Text }

// Each line is a unit price and a quantity.
fn new_order(client: TestClient, lines: [(Int, Int)]) -> Rehearsal {
  sent = lines.map(((unit_price, quantity)) => {
    json.object()
      .put("sku", "{client.name}'s mug")
      .put("unit_price", unit_price)
      .put("quantity", quantity)
      .finish()
  })

  added = client.post("/orders", "\{\"lines\":[{sent.join(",")}]}")
  Rehearsal { client, path: "/orders/{added.int_at("id")}" }
}

fn Rehearsal.get(self) -> Reply { @client.get(@path) }

test "only the admin adds developers" {
  with_server(() => {
    expect anonymous().post("/developers", `{"name":"bo"}`).status() == 401
    expect add_developer("ann").post("/developers", `{"name":"bo"}`).status() == 403
  })
}

test "an order is saved with numbered lines, and listed for its developer alone" {
  with_server(() => {
    (ann, bo) = (add_developer("ann"), add_developer("bo"))
    order = new_order(ann, [(1500, 2), (0, 1), (400, 3)])
    shown = order.get()
    expect shown.int_at("total") == 4200
    expect shown.int_at("lines.2.line") == 3 and shown.int_at("lines.2.unit_price") == 400
    expect ann.get("/orders").int_at("items.size") == 1
    expect bo.get("/orders").int_at("items.size") == 0
    expect bo.get(order.path).status() == 404
  })
}

test "an order needs lines, with prices and quantities in range" {
  with_server(() => {
    for body in [
      `{"lines":[]}`,
      `{"lines":[{"sku":"","unit_price":1,"quantity":1}]}`,
      `{"lines":[{"sku":"a\u0000","unit_price":1,"quantity":1}]}`,
      `{"lines":[{"sku":"mug","unit_price":-1,"quantity":1}]}`,
      `{"lines":[{"sku":"mug","unit_price":1.5,"quantity":1}]}`,
      `{"lines":[{"sku":"mug","unit_price":100000001,"quantity":1}]}`,
      `{"lines":[{"sku":"mug","unit_price":1,"quantity":0}]}`,
    ] {
      expect admin().post("/orders", body).status() == 400
    }

    expect admin().get("/orders").int_at("items.size") == 0
  })
}

fn set_up_developer(name: Str) -> Customer {
  developer = add_developer(name)
  for _ in 0..2 { _ = new_order(developer, [(100, 50)]) }
  _ = developer.get("/orders?after={developer.get("/orders?limit=1").text_at("next")}")
  Customer { people: [developer] }
}

// This finds each route by itself, and fails if one developer can see or change another's data.
test "each route keeps developers apart" {
  set_time_limit(5m)
  access_test.run(with_server, set_up_developer, [
    :untested("/developers/*"),  // Only the admin can call these.
  ])
}
