// The requests that scenes send.
import json
import server/scenarios { Reply, TestClient, as_user }
import ./replies { moment_at }
import ./sandbox { admin_token }

// ## Callers

pub fn with_token(name: Str, token: Str) -> TestClient {
  as_user(name).with_header("authorization", "Bearer {token}")
}

pub fn admin() -> TestClient { with_token("admin", admin_token) }

pub fn add_developer(name: Str) -> TestClient {
  added = admin().post("/developers", json.object().put("name", name).finish())
  with_token(name, added.text_at("token"))
}

// ## Orders

// One order, and the developer who is rehearsing it.
pub data Rehearsal { client: TestClient, path: Text }

// Each line is a unit price and a quantity.
pub fn new_order(client: TestClient, lines: [(Int, Int)]) -> Rehearsal {
  sent = lines.map(((unit_price, quantity)) => {
    json.object()
      .put("sku", "{client.name}'s mug")
      .put("unit_price", unit_price)
      .put("quantity", quantity)
      .finish()
  })

  added = client.post("/orders", "\{\"lines\":[{sent.join(",")}]}")
  Rehearsal { client, path: "/orders/{added.int_at("id")}" }
}

pub fn Rehearsal.get(self) -> Reply { @client.get(@path) }

pub fn Rehearsal.post(self, part: Str, body: Str) -> Reply { @client.post("{@path}/{part}", body) }

pub fn Rehearsal.advance(self, seconds: Int) -> Reply {
  @post("clock", json.object().put("advance_seconds", seconds).finish())
}

pub fn Rehearsal.hold(self, amount: Int, seconds: Int = 1000, is_single: Bool = false) -> Reply {
  body = json.object()
    .put("card", "{@client.name}'s visa")
    .put("amount", amount)
    .put("expires_in_seconds", seconds)
    .put("single_capture", is_single)
  @post("holds", body.finish())
}

pub fn Rehearsal.gift_card(self, amount: Int, code: Str = "gift") -> Reply {
  @post("gift-cards", json.object().put("code", code).put("amount", amount).finish())
}

// Each item is a line and a quantity.
fn items_field(items: [(Int, Int)]) -> Text {
  sent = items.map(
    ((line, quantity)) => json.object().put("line", line).put("quantity", quantity).finish()
  )
  "\"items\":[{sent.join(",")}]"
}

pub fn Rehearsal.ship(self, items: [(Int, Int)]) -> Reply {
  @post("shipments", "\{{items_field(items)}}")
}

pub fn Rehearsal.refund(self, line: Int, amount: Int) -> Reply {
  @post("refunds", json.object().put("line", line).put("amount", amount).finish())
}

pub fn Rehearsal.resize(self, method: Int, amount: Int) -> Reply {
  @post("resize", json.object().put("method", method).put("amount", amount).finish())
}

pub fn Rehearsal.with_key(self, key: Str) -> Rehearsal {
  Rehearsal { client: @client.with_header("idempotency-key", key), path: @path }
}

pub const a_day = 86_400

// Two mugs, a lamp and two rugs, with a gift card of 1000 and a week's hold of 14000.
pub fn usual_order(is_single: Bool = false) -> Rehearsal {
  order = new_order(admin(), [(1500, 2), (8000, 1), (2000, 2)])
  _ = (order.gift_card(1000), order.hold(14_000, 7 * a_day, is_single))
  order
}

// ## Plans

// The routes that take a plan.
pub const plan_routes: List<Text> = ["forecast", "plans"]

pub const visa: Str = `{"card":"visa"}`

// Each shipment is its `after_seconds` and its items.
pub fn plan_body(shipments: [(Int, List<(Int, Int)>)], fresh_hold: Str?) -> Text {
  sent = shipments.map(((seconds, items)) => "\{\"after_seconds\":{seconds},{items_field(items)}}")
  terms = if fresh_hold is some(given) { ",\"fresh_hold\":{given}" } else { "" }
  "\{\"shipments\":[{sent.join(",")}]{terms}}"
}

// Each shipment is a day, a line and a quantity.
pub fn plan_of(shipments: [(Int, Int, Int)], fresh_hold: Str? = none) -> Text {
  plan_body(shipments.map(((day, line, quantity)) => (day * a_day, [(line, quantity)])), fresh_hold)
}

pub fn usual_plan(fresh_hold: Str? = some(visa)) -> Text {
  plan_of([(1, 1, 2), (7, 2, 1), (10, 3, 1), (14, 3, 1)], fresh_hold)
}

pub fn small_plan() -> Text { plan_of([(1, 1, 1)], visa) }

// Some days after the order's clock, as a reply writes it.
pub fn Rehearsal.day(self, number: Int) -> Text {
  json.encode(moment_at(@get(), "now") + 24h * number)
}

// Each fresh hold's method, amount and shipment, and its day counted from the order's clock.
pub fn Rehearsal.fresh_holds(self, reply: Reply) -> List<(Int, Int, Int, Int)> {
  now = moment_at(@get(), "now")
  List.filled_by(reply.int_at("fresh_holds.size"), at => {
    path = "fresh_holds.{at}"
    day = (moment_at(reply, "{path}.at") - now).seconds() / a_day
    (
      reply.int_at("{path}.method"),
      reply.int_at("{path}.amount"),
      reply.int_at("{path}.shipment"),
      day,
    )
  })
}
