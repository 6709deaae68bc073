// What any route's body may have.
import json
import keys { KeyChecks }
import server/scenarios { anonymous }
import server/test_db
import ./requests { add_developer, admin, new_order, plan_of, plan_routes, small_plan, visa }
import ./sandbox { fake_keys, with_server }

with scenarios
with Keys, KeyChecks = fake_keys()

// A body for each route that takes one, with all of the text that it can have.
const sample_bodies: List<(Text, Text)> = [
  ("/developers", `{"name":"ann"}`),
  ("/developers/:id/token", ""),
  ("/orders", `{"lines":[{"sku":"mug","unit_price":1,"quantity":1}]}`),
  ("/orders/:id/holds", `{"card":"visa","amount":1}`),
  ("/orders/:id/gift-cards", `{"code":"gift","amount":1}`),
  ("/orders/:id/resize", `{"method":1,"amount":1}`),
  ("/orders/:id/clock", `{"advance_seconds":1}`),
  ("/orders/:id/shipments", `{"items":[{"line":1,"quantity":1}]}`),
  ("/orders/:id/forecast", small_plan()),
  ("/orders/:id/plans", small_plan()),
  ("/orders/:id/refunds", `{"line":1,"amount":1}`),
]

type Affix = Text where it.char_count() <= 40

test "a name with a NUL is refused by its field, and one with another control character isn't" {
  with_server(() => {
    order = new_order(admin(), [(100, 1)])
    line = `"unit_price":1,"quantity":1}`
    for (path, body, field) in [
      ("/orders", "\{\"lines\":[\{\"sku\":\"mug\",{line},\{\"sku\":NAME,{line}]}", "lines[1].sku"),
      ("{order.path}/holds", `{"card":NAME,"amount":1}`, "card"),
      ("{order.path}/gift-cards", `{"code":NAME,"amount":1}`, "code"),
      ("/developers", `{"name":NAME}`, "name"),
    ] {
      before = test_db.read_rows()
      refused = admin().post(path, body.replace("NAME", `"a\u0000b"`))
      expect refused.status() == 400 and refused.text_at("error") == "{field}: can't have a NUL"
      expect refused.text_at("field") == field and test_db.read_rows() == before
      expect admin().post(path, body.replace("NAME", `"a\u0001b"`)).status() == 201
    }
  })
}

test "any text in any route's body is accepted, or else refused by its field for having a NUL" (
  start: Affix,
  has_nul: Bool,
  end: Affix,
) {
  text = "{start}{if has_nul { "\0" } else { "a" }}{end}"
  with_server(() => {
    for (method, route) in scenarios.served_routes() {
      expect method == "GET" or sample_bodies.any(((sampled, _)) => sampled == route)
    }

    for (route, body) in sample_bodies {
      parts = body.split('"').list()
      for at in 3..parts.size by 2 {
        if parts[at - 1] != ":" { continue }  // It's a field's name.
        sent = "{parts[..at].join("\"")}{json.quote(text)}{parts[at + 1..].join("\"")}"
        reply = admin().post(route.replace("/orders/:id", new_order(admin(), [(1, 1)]).path), sent)
        if text.contains("\0") {
          expect reply.status() == 400 and reply.text_at("error").ends_with("can't have a NUL")
          expect reply.text_at("field").ends_with(parts[at - 2])
        } else {
          expect reply.status() is 200 | 201
        }
      }
    }
  })
}

test "a body may be 4 MiB for a plan, 256 KiB for an order and 64 KiB for a developer" {
  with_server(() => {
    order = new_order(admin(), [(10, 1)])
    for (path, body, most) in [
      ("{order.path}/plans", small_plan(), 4 << 20),
      ("{order.path}/holds", `{"card":"visa","amount":1}`, 256 << 10),
      ("/developers", `{"name":"ann"}`, 64 << 10),
    ] {
      expect admin().post(path, body.pad_end(most + 1)).status() == 413
      expect admin().post(path, body.pad_end(most)).status() == 201
    }
  })
}

test "a name may have 100 characters, however many bytes they take" {
  with_server(() => {
    order = new_order(admin(), [(1, 1)])
    body = `{"card":"NAME","amount":1}`
    expect order.post("holds", body.replace("NAME", "é".repeat(100))).status() == 201
    refused = order.post("holds", body.replace("NAME", "é".repeat(101)))
    expect refused.status() == 400 and refused.text_at("field") == "card"
    expect refused.text_at("error") == "card: must have 1 to 100 characters"
  })
}

test "a forecast and a plan need a token, and a forecast's body may be 4 MiB too" {
  with_server(() => {
    order = new_order(add_developer("ann"), [(1000, 1)])
    plan = plan_of([(0, 1, 1)], visa)
    for route in plan_routes {
      expect anonymous().post("{order.path}/{route}", plan).status() == 401
    }

    expect order.post("forecast", plan.pad_end(4 << 20)).status() == 200
    expect order.post("forecast", plan.pad_end((4 << 20) + 1)).status() == 413
  })
}
