// The routes for orders, other than those in src/plan_routes.stet.
import json { Json }
import sql { Row }
import server/db { Db, Page, Tx }
import server/http { Created, SignedIn }
import server/owned
import server/verbs { Verbs }
import ./access
import ./ledger { Locked }
import ./limits { Label, Seconds, max_lines, usual_hold_seconds }
import ./order { Amount, Kind, Line, Mark, Price, Quantity, hold_kind }
import ./refunding
import ./refusals
import ./resizing
import ./shipping { Items }
import ./views { MethodView, OrderView, RefundView, ShipmentView }

// A `change` is one transaction. If it's sent again with the same idempotency-key header, it gets
// the first reply.
pub fn add_routes(edit router: http.Router<Text>) {
  // The largest order is 130 KB of escaped JSON, and its longest trail takes about 0.1 s to show.
  router.with(http.Options { max_body: 256 << 10, cpu: 1s }, group => {
    group.change("POST /orders", add_order)
    group.read("GET /orders", list_orders)
    group.query("GET /orders/:id", show_order)
    group.change_then("POST /orders/:id/clock", advance_clock, show_advanced)
    group.change("POST /orders/:id/holds", add_hold)
    group.change("POST /orders/:id/gift-cards", add_gift_card)
    group.change("POST /orders/:id/resize", resize_hold)
    group.change("POST /orders/:id/shipments", add_shipment)
    group.change("POST /orders/:id/refunds", add_refund)
  })
}

// ## Orders

data NewLine { sku: Label, unit_price: Price, quantity: Quantity }
type NewLines = List<NewLine> where 1 <= it.size <= max_lines
data NewOrder is Json { lines: NewLines }

fn add_order(developer: SignedIn<Text>, edit tx: Tx, new: NewOrder) -> Created<OrderView> {
  var lines = List<Line>()
  for at, line in new.lines {
    lines.push(Line {
      number: at + 1,
      sku: line.sku,
      unit_price: line.unit_price,
      quantity: line.quantity,
    })
  }

  Created(views.of_order(ledger.add_order(edit tx, developer, lines)))
}

data Listed is Json { id: Int, now: Moment }
Listed is Row { now as "clock" }

fn list_orders(developer: SignedIn<Text>, paging: owned.Wanted<100>) -> Page<Listed> {
  db.page<Listed>(access.orders(developer), "id", paging.page())
}

fn show_order(developer: SignedIn<Text>, edit tx: Tx, id: Int) -> OrderView {
  views.of_order(ledger.load(edit tx, developer, id))
}

// ## The clock

data Advance is Json { advance_seconds: Seconds }

// The reply is the whole order, which can be megabytes, so only a mark is kept for retries.
fn advance_clock(
  developer: SignedIn<Text>,
  edit tx: Tx,
  id: Int,
  by: Advance,
) -> http.Noted<db.NoNote, Mark> {
  var locked = ledger.lock(edit tx, developer, id)
  now = refusals.checked_time(locked.order.now, by.advance_seconds)
  locked.set_clock(edit tx, now)
  http.Noted { note: (), reply: locked.order.mark() }
}

fn show_advanced(developer: SignedIn<Text>, edit tx: Tx, mark: Mark) -> OrderView? {
  views.of_order(ledger.load_as_of(edit tx, developer, mark))
}

// ## Holds and gift cards

data NewHold is Json {
  card: Label,
  amount: Amount,
  expires_in_seconds: Seconds = usual_hold_seconds,
  single_capture: Bool = false,
}

fn add_hold(developer: SignedIn<Text>, edit tx: Tx, id: Int, new: NewHold) -> Created<MethodView> {
  var locked = ledger.lock(edit tx, developer, id)
  kind = hold_kind(new.single_capture)
  Created(add_method(edit tx, edit locked, kind, new.card, new.amount, new.expires_in_seconds))
}

data NewGiftCard is Json { code: Label, amount: Amount, expires_in_seconds: Seconds? = none }

fn add_gift_card(
  developer: SignedIn<Text>,
  edit tx: Tx,
  id: Int,
  new: NewGiftCard,
) -> Created<MethodView> {
  var locked = ledger.lock(edit tx, developer, id)
  Created(
    add_method(edit tx, edit locked, :gift_card, new.code, new.amount, new.expires_in_seconds)
  )
}

fn add_method(
  edit tx: Tx,
  edit locked: Locked,
  kind: Kind,
  label: Str,
  amount: Amount,
  lifetime: Seconds?,
) -> MethodView {
  method = refusals.checked_method(locked.order, kind, label, amount, lifetime)
  locked.add_method(edit tx, method)
  views.of_method(locked.order, method.number)
}

data NewSize is Json { method: Int, amount: Amount }

fn resize_hold(developer: SignedIn<Text>, edit tx: Tx, id: Int, new: NewSize) -> MethodView {
  claim never uses Db.write except [Locked.add_resize]

  var locked = ledger.lock(edit tx, developer, id)
  refusals.check_room_for_resize(locked.order)
  resize = resizing.resize(locked.order, new.method, new.amount) catch refusal {
    fail refusals.of_resize(new.method, refusal)
  }

  locked.add_resize(edit tx, resize)
  views.of_method(locked.order, resize.method)
}

// ## Shipments

data NewShipment is Json { items: Items }

fn add_shipment(
  developer: SignedIn<Text>,
  edit tx: Tx,
  id: Int,
  new: NewShipment,
) -> Created<ShipmentView> {
  var locked = ledger.lock(edit tx, developer, id)
  refusals.check_room_for_shipment(locked.order)
  shipment = shipping.ship(locked.order, new.items) catch refusal {
    fail refusals.of_shipment(locked.order, refusal)
  }

  locked.add_shipment(edit tx, shipment)
  Created(views.of_shipment(locked.order, shipment))
}

// ## Refunds

data NewRefund is Json { line: Int, amount: Amount }

fn add_refund(
  developer: SignedIn<Text>,
  edit tx: Tx,
  id: Int,
  new: NewRefund,
) -> Created<RefundView> {
  var locked = ledger.lock(edit tx, developer, id)
  refusals.check_room_for_refund(locked.order)
  entries = refunding.refund(locked.order, new.line, new.amount) catch refusal {
    fail refusals.of_refund(new.line, refusal)
  }

  locked.add_refund(edit tx, entries)
  Created(views.of_refund(entries))
}
