// The routes for orders.
import json { Json }
import sql { Row }
import server/db { Page, Tx }
import server/http { Created, SignedIn }
import server/owned
import server/verbs { Verbs }
import ./access
import ./ledger
import ./order { Line, Price, Quantity, max_lines }
import ./views { OrderView }

// A `change` is one transaction. If it's sent again with the same idempotency-key header, it gets
// the first reply.
pub fn add_routes(edit router: http.Router<Text>) {
  router.change("POST /orders", add_order)
  router.read("GET /orders", list_orders)
  router.query("GET /orders/:id", show_order)
}

type Label = Text where 1 <= it.char_count() <= 100

data NewLine { sku: Label, unit_price: Price, quantity: Quantity }
type NewLines = List<NewLine> where 1 <= it.size <= max_lines
data NewOrder is Json { lines: NewLines }

fn add_order(developer: SignedIn<Text>, edit tx: Tx, new: NewOrder) -> Created<OrderView> {
  var lines = List<Line>()
  for at, line in new.lines {
    lines.push(Line {
      number: at + 1,
      sku: line.sku,
      unit_price: line.unit_price,
      quantity: line.quantity,
    })
  }

  Created(views.of_order(ledger.add_order(edit tx, developer, lines)))
}

data Listed is Json { id: Int, now: Moment }
Listed is Row { now as "clock" }

fn list_orders(developer: SignedIn<Text>, paging: owned.Wanted<100>) -> Page<Listed> {
  db.page<Listed>(access.orders(developer), "id", paging.page())
}

fn show_order(developer: SignedIn<Text>, edit tx: Tx, id: Int) -> OrderView {
  views.of_order(ledger.load(edit tx, developer, id))
}
