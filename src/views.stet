// What the API shows of an order.
import json { Json }
import server/row_ids { Id }
import ./access { Orders }
import ./order { Line, Order }

pub data OrderView { id: Id<Orders>, now: Moment, total: Int, lines: List<LineView> }
pub OrderView is Json

// These are part of the order, so its id covers their text.
pub OrderView is row_ids.Searchable { skip lines }

pub data LineView { line: Int, sku: Text, unit_price: Int, quantity: Int }

pub fn of_order(order: Order) -> OrderView {
  OrderView {
    id: Id<Orders>(order.id),
    now: order.now,
    total: order.total(),
    lines: order.lines.map(line => of_line(line)),
  }
}

fn of_line(line: Line) -> LineView {
  LineView {
    line: line.number,
    sku: line.sku,
    unit_price: line.unit_price,
    quantity: line.quantity,
  }
}
