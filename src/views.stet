// What the API shows of an order.
import json { Json }
import server/row_ids { Id }
import ./access { Orders }
import ./order { Kind, Line, Method, Order }

pub data OrderView {
  id: Id<Orders>,
  now: Moment,
  total: Int,
  lines: List<LineView>,
  methods: List<MethodView>,
}

pub OrderView is Json

// These are part of the order, so its id covers their text.
pub OrderView is row_ids.Searchable {
  skip lines
  skip methods
}

pub data LineView { line: Int, sku: Text, unit_price: Int, quantity: Int }

pub type Status = open | expired

pub data MethodView {
  method: Int,
  kind: Kind,
  label: Text,
  amount: Int,
  expires_at: Moment?,
  status: Status,
}

pub MethodView is Json { writes_null = true }
pub MethodView is row_ids.Searchable { skip label }  // A method is never deleted.

pub fn of_order(order: Order) -> OrderView {
  OrderView {
    id: Id<Orders>(order.id),
    now: order.now,
    total: order.total(),
    lines: order.lines.map(line => of_line(line)),
    methods: order.methods.map(method => of_method(order, method)),
  }
}

fn of_line(line: Line) -> LineView {
  LineView {
    line: line.number,
    sku: line.sku,
    unit_price: line.unit_price,
    quantity: line.quantity,
  }
}

pub fn of_method(order: Order, method: Method) -> MethodView {
  MethodView {
    method: method.number,
    kind: method.kind,
    label: method.label,
    amount: method.amount,
    expires_at: method.expires_at,
    status: if method.has_expired(order.now) { :expired } else { :open },
  }
}
