// Loads and saves orders.
import error
import sql { Row }
import server/db { Tx }
import server/http { SignedIn }
import server/row
import ./access
import ./audit
import ./order { Entry, Line, Method, Order, Shipped }
import ./shipping { Shipment }

data Header is Row { id: Int, clock: Moment }

// Someone else's order gets 404, as if it didn't exist.
pub fn load(edit tx: Tx, developer: SignedIn<Text>, id: Int) -> Order {
  header = error.found(tx.find<Header>(access.orders(developer), id))
  order = Order {
    id,
    now: header.clock,
    lines: tx.all<Line>(
      "select * from {access.lines(developer)} where order_id = {id} order by number"
    ),
    methods: tx.all<Method>(
      "select * from {access.methods(developer)} where order_id = {id} order by number"
    ),
    shipped: tx.all<Shipped>(
      "select * from {access.shipped(developer)} where order_id = {id} order by shipment, line"
    ),
    captures: tx.all<Entry>(
      "select * from {access.captures(developer)} where order_id = {id} order by id"
    ),
    refunds: tx.all<Entry>(
      "select * from {access.refunds(developer)} where order_id = {id} order by id"
    ),
  }

  if not audit.passes(order.lines, order.methods, order.shipped, order.captures, order.refunds) {
    fail error.other("order {id}'s saved history breaks a rule")
  }

  order
}

// Every write to an order needs one of these, so they take turns, and what a handler has checked
// is still true when it commits.
pub check Locked { pub readonly order: Order, developer: read SignedIn<Text> }

pub fn lock(edit tx: Tx, developer: SignedIn<Text>, id: Int) -> Locked {
  _ = error.found(tx.find_for_update<Header>(access.orders(developer), id))
  Locked { order: load(edit tx, developer, id), developer }
}

// The order's clock starts at the real time, to the second.
pub fn add_order(edit tx: Tx, developer: SignedIn<Text>, lines: [Line]) -> Order {
  header = row.required(tx.execute_one<Header>("""
    insert into {access.orders(developer)} (clock) values (date_trunc('second', now()))
    returning id, clock
    """))
  _ = tx.insert_all(access.lines(developer).under_parent(header.id), lines)
  Order { id: header.id, now: header.clock, lines }
}

pub fn Locked.set_clock(self, edit tx: Tx, now: Moment) {
  tx.must_change("update {access.orders(@developer)} set clock = {now} where id = {@order.id}")
}

pub fn Locked.add_method(self, edit tx: Tx, method: Method) {
  tx.insert(access.methods(@developer).under_parent(@order.id), method)
}

pub fn Locked.add_shipment(self, edit tx: Tx, shipment: Shipment) {
  _ = tx.insert_all(access.shipped(@developer).under_parent(@order.id), shipment.shipped)
  _ = tx.insert_all(access.captures(@developer).under_parent(@order.id), shipment.captures)
}

pub fn Locked.add_refund(self, edit tx: Tx, entries: [Entry]) {
  _ = tx.insert_all(access.refunds(@developer).under_parent(@order.id), entries)
}
