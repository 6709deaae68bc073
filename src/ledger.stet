// Loads and saves orders.
import error
import sql { Row }
import server/db { Tx }
import server/http { SignedIn }
import server/row
import ./access
import ./order { Line, Order }

data Header is Row { id: Int, clock: Moment }

// Someone else's order gets 404, as if it didn't exist.
pub fn load(edit tx: Tx, developer: SignedIn<Text>, id: Int) -> Order {
  header = error.found(tx.find<Header>(access.orders(developer), id))
  Order {
    id,
    now: header.clock,
    lines: tx.all<Line>(
      "select * from {access.lines(developer)} where order_id = {id} order by number"
    ),
  }
}

// The order's clock starts at the real time, to the second.
pub fn add_order(edit tx: Tx, developer: SignedIn<Text>, lines: [Line]) -> Order {
  header = row.required(tx.execute_one<Header>("""
    insert into {access.orders(developer)} (clock) values (date_trunc('second', now()))
    returning id, clock
    """))
  _ = tx.insert_all(access.lines(developer).under_parent(header.id), lines)
  Order { id: header.id, now: header.clock, lines }
}
