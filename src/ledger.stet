// Loads and saves orders.
import error
import sql { Row }
import server/db { Tx }
import server/http { SignedIn }
import server/row
import ./access
import ./limits { max_methods }
import ./order {
  Entry, Line, Lines, Mark, Method, Methods, Order, Resize, Resizes, Shipment, Shipped,
  admits_refund, admits_resize, admits_shipment, max_total, sum_of,
}
import ./planning { Plan, Span }

data Header is Row { id: Int, clock: Moment }

// Someone else's order gets 404, as if it didn't exist.
pub fn load(edit tx: Tx, developer: SignedIn<Text>, id: Int) -> Order {
  header = error.found(tx.find<Header>(access.orders(developer), id))
  lines =
    tx.all<Line>("select * from {access.lines(developer)} where order_id = {id} order by number")
  methods = tx.all<Method>(
    "select * from {access.methods(developer)} where order_id = {id} order by number"
  )
  resizes = tx.all<Resize>(
    "select * from {access.resizes(developer)} where order_id = {id} order by number"
  )
  Order.restore(
    id,
    now: header.clock,
    lines: Lines.of(lines) else fail damaged(id),
    methods: Methods.of(methods) else fail damaged(id),
    shipped: tx.all<Shipped>(
      "select * from {access.shipped(developer)} where order_id = {id} order by shipment, line"
    ),
    captures: tx.all<Entry>(
      "select * from {access.captures(developer)} where order_id = {id} order by id"
    ),
    refunds: tx.all<Entry>(
      "select * from {access.refunds(developer)} where order_id = {id} order by id"
    ),
    resizes: Resizes.of(resizes) else fail damaged(id),
  ) else fail damaged(id)
}

pub fn load_as_of(edit tx: Tx, developer: SignedIn<Text>, mark: Mark) -> Order {
  load(edit tx, developer, mark.id).as_of(mark) else fail damaged(mark.id)
}

fn damaged(id: Int) -> error.Error { error.other("order {id}'s saved history breaks a rule") }

// Every write to an order needs one of these, so they take turns, and what a handler has checked
// is still true when it commits. Each write is made to `order` too, so it has to keep the rules.
pub unique type Locked { pub readonly order: Order, developer: read SignedIn<Text> }

pub fn lock(edit tx: Tx, developer: SignedIn<Text>, id: Int) -> Locked {
  _ = error.found(tx.find_for_update<Header>(access.orders(developer), id))
  Locked { order: load(edit tx, developer, id), developer }
}

// The order's clock starts at the real time, to the second.
pub fn add_order(edit tx: Tx, developer: SignedIn<Text>, lines: Lines) -> Order {
  header = row.required(tx.execute_one<Header>("""
    insert into {access.orders(developer)} (clock) values (date_trunc('second', now()))
    returning id, clock
    """))
  _ = tx.insert_all(access.lines(developer).under_parent(header.id), lines)
  Order(header.id, header.clock, lines)
}

pub fn Locked.set_clock(edit self, edit tx: Tx, now: Moment) {
  proved require now >= @order.now

  @order.set_clock(now)
  @save_clock(edit tx)
}

pub fn Locked.add_method(edit self, edit tx: Tx, method: Method) {
  proved require method.number == @order.methods.size + 1 <= max_methods

  @order.add_method(method)
  tx.insert(access.methods(@developer).under_parent(@order.id), method)
}

pub fn Locked.add_shipment(edit self, edit tx: Tx, shipment: Shipment) {
  proved require admits_shipment(@order, shipment)
  claim sum_of(shipment.captures) <= max_total

  @order.add_shipment(shipment)
  @save_shipments(edit tx, shipment.shipped, shipment.captures)
}

pub fn Locked.add_refund(edit self, edit tx: Tx, entries: [Entry]) {
  proved require admits_refund(@order, entries)

  @order.add_refund(entries)
  _ = tx.insert_all(access.refunds(@developer).under_parent(@order.id), entries)
}

pub fn Locked.add_resize(edit self, edit tx: Tx, resize: Resize) {
  proved require admits_resize(@order, resize)

  @order.add_resize(resize)
  tx.insert(access.resizes(@developer).under_parent(@order.id), resize)
}

// Plays the whole plan before it saves any of it, so a refusal writes nothing.
pub fn Locked.carry_out(edit self, edit tx: Tx, plan: Plan) -> Span {
  before = @order.mark()
  planning.Outcome { order, span } = take planning.play(@order, plan)
  @order = order

  // `add_method` doesn't share this statement, since its `insert` goes with the commit, and so
  // saves a round trip. A plan may have 100 holds, which this sends as one.
  _ = tx.insert_all(
    access.methods(@developer).under_parent(@order.id),
    @order.methods[before.methods..],
  )
  @save_shipments(edit tx, @order.shipped[before.shipped..], @order.captures[before.captures..])

  // This has to come last, since the database refuses a capture that's earlier than the clock.
  @save_clock(edit tx)
  span
}

// ## The statements that a plan shares with the steps that it's made of

fn Locked.save_shipments(self, edit tx: Tx, shipped: [Shipped], captures: [Entry]) {
  _ = tx.insert_all(access.shipped(@developer).under_parent(@order.id), shipped)
  _ = tx.insert_all(access.captures(@developer).under_parent(@order.id), captures)
}

fn Locked.save_clock(self, edit tx: Tx) {
  tx.must_change(
    "update {access.orders(@developer)} set clock = {@order.now} where id = {@order.id}"
  )
}
