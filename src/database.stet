// The tables. Every statement in the program is checked against them.
import server/db
import server/db_rules
import server/idempotency_sql

pub type Migrations {}

// At startup the server runs any of these that it hasn't run before. To change a table, add a step
// at the end, and never edit one that has run.
pub Migrations is db.Schema {
  steps = [
    // Another app has another id, so neither starts on the other's database.
    db.app_id("794ade91a4d4ebc6"),
    idempotency_sql.create_table,
    db.step(
      "create_developer",
      """
        create table developer (
          id bigserial primary key,
          name text not null,
          token_hash bytea unique);
        insert into developer (name) values ('admin')
        """,
    ),
    db.step(
      "create_orders",
      """
        create table orders (
          id bigserial primary key,
          developer_id bigint not null references developer,
          clock timestamptz not null);
        create index orders_by_developer on orders (developer_id, id);
        create table line (
          order_id bigint not null references orders,
          number bigint not null,
          sku text not null,
          unit_price bigint not null check (unit_price >= 0),
          quantity bigint not null check (quantity > 0),
          primary key (order_id, number))
        """,
    ),
    db.step(
      "create_method",
      """
        create table method (
          order_id bigint not null references orders,
          number bigint not null,
          kind text not null check (kind in ('hold', 'single_capture_hold', 'gift_card')),
          label text not null,
          amount bigint not null check (amount > 0),
          expires_at timestamptz check (expires_at is not null or kind = 'gift_card'),
          primary key (order_id, number))
        """,
    ),
    db_rules.on_update("clock_never_goes_back", "orders", "new.clock >= old.clock"),
  ]
}
