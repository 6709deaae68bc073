// The tables. Every statement in the program is checked against them.
import server/db
import server/db_rules
import server/idempotency_sql

pub type Migrations {}

// At startup the server runs any of these that it hasn't run before. To change a table, add a step
// at the end, and never edit one that has run.
pub Migrations is db.Schema {
  steps = [
    // Another app has another id, so neither starts on the other's database.
    db.app_id("794ade91a4d4ebc6"),
    idempotency_sql.create_table,
    db.step(
      "create_developer",
      """
        create table developer (
          id bigserial primary key,
          name text not null,
          token_hash bytea unique);
        insert into developer (name) values ('admin')
        """,
    ),
    db.step(
      "create_orders",
      """
        create table orders (
          id bigserial primary key,
          developer_id bigint not null references developer,
          clock timestamptz not null);
        create index orders_by_developer on orders (developer_id, id);
        create table line (
          order_id bigint not null references orders,
          number bigint not null,
          sku text not null,
          unit_price bigint not null check (unit_price >= 0),
          quantity bigint not null check (quantity > 0),
          primary key (order_id, number))
        """,
    ),
    db.step(
      "create_method",
      """
        create table method (
          order_id bigint not null references orders,
          number bigint not null,
          kind text not null check (kind in ('hold', 'single_capture_hold', 'gift_card')),
          label text not null,
          amount bigint not null check (amount > 0),
          expires_at timestamptz check (expires_at is not null or kind = 'gift_card'),
          primary key (order_id, number))
        """,
    ),
    db_rules.on_update("clock_never_goes_back", "orders", "new.clock >= old.clock"),
    db.step(
      "create_shipped",
      """
        create table shipped (
          order_id bigint not null references orders,
          shipment bigint not null,
          line bigint not null,
          quantity bigint not null check (quantity > 0),
          at timestamptz not null,
          primary key (order_id, line, shipment),
          foreign key (order_id, line) references line);
        create table capture (
          id bigserial primary key,
          order_id bigint not null references orders,
          event bigint not null,
          line bigint not null,
          method bigint not null,
          amount bigint not null check (amount > 0),
          at timestamptz not null,
          unique (order_id, line, event, method),
          foreign key (order_id, line, event) references shipped,
          foreign key (order_id, method) references method);
        create index capture_by_method on capture (order_id, method, event)
        """,
    ),

    // The proofs end where the rows are saved, so the database checks the same rules again.
    db_rules.always(
      "ships_within_order",
      "line",
      """
        quantity >= (select coalesce(sum(s.quantity), 0) from shipped s
          where s.order_id = line.order_id and s.line = line.number)
        """,
    ),
    db_rules.always(
      "shipment_is_funded",
      "shipped",
      """
        quantity * (select l.unit_price from line l
          where l.order_id = shipped.order_id and l.number = shipped.line)
        = (select coalesce(sum(c.amount), 0) from capture c
          where c.order_id = shipped.order_id and c.line = shipped.line and c.event = shipped.shipment)
        """,
    ),
    db_rules.always(
      "captures_within_amount",
      "method",
      """
        amount >= (select coalesce(sum(c.amount), 0) from capture c
          where c.order_id = method.order_id and c.method = method.number)
        """,
    ),
    db_rules.always(
      "single_capture_is_single",
      "method",
      """
        kind <> 'single_capture_hold' or 1 >= (select count(distinct c.event) from capture c
          where c.order_id = method.order_id and c.method = method.number)
        """,
    ),
    db_rules.on_insert(
      "captured_before_expiry",
      "capture",
      """
        new.at = (select o.clock from orders o where o.id = new.order_id)
        and not exists (select 1 from method m
          where m.order_id = new.order_id and m.number = new.method and m.expires_at <= new.at)
        """,
    ),
    db.step(
      "create_refund",
      """
        create table refund (
          id bigserial primary key,
          order_id bigint not null references orders,
          event bigint not null,
          line bigint not null,
          method bigint not null,
          amount bigint not null check (amount > 0),
          at timestamptz not null,
          unique (order_id, method, event),
          foreign key (order_id, line) references line,
          foreign key (order_id, method) references method);
        create index refund_by_line on refund (order_id, line, method)
        """,
    ),
    db_rules.on_insert(
      "refund_within_funding",
      "refund",
      """
        (select sum(r.amount) from refund r
          where r.order_id = new.order_id and r.line = new.line and r.method = new.method)
        <= (select coalesce(sum(c.amount), 0) from capture c
          where c.order_id = new.order_id and c.line = new.line and c.method = new.method)
        """,
    ),

    // What's refunded to a gift card can be spent again.
    db_rules.drop("captures_within_amount"),
    db_rules.always(
      "captures_within_balance",
      "method",
      """
        amount + (select coalesce(sum(r.amount), 0) from refund r
          where r.order_id = method.order_id and r.method = method.number and method.kind = 'gift_card')
        >= (select coalesce(sum(c.amount), 0) from capture c
          where c.order_id = method.order_id and c.method = method.number)
        """,
    ),

    // Expiry and refunds are only checked as rows are added, so what they rest on mustn't change.
    db_rules.on_update("line_is_final", "line", "false"),
    db_rules.on_update("method_is_final", "method", "false"),
    db_rules.on_update("shipped_is_final", "shipped", "false"),
    db_rules.on_update("capture_is_final", "capture", "false"),
    db_rules.on_update("refund_is_final", "refund", "false"),
    db_rules.on_delete("shipped_is_kept", "shipped", "false"),
    db_rules.on_delete("capture_is_kept", "capture", "false"),
    db_rules.on_delete("refund_is_kept", "refund", "false"),

    // A stored token would go on reaching the admin's orders after ADMIN_TOKEN was changed.
    db.step(
      "admin_has_no_stored_token",
      """
        update developer set token_hash = null where id = 1;
        alter table developer add constraint admin_has_no_stored_token
          check (id <> 1 or token_hash is null)
        """,
    ),

    // Deleting a line or a method would change a history too, as would putting another in its
    // place.
    db_rules.on_delete("line_is_kept", "line", "false"),
    db_rules.on_delete("method_is_kept", "method", "false"),

    // A plan captures at several times and moves the clock, all in one commit. So a capture has to
    // be no earlier than the clock as it's added, and no later than the clock at the commit. A rule
    // only sees the commit, which is why the first half is a trigger.
    db.step(
      "capture_is_not_backdated",
      """
        create function refuse_backdated_capture() returns trigger language plpgsql as $$ begin
          if exists (select 1 from added c join orders o on o.id = c.order_id where c.at < o.clock) then
            raise check_violation using message = 'a capture is earlier than its order''s clock';
          end if;
          return null;
        end $$;
        create trigger capture_is_not_backdated after insert on capture
          referencing new table as added for each statement execute function refuse_backdated_capture()
        """,
    ),
    db_rules.on_insert(
      "captured_by_now_and_before_expiry",
      "capture",
      """
        new.at <= (select o.clock from orders o where o.id = new.order_id)
        and not exists (select 1 from method m
          where m.order_id = new.order_id and m.number = new.method and m.expires_at <= new.at)
        """,
    ),
    db_rules.drop("captured_before_expiry"),

    // A method's row keeps the amount that it began with, and each resize is a row of its own. A
    // build that doesn't read those would show the wrong money, so it mustn't start.
    db.step(
      "create_resize",
      """
        create table resize (
          order_id bigint not null references orders,
          number bigint not null,
          method bigint not null,
          amount bigint not null check (amount > 0),
          at timestamptz not null,
          primary key (order_id, number),
          foreign key (order_id, method) references method);
        create index resize_by_method on resize (order_id, method, number)
        """,
    ).block_rollback(),
    db_rules.on_update("resize_is_final", "resize", "false"),
    db_rules.on_delete("resize_is_kept", "resize", "false"),
    db_rules.on_insert(
      "resized_while_live",
      "resize",
      """
        new.at = (select o.clock from orders o where o.id = new.order_id)
        and exists (select 1 from method m
          where m.order_id = new.order_id and m.number = new.method
            and m.kind <> 'gift_card' and new.at < m.expires_at
            and (m.kind = 'hold' or not exists (select 1 from capture c
              where c.order_id = new.order_id and c.method = new.method)))
        """,
    ),
    db_rules.always(
      "captures_within_latest_amount",
      "method",
      """
        coalesce((select z.amount from resize z
          where z.order_id = method.order_id and z.method = method.number
          order by z.number desc limit 1), amount)
        + (select coalesce(sum(r.amount), 0) from refund r
          where r.order_id = method.order_id and r.method = method.number and method.kind = 'gift_card')
        >= (select coalesce(sum(c.amount), 0) from capture c
          where c.order_id = method.order_id and c.method = method.number)
        """,
    ),
    db_rules.drop("captures_within_balance"),
  ]
}
