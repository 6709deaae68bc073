// The database's own rules, tried with rows that are saved behind the server's back.
import keys { KeyChecks }
import server/scenarios
import server/test_db
import ./requests { admin, new_order }
import ./sandbox { fake_keys, is_edit_saved, with_server }

with scenarios
with Keys, KeyChecks = fake_keys()

// Saves a shipment of order 1's first line, with one capture.
fn is_forged_shipment_saved(quantity: Int, method: Int, amount: Int) -> Bool {
  is_edit_saved([
    "insert into shipped select id, 9, 1, {quantity}, clock from orders",
    """
      insert into capture (order_id, event, line, method, amount, at)
      select id, 9, 1, {method}, {amount}, clock from orders
      """,
  ])
}

fn is_forged_refund_saved(method: Int, amount: Int) -> Bool {
  is_edit_saved([
    """
      insert into refund (order_id, event, line, method, amount, at)
      select id, 9, 1, {method}, {amount}, clock from orders
      """,
  ])
}

// Saves order 1's next resize, at some seconds from its clock.
fn is_forged_resize_saved(method: Int, amount: Int, seconds: Int = 0) -> Bool {
  offset = Duration.from_seconds(seconds)
  is_edit_saved([
    """
      insert into resize
      select id, (select count(*) + 1 from resize), {method}, {amount}, clock + {offset} from orders
      """,
  ])
}

// Saves a capture at some seconds from order 1's clock, and then advances that.
fn is_timed_capture_saved(method: Int, seconds: Int, advance: Int) -> Bool {
  (offset, moved) = (Duration.from_seconds(seconds), Duration.from_seconds(advance))
  is_edit_saved([
    "insert into shipped select id, 1, 1, 1, clock + {offset} from orders",
    """
      insert into capture (order_id, event, line, method, amount, at)
      select id, 1, 1, {method}, 10, clock + {offset} from orders
      """,
    "update orders set clock = clock + {moved}",
  ])
}

test "the database itself refuses a capture that breaks a rule" {
  with_server(() => {
    order = new_order(admin(), [(10, 5)])
    _ = (order.hold(10, 60, is_single: true), order.hold(99, 70), order.hold(19), order.hold(99))
    _ = (order.ship([(1, 1)]), order.advance(70))
    expect not is_forged_shipment_saved(1, 2, 10)  // expired
    expect not is_forged_shipment_saved(2, 3, 20)  // more than the hold
    expect not is_forged_shipment_saved(1, 4, 9)   // not fully funded
    expect not is_forged_shipment_saved(5, 4, 50)  // more than was ordered
    expect is_forged_shipment_saved(1, 4, 10)
  })
}

test "the database itself refuses a second capture of a single-capture hold" {
  with_server(() => {
    order = new_order(admin(), [(10, 5)])
    _ = (order.hold(99, is_single: true), order.ship([(1, 1)]), order.hold(99, is_single: true))
    expect not is_forged_shipment_saved(1, 1, 10)
    expect is_forged_shipment_saved(1, 2, 10)
  })
}

test "the database itself refuses a refund beyond a method's part, or spending a hold's refund" {
  with_server(() => {
    order = new_order(admin(), [(10, 2), (10, 1)])
    _ = (order.hold(10), order.gift_card(10), order.ship([(1, 1), (2, 1)]), order.refund(1, 4))
    expect not is_forged_refund_saved(2, 1)  // It funded the other line.
    expect not is_forged_refund_saved(1, 7)
    expect is_forged_refund_saved(1, 6)
    expect not is_forged_shipment_saved(1, 1, 10) and not is_forged_shipment_saved(1, 2, 10)
  })
}

test "the database itself holds captures to a hold's last resize, and the order shows that" {
  with_server(() => {
    order = new_order(admin(), [(10, 5)])
    _ = (order.hold(15), order.hold(99), order.ship([(1, 1)]))
    expect not is_forged_resize_saved(1, 9)
    expect is_forged_resize_saved(1, 99) and is_forged_resize_saved(1, 29)
    expect is_forged_resize_saved(2, 19)
    expect order.get().int_at("methods.0.amount") == 29
    expect order.get().int_at("needs_hold.amount") == 2
    expect not is_forged_shipment_saved(2, 1, 20) and not is_forged_shipment_saved(2, 2, 20)
    expect is_forged_shipment_saved(1, 1, 10)
  })
}

test "the database itself refuses to resize a gift card, or a hold that's expired or closed" {
  with_server(() => {
    order = new_order(admin(), [(10, 5)])
    _ = (order.hold(50, is_single: true), order.ship([(1, 1)]), order.gift_card(50))
    _ = (order.hold(50, 60), order.hold(50, 61, is_single: true), order.advance(60))
    for method in 1..=3 { expect not is_forged_resize_saved(method, 50) }
    expect not is_forged_resize_saved(3, 50, seconds: -1)
    expect is_forged_resize_saved(4, 50)
  })
}

test "the database itself takes a capture only at a time that its commit's clock passes through" {
  with_server(() => {
    order = new_order(admin(), [(10, 5)])
    _ = (order.hold(99, 60), order.hold(99, 70), order.advance(60))
    expect not is_timed_capture_saved(1, seconds: -1, advance: 0)  // before the hold expired
    expect not is_timed_capture_saved(2, seconds: -1, advance: 20)
    expect not is_timed_capture_saved(2, seconds: 1, advance: 0)
    expect not is_timed_capture_saved(2, seconds: 10, advance: 20)  // as the hold expires
    expect is_timed_capture_saved(2, seconds: 9, advance: 20)
  })
}

test "the database itself refuses to rewrite an order's history, or to turn back its clock" {
  with_server(() => {
    order = new_order(admin(), [(10, 2), (0, 1)])
    _ = (order.hold(99), order.hold(99), order.ship([(1, 1), (2, 1)]), order.refund(1, 4))
    expect not is_edit_saved(["update line set quantity = 3"])
    expect not is_edit_saved(["update method set expires_at = expires_at - interval '1 day'"])
    expect not is_edit_saved(["update shipped set at = at + interval '1 day'"])
    expect not is_edit_saved(["update capture set method = 2"])
    expect not is_edit_saved(["update refund set amount = 11"])
    expect not is_edit_saved(["delete from shipped where line = 2"])
    expect not is_edit_saved(["delete from refund"])
    expect not is_edit_saved([
      "delete from capture",
      """
        insert into capture (order_id, event, line, method, amount, at)
        select id, 1, 1, 2, 10, clock from orders
        """,
    ])

    expect not is_edit_saved(["update orders set clock = clock - interval '1 second'"])
    expect is_edit_saved(["update orders set clock = clock + interval '1 second'"])
  })
}

test "the database itself refuses to drop a line or a hold, or to swap a hold for an expired one" {
  with_server(() => {
    order = new_order(admin(), [(10, 1), (10, 1)])
    _ = (order.hold(99), order.hold(99), order.ship([(1, 1)]))
    expect not is_edit_saved(["delete from line where number = 2"])
    expect not is_edit_saved(["delete from method where number = 2"])
    expect not is_edit_saved([
      """
        with gone as (delete from method where number = 1 returning *)
        insert into method select order_id, number, kind, label, amount, '2001-01-01' from gone
        """,
    ])
  })
}

// It finds the tables itself, so a new one is covered once this order has a row in it. Each table
// has a row that no other refers to, or a foreign key would hide a missing rule.
test "no row of any table under an order can be changed or deleted" {
  with_server(() => {
    order = new_order(admin(), [(10, 1), (0, 1), (10, 1)])
    _ = (order.hold(99), order.hold(99), order.ship([(1, 1), (2, 1)]), order.refund(1, 4))
    expect is_forged_resize_saved(2, 98)
    expect is_edit_saved([
      """
        do $$ declare name text; place tid; change text; begin
          create table unguarded (change text);
          set constraints all immediate;
          for name in select table_name from information_schema.columns
              where table_schema = 'public' and column_name = 'order_id' loop
            execute format('select min(ctid) from %I', name) into place;
            if place is null then insert into unguarded values ('no rows in ' || name); end if;
            for place in execute format('select ctid from %I', name) loop
              foreach change in array array['update %I set order_id = order_id', 'delete from %I'] loop
                begin
                  execute format(change || ' where ctid = %L', name, place);
                  insert into unguarded values (format(change, name));
                exception when integrity_constraint_violation then null;
                end;
              end loop;
            end loop;
          end loop;
        end $$
        """,
    ])

    expect test_db.rows("select distinct change from unguarded order by change") == []
  })
}

test "an order whose saved history breaks a rule is neither shown nor charged, and others go on" {
  with_server(() => {
    order = new_order(admin(), [(10, 5)])
    _ = order.hold(99)
    expect is_forged_shipment_saved(1, 1, 10)  // It's shipment 9, though there are no others.
    expect order.get().status() == 500 and order.ship([(1, 1)]).status() == 500
    expect new_order(admin(), [(10, 5)]).get().status() == 200
  })
}
