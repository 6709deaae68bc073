// Databases that an older build saved, and older builds on today's database.
import error
import keys { KeyChecks }
import sql
import server/db { Schema }
import server/scenarios
import server/test_db
import ../database
import ../main
import ./replies { money_of, shares_at }
import ./requests { Rehearsal, admin }
import ./sandbox { fake_keys }

with scenarios
with Keys, KeyChecks = fake_keys()

// The migrations up to create_resize.
type BeforeResizes {}
BeforeResizes is Schema { steps = database.Migrations.steps[..30] }

// The database that a build with only the first `count` migrations makes. A build is refused if it
// lacks any of a database's `barriers`.
data Layout { barriers: List<List<Text?>> = [], columns: List<List<Text?>> = [] }

fn layout_after(count: Int) -> Layout {
  var layout = Layout {}
  test_db.run(main.main, database.Migrations.steps[..count], autostart: false, () => {
    layout.barriers = test_db.rows("select name from st_step where blocks_rollback order by name")
    layout.columns = test_db.rows("""
      select table_name, column_name from information_schema.columns
      where table_schema = 'public' order by table_name, column_name
      """)
  })

  layout
}

test "a hold that was saved before there were resizes can be resized, and captured in full" {
  old_rows: List<Sql> = [
    """
      insert into orders values (1, 1, '2027-01-01Z');
      insert into line values (1, 1, 'mug', 10, 3);
      insert into method values (1, 1, 'hold', 'visa', 15, '2027-01-08Z');
      with sent as (insert into shipped values (1, 1, 1, 1, '2027-01-01Z'))
      insert into capture values (default, 1, 1, 1, 1, 10, '2027-01-01Z')
      """,
  ]

  test_db.run(main.main, BeforeResizes.steps, inserts: old_rows, () => {
    order = Rehearsal { client: admin(), path: "/orders/1" }
    expect money_of(order.resize(1, 30)) == [30, 20, 10, 0]
    expect shares_at(order.ship([(1, 2)]), "captures") == [(1, 20)]
  })
}

test "a build from before resizes won't start on a database that this one has opened" {
  // The first build that had resizes saved these, and didn't keep any older one out.
  old_rows: List<Sql> = [
    """
      update st_step set blocks_rollback = false;
      insert into orders values (1, 1, '2027-01-01Z');
      insert into line values (1, 1, 'mug', 1000, 9);
      insert into method values (1, 1, 'hold', 'visa', 9000, '2027-01-08Z');
      insert into resize values (1, 1, 1, 1000, '2027-01-01Z')
      """,
  ]

  test_db.run(main.main, database.Migrations.steps, inserts: old_rows, () => {
    shown = admin().get("/orders/1")
    expect shown.int_at("methods.0.available") == 1000 and shown.int_at("needs_hold.amount") == 8000
    with db.Pool = db.new_pool() {
      var older = test_db.of_scene()
      expect older.migrate<BeforeResizes>() fails error.Error { status: 500, .. }
    }
  })
}

test "every older build that can still start knows each of today's tables and columns" {
  count = database.Migrations.steps.size
  today = layout_after(count)
  for known in reverse 1..count {
    older = layout_after(known)
    if older.barriers != today.barriers { break }
    expect today.columns.filter(column => not older.columns.has(column)) == []
  }
}
