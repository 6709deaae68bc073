// A scene runs the real server beside an empty database, on a simulated network and clock.
import keys { FakeKeys }
import sql
import server/db { Db }
import server/test_db
import ../database
import ../main

pub const admin_token: Str = "the admin's token for tests"

// The test database accepts any client, so its password is empty.
pub fn fake_keys(token: Str = admin_token) -> FakeKeys {
  FakeKeys.with_keys([("DATABASE_URL", "".bytes), ("ADMIN_TOKEN", token.bytes)])
}

pub fn with_server(scene: fn()) { test_db.run(main.main, database.Migrations.steps, scene) }

// Runs the statements in one transaction, behind the server's back.
pub fn is_edit_saved(statements: [sql.Statement]) -> Bool {
  with db.Pool = db.new_pool(), Db = test_db.of_scene() {
    db.transaction(tx => for statement in statements { tx.execute(statement) }) catch _ {
      return false
    }
  }

  true
}
