// The tables. Every statement in the program is checked against them.
import server/db
import server/idempotency_sql

pub type Migrations {}

// At startup the server runs any of these that it hasn't run before. To change a table, add a step
// at the end, and never edit one that has run.
pub Migrations is db.Schema {
  steps = [
    // Another app has another id, so neither starts on the other's database.
    db.app_id("794ade91a4d4ebc6"),
    idempotency_sql.create_table,
    db.step(
      "create_developer",
      """
        create table developer (
          id bigserial primary key,
          name text not null,
          token_hash bytea unique);
        insert into developer (name) values ('admin')
        """,
    ),
  ]
}
