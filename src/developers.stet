// The admin adds developers, and hands out their tokens.
import error
import json { Json }
import server/auth
import server/db { Tx }
import server/http { Staff }
import server/row
import server/verbs { Verbs }
import ./access
import ./limits { Label }

pub fn add_routes(edit router: http.Router<Text>) {
  // A token is never stored, so a retry can't be sent the same one.
  router.change("POST /developers", add_developer, key: :ignored)
  router.change("POST /developers/:id/token", replace_token, key: :ignored)
}

data NewDeveloper is Json { name: Label }

fn add_developer(admin: Staff<Text>, edit tx: Tx, new: NewDeveloper) -> http.Response {
  token = auth.new_token()
  id = row.required(tx.execute_one<Int>("""
    insert into {access.developers(admin)} (name, token_hash) values ({new.name}, {token.hash})
    returning id
    """))
  http.json(201, json.object().put("id", id).finish()).with_token("token", token)
}

// The developer's last token stops working. `must_change` fails with 404 if no row matches.
fn replace_token(admin: Staff<Text>, edit tx: Tx, id: Int) -> http.Response {
  if id == access.admin_id {
    fail error.conflict(
      "To replace the admin's token, change ADMIN_TOKEN and restart.",
      code: "admin_token_is_a_setting",
    )
  }

  token = auth.new_token()
  tx.must_change("update {access.developers(admin)} set token_hash = {token.hash} where id = {id}")
  http.json_with_token(201, "token", token)
}
