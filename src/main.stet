// A sandbox in which developers rehearse orders that ship in pieces and are paid in several ways.
// Any number of copies can share the database. NOTES.md lists the rules that must always hold.

must only panic explicitly

import cores
import keys
import settings
import system
import server/config
import server/db { Db, Tx }
import server/http
import server/slots { SlotTable, Slots }
import ./access { Role }
import ./database
import ./developers
import ./ledger
import ./plan_routes
import ./refusals
import ./routes

// Only these functions write to the database, so no route can change an order without its lock,
// or without proving that the order keeps its rules.
claim never uses Db.write except [
  ledger.add_order,
  ledger.Locked.set_clock,
  ledger.Locked.add_method,
  ledger.Locked.add_shipment,
  ledger.Locked.add_refund,
  ledger.Locked.add_resize,
  ledger.Locked.carry_out,
  developers.add_developer,
  developers.replace_token,
]

// Each lock has its own copy of the order, so with two, both could spend the same hold and still
// keep the rules. A handler may take only one, and has to be listed here to take any.
claim before ledger.lock inside routes.advance_clock,
    routes.add_hold,
    routes.add_gift_card,
    routes.resize_hold,
    routes.add_shipment,
    routes.add_refund,
    plan_routes.carry_out {
  ledger.lock never called
}

fn add_routes(edit router: http.Router<Text>) {
  // A body may be 64 KiB, unless its route asks for more.
  router.with(http.Options { max_body: 64 << 10 }, group => {
    developers.add_routes(edit group)
    routes.add_routes(edit group)
    plan_routes.add_routes(edit group)
  })

  router.health("/healthz", () => true)
}

// HOSTS lists the names that the server answers to, and DATABASE_URL names the database.
fn main() {
  system.private_file_modes()  // so that this machine's other users can't read what it saves
  host = settings.host("HOST") else "127.0.0.1"
  port = settings.port("PORT") else 8080
  admin_token = Keys.get("ADMIN_TOKEN") else fail config.invalid("ADMIN_TOKEN", "it isn't set")
  if not keys.has_min_size(admin_token, 16) {
    fail config.invalid("ADMIN_TOKEN", "it's under 16 bytes, so it could be guessed")
  }

  http_config = http.Config { max_body: plan_routes.max_body, staff_role: Int(Role.admin) }

  // Check the settings first, since a migration can't be undone.
  http_config.validate(host)

  // No rule spans two orders, and `ledger.lock` has the writes to one order take turns.
  var opened = db.open_from_settings(db.all_read_committed())
  opened.migrate<database.Migrations>()

  // Up to four cores serve requests. They share what's created above, and the database's
  // connections. Each has its own copy of anything that's created inside this call.
  with Slots = SlotTable.new() {
    cores.each(config.core_count(port), _ => {
      with Db = opened {
        http.serve(
          host,
          port,
          http_config,
          request => access.sign_in(request, admin_token),
          refusals.reply,
          add_routes,
          order: plan_routes.TakeTurns {},
        )
      }
    })
  }
}
