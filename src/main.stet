// Credits institutes for the detector components that they promised, as batches pass acceptance.
// Any number of copies can share the database. NOTES.md has the rules that must always hold.

import cores
import keys
import settings
import system
import tasks
import server/config
import server/db { Db, Tx }
import server/http
import ./acceptances
import ./access
import ./accounts
import ./amendments
import ./balances
import ./batches
import ./collaboration
import ./components
import ./corrections
import ./credits
import ./database
import ./entries
import ./hold_ups
import ./ledger
import ./payments
import ./queries

// Only these handlers change the ledger, so their claims cover any route that's added later.
claim never uses ledger.accept except [acceptances.inspect]
claim never uses ledger.write_off except [acceptances.inspect]
claim never uses ledger.amend except [amendments.approve]
claim never uses ledger.restate except [corrections.approve]
claim never uses entries.Entry.correct except [corrections.approve]
claim never uses ledger.open except [components.add_component]

claim never uses access.shares_for_ledger except [
  ledger.open,
  ledger.accept,
  ledger.write_off,
  ledger.amend,
  ledger.restate,
]

fn add_routes(edit router: http.Router<Text>) {
  accounts.add_routes(edit router)
  collaboration.add_routes(edit router)
  components.add_routes(edit router)
  batches.add_routes(edit router)
  acceptances.add_routes(edit router)
  amendments.add_routes(edit router)
  balances.add_routes(edit router)
  payments.add_routes(edit router)
  corrections.add_routes(edit router)
  credits.add_routes(edit router)
  hold_ups.add_routes(edit router)
  router.health("/healthz", can_reach_database)
}

const lists = accounts.lists
  + collaboration.lists
  + components.lists
  + batches.lists
  + acceptances.lists
  + amendments.lists
  + balances.lists
  + payments.lists
  + corrections.lists
  + credits.lists
  + hold_ups.lists

// A database that has gone silent would otherwise keep the check waiting.
fn can_reach_database() -> Bool {
  _ = tasks.limit_waits(3s, () => db.one<Int>("select 1")) catch _ { return false }
  true
}

// HOSTS lists the names that the server answers to, and DATABASE_URL names the database.
pub fn main() {
  system.private_file_modes()  // so that this machine's other users can't read what it saves
  host = settings.host("HOST") else "127.0.0.1"
  port = settings.port("PORT") else 8080
  admin_token = Keys.get("ADMIN_TOKEN") else fail config.invalid("ADMIN_TOKEN", "it isn't set")
  if not keys.has_min_size(admin_token, 16) {
    fail config.invalid("ADMIN_TOKEN", "it's under 16 bytes, so it could be guessed")
  }

  http_config = http.Config { max_body: 65_536 }

  // Check the settings first, since a migration can't be undone.
  http_config.validate(host)

  // Transactions behave as if they ran one at a time, across all copies of the server. So what a
  // handler has checked is still true when it commits.
  var opened = db.open_from_settings(db.all_serializable())
  opened.migrate<database.Migrations>()

  // Up to four cores serve requests. They share what's created above, and the database's
  // connections. Each has its own copy of anything that's created inside this call
  // (`stet doc SERVICE.cores`).
  cores.each(config.core_count(port), _ => {
    with Db = opened {
      http.serve(
        host,
        port,
        http_config,
        request => access.sign_in(request, admin_token),
        http.json_errors,
        add_routes,
        order: queries.Strict { lists },
      )
    }
  })
}
