// A service that closes the holes in a marching band's show. NOTES.md lists the rules that must
// always hold. Any number of copies of one build can share the database.

import cores
import keys
import settings
import system
import server/config
import server/db { Db, Tx }
import server/http
import ./access { Role }
import ./accounts
import ./behind
import ./casting
import ./database
import ./queries
import ./records
import ./refusals
import ./reserves
import ./revisions
import ./sheet_routes
import ./shows
import ./stored_sheets

// A new route can't skip the test for a stale revision, or issue sheets without saving a drill.
claim never uses revisions.save except [revisions.create, revisions.revise]
claim never uses stored_sheets.issue except [revisions.save]

fn add_routes(edit router: http.Router<Text>) {
  accounts.add_routes(edit router)

  // Staff's routes read and check a whole drill, which takes seconds at the largest size.
  router.with(http.Options { cpu: 20s, memory: 1 << 30, time_limit: 2m }, group => {
    shows.add_routes(edit group)
    reserves.add_routes(edit group)
    casting.add_routes(edit group)
  })

  sheet_routes.add_routes(edit router)
  records.add_routes(edit router)
  behind.add_routes(edit router)
  router.health("/healthz", () => true)
}

// HOSTS lists the names that the server answers to, and DATABASE_URL names the database.
fn main() {
  system.private_file_modes()  // so that this machine's other users can't read what it saves
  host = settings.host("HOST") else "127.0.0.1"
  port = settings.port("PORT") else 8080
  admin_token = Keys.get("ADMIN_TOKEN") else fail config.invalid("ADMIN_TOKEN", "it isn't set")
  if not keys.has_min_size(admin_token, 16) {
    fail config.invalid("ADMIN_TOKEN", "it's under 16 bytes, so it could be guessed")
  }

  http_config = http.Config { max_body: 65_536, staff_role: Int(Role.staff) }

  // Check the settings first, since a migration can't be undone.
  http_config.validate(host)

  // What a handler has checked stays true because it holds the show's lock. If transactions were
  // serializable, small writes elsewhere would conflict with a large change on every try.
  var opened = db.open_from_settings(db.all_read_committed())

  // A change chooses and checks between two statements, which can take longer than the usual 3 s.
  // This leaves room for all of the CPU time that its route allows.
  opened.idle_transaction_timeout = 30s
  opened.migrate<database.Migrations>()

  // Up to four cores serve requests. They share what's created above, and the database's
  // connections. Each has its own copy of anything that's created inside this call
  // (`stet doc SERVICE.cores`).
  cores.each(config.core_count(port), _ => {
    with Db = opened {
      http.serve(
        host,
        port,
        http_config,
        request => access.sign_in(request, admin_token),
        refusals.respond,
        add_routes,
        order: queries.NoQueryOnWrites {},
      )
    }
  })
}
