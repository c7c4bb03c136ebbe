// A service that follows container images through their parents, to find where a faulty file is
// visible, buried or replaced. Any number of copies can share the database. NOTES.md lists the
// rules that must always hold, and README.md says what checks them.

import cores
import keys
import settings
import system
import server/config
import server/db { Db }
import server/http
import server/slots { SlotTable, Slots }
import ./access { Role }
import ./accounts
import ./database
import ./flags
import ./images
import ./order_report
import ./plan_report
import ./quota
import ./reports
import ./retirements
import ./submissions

// Only these write to the database, so no other route can add to an image that's already saved.
claim never uses Db.write except [
  submissions.save,
  retirements.retire,
  flags.raise,
  flags.withdraw,
  accounts.add_account,
  accounts.replace_token,
]

// A report that isn't paged has to answer however long it is, so it gets more than the usual time
// and memory. It should be a long read, since those leave most connections to other callers.
const unpaged_report = http.Options { cpu: 20s, time_limit: 10m, memory: 2 << 30 }

fn add_routes(edit router: http.Router<Text>) {
  accounts.add_routes(edit router)
  images.add_routes(edit router)
  submissions.add_routes(edit router)
  retirements.add_routes(edit router)
  flags.add_routes(edit router)
  reports.add_routes(edit router)
  router.with(unpaged_report, large => {
    order_report.add_routes(edit large)
    plan_report.add_routes(edit large)
  })

  router.health("/healthz", () => true)
}

// HOSTS lists the names that the server answers to, and DATABASE_URL names the database.
fn main() {
  system.private_file_modes()  // so that this machine's other users can't read what it saves
  host = settings.host("HOST") else "127.0.0.1"
  port = settings.port("PORT") else 8080
  admin_token = Keys.get("ADMIN_TOKEN") else fail config.invalid("ADMIN_TOKEN", "it isn't set")
  if not keys.has_min_size(admin_token, 16) {
    fail config.invalid("ADMIN_TOKEN", "it's under 16 bytes, so it could be guessed")
  }

  account_quota = quota.from_settings()
  http_config = http.Config { max_body: 65_536, staff_role: Int(Role.maintainer) }

  // Check the settings first, since a migration can't be undone.
  http_config.validate(host)

  // A submission only reads images that can't change, so it needs no locks on them. If transactions
  // were serializable, a conflict would throw away seconds of inserts.
  var opened = db.open_from_settings(db.all_read_committed())
  opened.migrate<database.Migrations>()

  // Up to four cores serve requests. They share what's created above, and the database's
  // connections. Each has its own copy of anything that's created inside this call
  // (`stet doc SERVICE.cores`).
  with Slots = SlotTable.new() {
    cores.each(config.core_count(port), _ => {
      with Db = opened, settings.Given = settings.give(account_quota) {
        http.serve(
          host,
          port,
          http_config,
          request => access.sign_in(request, admin_token),
          http.json_errors,
          add_routes,
        )
      }
    })
  }
}
