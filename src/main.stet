// A planning service that follows unanswered emergency calls from each dispatch center to its
// backups. Any number of copies can share the database. NOTES.md has the rules that must always
// hold, and README.md says what checks each of them.

import cores
import keys
import settings
import system
import tasks
import server/config
import server/db { Db, Tx }
import server/http
import ./access { Bearer, Role }
import ./accounts
import ./centers
import ./database
import ./plans
import ./report_route
import ./shortlist_route
import ./storms

// Only these write to the database. A plan's tables are only open to one that takes a PlanEditor or
// a Planner, so before you add to the list, see that the new route takes the right one.
claim never uses Db.write except [
  accounts.add_account,
  accounts.delete_account,
  accounts.replace_token,
  centers.put_center,
  centers.delete_center,
  plans.submit_plan,
  storms.put_storm,
  storms.delete_storm,
]

fn add_routes(edit router: http.Router<Bearer>) {
  accounts.add_routes(edit router)
  centers.add_routes(edit router)
  plans.add_routes(edit router)
  storms.add_routes(edit router)
  report_route.add_routes(edit router)
  shortlist_route.add_routes(edit router)
  router.health("/healthz", database_answers)
}

// A monitor is answered within ten seconds, even if it has to wait for another's check first.
fn database_answers() -> Bool {
  tasks.limit_waits(4s, () => db.one<Int>("select 1") == 1) catch _ { false }
}

// HOSTS lists the names that the server answers to, and DATABASE_URL names the database.
fn main() {
  system.private_file_modes()  // so that this machine's other users can't read what it saves
  host = settings.host("HOST") else "127.0.0.1"
  port = settings.port("PORT") else 8080
  admin_token = Keys.get("ADMIN_TOKEN") else fail config.invalid("ADMIN_TOKEN", "it isn't set")
  if not keys.has_min_size(admin_token, 16) {
    fail config.invalid("ADMIN_TOKEN", "it's under 16 bytes, so it could be guessed")
  }

  http_config = http.Config {
    max_body: 65_536,
    staff_role: Int(Role.planner),
    time_limit: database.max_wait,
  }

  // Check the settings first, since a migration can't be undone.
  http_config.validate(host)

  // Transactions behave as if they ran one at a time, across all copies of the server. So what a
  // handler has checked is still true when it commits.
  var opened = db.open_from_settings(db.all_serializable())
  opened.migrate<database.Migrations>()

  // A route's caller is admitted before its handler can set a shorter limit than the route's.
  opened.acquire_timeout = database.max_wait
  opened.set_transaction_timeout(database.max_wait)

  // Up to four cores serve requests. They share what's created above, and the database's
  // connections. Each has its own copy of anything that's created inside this call.
  cores.each(config.core_count(port), _ => {
    with Db = opened {
      http.serve(
        host,
        port,
        http_config,
        request => access.sign_in(request, admin_token),
        http.json_errors,
        add_routes,
      )
    }
  })
}
