// A service that classes a steakhouse's dishes by popularity and margin. Any number of copies can
// share the database. NOTES.md has the rules that must always hold, database.stet has the tables,
// and access.stet says who may do what.

import cores
import keys
import settings
import system
import server/config
import server/db { Db, Tx }
import server/http
import ./absences
import ./access { Role }
import ./accounts
import ./checks
import ./cost_breakdown
import ./costing
import ./database
import ./dishes
import ./ingredients
import ./platters
import ./price_plan
import ./purchases
import ./recipes
import ./report
import ./sections
import ./yields

// Only these three handlers work out a cost, and so a margin or a class.
claim never uses costing.Book.use_cost except [
  report.show_report,
  cost_breakdown.show_cost,
  price_plan.show_plan,
]

fn add_routes(edit router: http.Router<access.Bearer>) {
  // Every route but the health check needs a token, and those three need an owner's.
  claim before http.Router.adds(_, route, _) {
    if route.text == "GET /report"
        or route.text == "GET /dishes/:id/cost"
        or route.text == "POST /price-plan" {
      route.entry is :staff
    } else {
      route.text == "GET /healthz" or route.entry is :staff | :credential
    }
  }

  sections.add_routes(edit router)
  accounts.add_routes(edit router)
  ingredients.add_routes(edit router)
  purchases.add_routes(edit router)
  yields.add_routes(edit router)
  dishes.add_routes(edit router)
  recipes.add_routes(edit router)
  cost_breakdown.add_routes(edit router)
  absences.add_routes(edit router)
  platters.add_routes(edit router)
  checks.add_routes(edit router)
  report.add_routes(edit router)
  price_plan.add_routes(edit router)
  router.health("/healthz", () => true)
}

// HOSTS lists the names that the server answers to, and DATABASE_URL names the database.
pub fn main() {
  system.private_file_modes()  // so that this machine's other users can't read what it saves
  host = settings.host("HOST") else "127.0.0.1"
  port = settings.port("PORT") else 8080
  owner_token = Keys.get("OWNER_TOKEN") else fail config.invalid("OWNER_TOKEN", "it isn't set")
  if not keys.has_min_size(owner_token, 16) {
    fail config.invalid("OWNER_TOKEN", "it's under 16 bytes, so it could be guessed")
  }

  http_config = http.Config { max_body: 65_536, staff_role: Int(Role.owner) }

  // Check the settings first, since a migration can't be undone.
  http_config.validate(host)

  // Transactions behave as if they ran one at a time, across all copies of the server. So what a
  // handler has checked is still true when it commits.
  var opened = db.open_from_settings(db.all_serializable())
  opened.migrate<database.Migrations>()

  // Up to four cores serve requests. They share what's created above, and the database's
  // connections. Each has its own copy of anything that's created inside this call.
  cores.each(config.core_count(port), _ => {
    with Db = opened {
      http.serve(
        host,
        port,
        http_config,
        request => access.sign_in(request, owner_token),
        http.json_errors,
        add_routes,
      )
    }
  })
}
