// A service that finds join routes between warehouse tables, and warns where one would count a
// measured row several times or lose it. Any number of copies can share the database.
//
// tables, relationships, choices, subjects and plans have the endpoints, and share confirming and
// refusals. network, joins, scope, graph, distances, search, ranking, planner, warnings and answer
// work out a plan, in that order, and use no database.
//
// contents, faithful and the files in terms/ only define terms for the claims, and proofs/ has
// lemmas. The tests that run the server are in scenes/, by topic, and in main.tests.
//
// What must never happen, and what stops it:
// - A safe plan repeats or loses a row. `planner.plan` claims it doesn't, of any `Contents`.
// - A left join keeps a row and a later join drops it. `plan` claims that the query `loses_no_row`.
// - `keep_unmatched` changes a route or a decision. `plan` claims that its legs are made without
//   it.
// - A route is hidden that no engineer ruled out. `planner.plan` claims that each leg `is_honest`.
//   That covers the 20 best routes to a table, which begin with a safe one if there is any.
// - A route of one join goes unmentioned. `plans.answer_to` claims warnings `name_unlisted_routes`.
// - A choice is used though a listed route is newer. That's part of `is_honest` too.
// - A join isn't registered, or a route repeats a table. The same claim requires `is_route`.
// - A subject settles a target while a top candidate is newer. `plan` claims that `subject_stands`.
// - A repeated save confirms a route that nobody saw. scenes/model.tests says which saves confirm.
// - A query leaves its subject's steps. `planner.plan` claims that the subject has each join.
// - A field comes from another role. `plan` claims that each route `begins_with` its leg's via.
// - A hazard goes unmentioned. `warnings.of_plan` claims that each is named, and none is made up.
// - The query isn't the plan that was judged. `plans.answer_to` claims that it `reports` the plan.
// - A choice stops being a route, or a key column goes. database.stet's rules refuse the commit.
// - One join gets a second name, whose marks may disagree. Another of those rules refuses it.
// - A subject's step loses its relationship. A foreign key refuses the commit.
// - A relationship is turned around, and a step leaves another table. A trigger turns its steps.
// - An old copy of a subject replaces a newer one. A write checks If-Match in its own transaction.
// - An analyst changes the catalog. access.stet only gives writable rows to an Engineer.
// - An ended token writes. An Engineer or an Admin is only made by checking it in the transaction.
// - The first admin has a token that outlasts ADMIN_TOKEN. A constraint refuses to store one.

import cores
import error
import json
import keys
import settings
import system
import server/config
import server/db { Db, Tx }
import server/http
import ./access { Identity, Role }
import ./accounts
import ./choices
import ./database
import ./plans
import ./relationships
import ./subjects
import ./tables

fn add_routes(edit router: http.Router<Identity>) {
  // Everything is saved under a name that its client gives, so a retry can't add a second copy.
  router.ignore_idempotency_keys()

  accounts.add_routes(edit router)
  tables.add_routes(edit router)
  relationships.add_routes(edit router)
  choices.add_routes(edit router)
  subjects.add_routes(edit router)
  plans.add_routes(edit router)
  router.health("/healthz", () => true)
}

// An error's own message is logged, so it can't hold a name that a client gave. A sentence can.
fn error_response(request: http.Request, e: error.Error) -> http.Response {
  (sentence, values) = e.sentence() else return http.json_errors(request, e)
  var message = copy sentence
  for (placeholder, value) in values { message = message.replace("\{{placeholder}}", value) }
  http.json(e.status, json.object().text("error", message).text("code", e.client_code()).finish())
}

// HOSTS lists the names that the server answers to, and DATABASE_URL names the database.
fn main() {
  system.private_file_modes()  // so that this machine's other users can't read what it saves
  host = settings.host("HOST") else "127.0.0.1"
  port = settings.port("PORT") else 8080
  admin_token = Keys.get("ADMIN_TOKEN") else fail config.invalid("ADMIN_TOKEN", "it isn't set")
  if not keys.has_min_size(admin_token, 16) {
    fail config.invalid("ADMIN_TOKEN", "it's under 16 bytes, so it could be guessed")
  }

  // At the catalog's limits, a page of tables is 50 MB of JSON, and each plan or choice loads 20 MB
  // of relationships. Either can take more than the usual 250 ms.
  http_config = http.Config { max_body: 1 << 20, cpu: 3s, staff_role: Int(Role.admin) }

  // Check the settings first, since a migration can't be undone.
  http_config.validate(host)

  // Transactions behave as if they ran one at a time, across all copies of the server. So what a
  // handler has checked is still true when it commits.
  var opened = db.open_from_settings(db.all_serializable())
  opened.migrate<database.Migrations>()

  // Up to four cores serve requests. They share what's created above, and the database's
  // connections. Each has its own copy of anything that's created inside this call
  // (`stet doc SERVICE.cores`).
  cores.each(config.core_count(port), _ => {
    with Db = opened {
      http.serve(
        host,
        port,
        http_config,
        request => access.sign_in(request, admin_token),
        error_response,
        add_routes,
      )
    }
  })
}
