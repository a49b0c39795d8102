// Starts the server. Its settings are HOST, PORT, HOSTS, DATABASE_URL, ADMIN_NAME and
// ADMIN_PASSWORD. Any number of copies can share the database.

import cores
import settings
import system
import server/config
import server/db { Db }
import server/http
import server/members_sql
import server/session
import server/session_sql
import ./access { Role }
import ./crew
import ./database
import ./logging
import ./queries
import ./questions
import ./search
import ./takes

fn add_routes(edit router: http.Router<Text>) {
  // Every other route turns away a caller who isn't signed in, including any that's added later.
  claim before http.Router.adds(_, route, _) {
    route.entry is :credential | :maybe_staff | :staff
      or route.text == "POST /login"
      or route.text == "GET /healthz"
  }

  crew.add_routes(edit router)
  takes.add_routes(edit router)
  logging.add_routes(edit router)
  questions.add_routes(edit router)
  search.add_routes(edit router)
  queries.add_routes(edit router)
  router.health("/healthz", () => true)
}

fn main() {
  system.private_file_modes()
  session.bearer_only()
  host = settings.host("HOST") else "127.0.0.1"
  port = settings.port("PORT") else 8080
  http_config = http.Config { max_body: 65_536, staff_role: Role.admin.rank }

  // Check the settings first, since a migration can't be undone.
  http_config.validate(host)

  // Transactions behave as if they ran one at a time, across all copies of the server. So what a
  // handler has checked is still true when it commits.
  var opened = db.open_from_settings(db.all_serializable())
  opened.migrate<database.Migrations>()
  with Db = opened { crew.add_permanent_admin() }

  cores.each(config.core_count(port), _ => {
    with Db = opened, session.Sessions = session_sql.in_db() {
      http.serve(
        host,
        port,
        http_config,
        request => members_sql.identify_caller(request, database.accounts),
        (request, failure) => http.json_errors(request, takes.explain_bad_path(failure)),
        add_routes,
      )
    }
  })
}
