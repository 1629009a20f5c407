// A service that moves a design team's editor licenses between people. NOTES.md has its rules.

import cores
import settings
import system
import server/config
import server/http
import server/jobs
import server/saved_state { Tx }
import ./access
import ./calendar
import ./live
import ./routes/absences
import ./routes/keys
import ./routes/libraries
import ./routes/licenses
import ./routes/loading
import ./routes/people
import ./routes/replays
import ./routes/reports
import ./routes/terms
import ./state { State, database }

fn start_day(edit state: State, edit tx: Tx) { live.start_day(edit state, calendar.day_at(tx.now)) }

fn add_routes(edit router: http.Router<Text>) {
  // A route is only for the team, unless it's named here.
  claim before http.Router.adds(_, route, _) {
    route.entry is :staff
      or route.text is "GET /me" | "POST /me/license" | "DELETE /me/license" | "GET /healthz"
  }

  absences.add_routes(edit router)
  keys.add_routes(edit router)
  libraries.add_routes(edit router)
  licenses.add_routes(edit router)
  loading.add_routes(edit router)
  people.add_routes(edit router)
  replays.add_routes(edit router)
  reports.add_routes(edit router)
  terms.add_routes(edit router)
  router.background(() => jobs.daily(database, "start the day", calendar.brasilia(), start_day))
  router.health("/healthz", () => true)
}

fn main() {
  system.private_file_modes()  // so that this machine's other users can't read what it saves
  host = settings.host("HOST") else "127.0.0.1"
  port = settings.port("PORT") else 8080
  team = config.tokens_from_env("TEAM_TOKENS")
  http_config = http.Config { max_body: 65_536, staff_role: access.staff_role }

  // Check the settings first, since opening the data may upgrade it, and that can't be undone.
  http_config.validate(host)
  with saved_state.Store = database.open() {
    cores.each(config.core_count(port), _ => {
      http.serve(
        host,
        port,
        http_config,
        request => access.sign_in(team, request),
        http.coded_errors,
        add_routes,
        store: database.upkeep(),
      )
    })
  }
}
