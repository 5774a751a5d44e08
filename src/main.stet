// A bird survey service, which offers volunteers squares from a random sample. NOTES.md lists the
// rules that must always hold, and README.md says what checks each of them.
//
// routes/ has the HTTP handlers, state.stet and its parts the stored data, rules/ what every change
// to that has to pass, report.stet and trend.stet the results, and access.stet says who may do
// what. The other modules make the survey's decisions, on plain values.

import cores
import settings
import system
import server/auth
import server/config
import server/http
import server/members
import server/private_rows
import server/saved_state
import ./access
import ./routes/accounts
import ./routes/claims
import ./routes/groups
import ./routes/offers
import ./routes/organizers
import ./routes/problems
import ./routes/results
import ./routes/surveys
import ./routes/visits
import ./state { database }

// With the claims in access.stet, this keeps a saved reach from being read for anyone else.
claim never uses private_rows.read_as except [access.read_reach, access.read_writers_reach]

fn add_routes(edit router: http.Router<Text>) {
  accounts.add_routes(edit router)
  organizers.add_routes(edit router)
  surveys.add_routes(edit router)
  groups.add_routes(edit router)
  offers.add_routes(edit router)
  claims.add_routes(edit router)
  visits.add_routes(edit router)
  problems.add_routes(edit router)
  results.add_routes(edit router)
  router.health("/healthz", () => true)
}

fn sign_in(request: http.SignInRequest) -> auth.SignIn<Text> {
  members.identify_caller(request, database.members())
}

// HOSTS lists the names that the server answers to, and DATA is the folder for its data.
fn main() {
  system.private_file_modes()  // so that this machine's other users can't read what it saves
  host = settings.host("HOST") else "127.0.0.1"
  port = settings.port("PORT") else 8080

  http_config = http.Config {
    max_body: 65_536,
    staff_role: access.organizer_role,
    logged_params: ["survey", "code"],
  }

  // Nothing limits how many replaced squares a new season has to take over in its one change, or
  // how many counts a correction has to respell.
  store_options = saved_state.Options { max_change_bytes: system.no_limit }

  // Check the settings first, since opening the data may upgrade it, and that can't be undone.
  http_config.validate(host)
  with saved_state.Store = database.open(store_options) {
    members.add_admin_from_env(
      "ORGANIZER_NAME",
      "ORGANIZER_PASSWORD",
      database,
      access.role_for_new_lead(database.members().list().items),
    )
    cores.each(config.core_count(port), _ => {
      http.serve(
        host,
        port,
        http_config,
        sign_in,
        http.coded_errors,
        add_routes,
        store: database.upkeep(),
      )
    })
  }
}
