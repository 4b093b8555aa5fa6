// An exercise dispatcher for firefighting aircraft. NOTES.md lists the rules that must always hold.

import cores
import settings
import system
import server/auth
import server/config
import server/http
import server/members
import server/private_rows
import server/saved_state
import ./accounts
import ./board
import ./exercise_routes
import ./flying_routes
import ./scenario_routes
import ./access
import ./state { database }

// Apart from the store's rules and indexes, one function looks inside a saved exercise, and its
// claims say for whom.
claim never uses private_rows.read_as except [access.open, state.State.rules]

fn add_routes(edit router: http.Router<Text>) {
  accounts.add_routes(edit router)
  exercise_routes.add_routes(edit router)
  board.add_routes(edit router)

  // These may replan, which takes the largest exercise close to the default limit.
  router.with(http.Options { cpu: 1s }, group => {
    scenario_routes.add_routes(edit group)
    flying_routes.add_routes(edit group)
  })

  router.health("/healthz", () => true)
}

fn sign_in(request: http.SignInRequest) -> auth.SignIn<Text> {
  members.identify_caller(request, database.members())
}

// HOSTS lists the names that the server answers to, and DATA is the folder for its data.
fn main() {
  system.private_file_modes()  // so that this machine's other users can't read what it saves
  host = settings.host("HOST") else "127.0.0.1"
  port = settings.port("PORT") else 8080

  http_config = http.Config {
    max_body: 65_536,
    logged_params: ["id"],  // The log shows each write's :id, so it mustn't be a secret.
  }

  // Check the settings first, since opening the data may upgrade it, and that can't be undone.
  http_config.validate(host)
  with saved_state.Store = database.open() {
    // Up to four cores serve requests. They share what's provided above, and each has its own
    // copy of anything that's created inside this call (`stet doc SERVICE.cores`).
    cores.each(config.core_count(port), _ => {
      http.serve(
        host,
        port,
        http_config,
        sign_in,
        http.coded_errors,
        add_routes,
        store: database.upkeep(),
      )
    })
  }
}
