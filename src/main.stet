// A service that circulates a trading house's proposals (ringi) for their seals. NOTES.md lists the
// rules that must always hold.

import cores
import settings
import system
import server/auth
import server/config
import server/http
import server/members
import server/saved_state
import ./accounts
import ./chart_routes
import ./proposal_routes
import ./state { database, secretariat_role }

// Nothing else replaces someone's password, and `reset` is proved to record that it did.
claim never uses members.set_password except [accounts.reset]

fn add_routes(edit router: http.Router<Text>) {
  accounts.add_routes(edit router)
  chart_routes.add_routes(edit router)
  proposal_routes.add_routes(edit router)
  router.health("/healthz", () => true)
}

fn sign_in(request: http.SignInRequest) -> auth.SignIn<Text> {
  members.identify_caller(request, database.members())
}

pub fn main() {
  system.private_file_modes()  // so that this machine's other users can't read what it saves
  host = settings.host("HOST") else "127.0.0.1"
  port = settings.port("PORT") else 8080
  http_config = http.Config {
    max_body: 200_000,  // enough for the longest description, with every character escaped
    staff_role: secretariat_role,
    logged_params: ["id"],
  }

  // Check the settings first, since opening the data may upgrade it, and that can't be undone.
  http_config.validate(host)
  with saved_state.Store = database.open() {
    accounts.add_secretariat()
    cores.each(config.core_count(port), _ => {
      http.serve(
        host,
        port,
        http_config,
        sign_in,
        http.coded_errors,
        add_routes,
        store: database.upkeep(),
      )
    })
  }
}
