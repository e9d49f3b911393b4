// The village field boundary map. NOTES.md lists what must always hold, and README.md says what
// makes sure of each rule.

import cores
import settings
import system
import server/auth
import server/config
import server/http
import server/members
import server/rules
import server/saved_state
import ./accounts
import ./districts
import ./edits
import ./fields
import ./seasons
import ./state { database, operator_role }
import ./villages

fn add_routes(edit router: http.Router<Text>) {
  accounts.add_routes(edit router)
  districts.add_routes(edit router)
  villages.add_routes(edit router)
  edits.add_routes(edit router)
  fields.add_routes(edit router)
  seasons.add_routes(edit router)
  router.health("/healthz", () => true)
}

fn sign_in(request: http.SignInRequest) -> auth.SignIn<Text> {
  members.identify_caller(request, database.members())
}

pub fn main() {
  system.private_file_modes()  // so that this machine's other users can't read what it saves
  host = settings.host("HOST") else "127.0.0.1"
  port = settings.port("PORT") else 8080

  http_config = http.Config {
    max_body: 65_536,
    staff_role: operator_role,
    logged_params: ["district", "village", "member"],
  }

  // Check the settings first, since opening the data may upgrade it, and that can't be undone.
  http_config.validate(host)
  with saved_state.Store = database.open() {
    members.add_admin_from_env("OPERATOR_NAME", "OPERATOR_PASSWORD", database, operator_role)
    for village in database.state().map.villages_to_upgrade() {
      database.change(rules.no_caller(), (state, _) => state.map.upgrade(village))
    }

    cores.each(config.core_count(port), _ => {
      http.serve(
        host,
        port,
        http_config,
        sign_in,
        http.coded_errors,
        add_routes,
        store: database.upkeep(),
      )
    })
  }
}
