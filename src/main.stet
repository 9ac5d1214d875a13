// An HTTP service for a theater's shared lighting cue sheets. NOTES.md lists the rules that must
// always hold, and README.md says what checks each of them.

import cores
import settings
import system
import server/account
import server/auth
import server/config
import server/http
import server/members
import server/private_rows
import server/saved_state
import server/saved_state_disk
import ./access
import ./accounts
import ./crew
import ./editing
import ./history
import ./join_code { JoinCode }
import ./reading
import ./sheets
import ./state { database }

// A sheet's rows can only be opened for a member of its crew. This trusts sign-in, and doesn't hide
// the rows' keys or follow what has been read.
claim never uses private_rows.read_as except [access.admit, access.admit_writer]

// Only `join` asks for the join code. package.stet rules out the other ways to make an account.
claim never uses account.sign_up_with_rules except [accounts.join]

fn add_routes(edit router: http.Router<Text>) {
  accounts.add_routes(edit router)
  sheets.add_routes(edit router)
  crew.add_routes(edit router)
  reading.add_routes(edit router)
  editing.add_routes(edit router)
  history.add_routes(edit router)
  router.health("/healthz", () => true)
}

fn sign_in(request: http.SignInRequest) -> auth.SignIn<Text> {
  members.identify_caller(request, database.members())
}

// HOSTS lists the names that the server answers to, and DATA is the folder for its data.
fn main() {
  system.private_file_modes()  // so that this machine's other users can't read what it saves
  host = settings.host("HOST") else "127.0.0.1"
  port = settings.port("PORT") else 8080
  join_code = JoinCode.from_settings()

  http_config = http.Config { max_body: 65_536, logged_params: ["sheet_id"] }

  // Check the settings first, since opening the data may upgrade it, and that can't be undone.
  http_config.validate(host)
  with saved_state.Store = saved_state_disk.open(database),
      settings.Given = settings.give(join_code) {
    // Up to four cores serve requests. They share what's provided above, and each has its own
    // copy of anything that's created inside this call.
    cores.each(config.core_count(port), _ => {
      http.serve(
        host,
        port,
        http_config,
        sign_in,
        http.coded_errors,
        add_routes,
        store: database.upkeep(),
      )
    })
  }
}
