// A server that routes simulated calls over trunk groups. NOTES.md lists the rules that must always
// hold, and README.md says what enforces each.

import cores
import settings
import system
import server/auth
import server/config
import server/http
import server/members
import server/private_rows
import server/saved_state
import ./access
import ./accounts
import ./board
import ./deletion
import ./errors
import ./events
import ./figures
import ./key_routes
import ./load_routes
import ./network_routes
import ./privacy
import ./replays
import ./run_routes
import ./sizing_routes
import ./state { database }

// A private row can only be read for its owner, once they or their board have signed in, or in a
// change or a job that's for them. That takes this claim and those in access.stet. It doesn't hide
// keys or counts.
claim never uses private_rows.read_as except [
  access.viewer_for,
  access.viewer_for_watching,
  access.writer_for,
  access.viewer_for_job,
]

fn add_routes(edit router: http.Router<Text>) {
  accounts.add_routes(edit router)
  key_routes.add_routes(edit router)
  network_routes.add_routes(edit router)
  run_routes.add_routes(edit router)
  events.add_routes(edit router)
  load_routes.add_routes(edit router)
  replays.add_routes(edit router)
  sizing_routes.add_routes(edit router)
  figures.add_routes(edit router)
  board.add_routes(edit router)
  deletion.add_routes(edit router)
  router.health("/healthz", () => true)
}

fn sign_in(request: http.SignInRequest) -> auth.SignIn<Text> {
  members.identify_caller(request, database.members())
}

// HOSTS lists the names that the server answers to, and DATA is the folder for its data.
pub fn main() {
  system.private_file_modes()  // so that this machine's other users can't read what it saves
  host = settings.host("HOST") else "127.0.0.1"
  port = settings.port("PORT") else 8080

  http_config = http.Config {
    max_body: 65_536,
    logged_params: ["id"],  // The log shows each write's :id, so it mustn't be a secret.
  }

  // Check the settings first, since opening the data may upgrade it, and that can't be undone.
  http_config.validate(host)
  with saved_state.Store = database.open() {
    // Up to four cores serve requests. They share what's provided above, and each has its own
    // copy of anything that's created inside this call.
    cores.each(config.core_count(port), _ => {
      http.serve(
        host,
        port,
        http_config,
        sign_in,
        errors.respond,
        add_routes,
        store: database.upkeep(),
      )
    })
  }
}
