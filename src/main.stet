// A service that checks phase-error captures against wander masks. NOTES.md has its rules, and
// README.md says how each of them is checked.

import cores
import settings
import system
import server/attachments
import server/auth
import server/config
import server/http
import server/members
import server/private_rows
import server/saved_state
import server/saved_state_disk
import ./access
import ./accounts
import ./captures
import ./checks
import ./rechecks
import ./uploads
import ./work_folder
import ./state { database }

// A saved capture can only be read for its owner: once they've signed in, in a change that's made
// for them, or in a background check. That takes this claim and those in src/access.stet.
// - It trusts sign-in, and doesn't cover another program that opens the same data.
// - It doesn't follow a capture's data once that's been read. Nor does it hide keys, counts or
//   what's in an index, and `==` can confirm an exact guess.
claim never uses private_rows.read_as except [
  access.viewer_for,
  access.writer_for,
  access.viewer_as,
]

// intake.stet has the quota, since the library's could refuse the curve of an accepted capture.
const store_options = saved_state.Options {
  files: attachments.Options { max_bytes_per_owner: system.no_limit },
}

fn add_routes(edit router: http.Router<Text>) {
  accounts.add_routes(edit router)
  uploads.add_routes(edit router)
  rechecks.add_routes(edit router)
  captures.add_routes(edit router)
  checks.add_workers(edit router)
  router.health("/healthz", () => true)
}

fn sign_in(request: http.SignInRequest) -> auth.SignIn<Text> {
  members.identify_caller(request, database.members())
}

// HOSTS lists the names that the server answers to, and DATA is the folder for its data.
fn main() {
  system.private_file_modes()  // so that this machine's other users can't read what it saves
  host = settings.host("HOST") else "127.0.0.1"
  port = settings.port("PORT") else 8080

  http_config = http.Config {
    max_body: 65_536,
    logged_params: ["id"],  // The log shows each write's :id, so it mustn't be a secret.
  }

  // Check the settings first, since opening the data may upgrade it, and that can't be undone.
  http_config.validate(host)
  with saved_state.Store = saved_state_disk.open(database, store_options) {
    work_folder.remove_strays()

    // Up to four cores serve requests. They share what's provided above, and each has its own
    // copy of anything that's created inside this call.
    cores.each(config.core_count(port), _ => {
      http.serve(
        host,
        port,
        http_config,
        sign_in,
        http.coded_errors,
        add_routes,
        store: database.upkeep(),
      )
    })
  }
}
