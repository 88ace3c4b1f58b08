// A service that rebuilds a course's captions from corrected scripts and timed transcripts.
// NOTES.md lists the rules that must always hold, and README.md says what checks each one.

import cores
import settings
import system
import server/auth
import server/config
import server/http
import server/members
import server/private_rows
import server/saved_state
import server/slots
import ./accounts
import ./correcting
import ./courses
import ./draft
import ./lessons
import ./limit_changes
import ./review
import ./state { database }
import ./uploads
import ./access

// A course's rows can only be read for one of its members, or by the rules. That takes this claim
// and those in access.stet. It trusts sign-in, and doesn't follow what has already been read.
claim never uses private_rows.read_as except [
  access.viewer_for,
  access.writer_for,
  state.State.rules,
]

// Building a draft may take seconds and hundreds of megabytes, so it always waits for its turn.
claim before draft.Sourced.new(_, _, _, _) inside slots.run_when_free { true }

fn add_routes(edit router: http.Router<Text>) {
  accounts.add_routes(edit router)
  courses.add_routes(edit router)
  lessons.add_routes(edit router)
  uploads.add_routes(edit router)
  review.add_routes(edit router)
  correcting.add_routes(edit router)
  limit_changes.add_routes(edit router)
  router.health("/healthz", () => true)
}

fn sign_in(request: http.SignInRequest) -> auth.SignIn<Text> {
  members.identify_caller(request, database.members())
}

// HOSTS lists the names that the server answers to, and DATA is the folder for its data.
fn main() {
  system.private_file_modes()  // so that this machine's other users can't read what it saves
  host = settings.host("HOST") else "127.0.0.1"
  port = settings.port("PORT") else 8080

  http_config = http.Config {
    max_body: 65_536,
    logged_params: ["course", "lesson", "passage", "correction", "member"],
  }

  // Check the settings first, since opening the data may upgrade it, and that can't be undone.
  http_config.validate(host)

  // A whole course's drafts are saved in one change.
  with saved_state.Store = database.open(saved_state.Options { max_change_bytes: 256 << 20 }) {
    // Up to four cores serve requests. They share what's provided above, and each has its own
    // copy of anything that's created inside this call.
    cores.each(config.core_count(port), _ => {
      http.serve(
        host,
        port,
        http_config,
        sign_in,
        http.coded_errors,
        add_routes,
        store: database.upkeep(),
      )
    })
  }
}
