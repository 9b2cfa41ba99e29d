// Starts the server, which embeds the built page. Its settings are HOST, PORT, HOSTS, DATA,
// STET_BEHIND_PROXY, ADMIN_EMAIL, ADMIN_PASSWORD and those in mail_settings.stet.

import cores
import settings
import system
import server/backend
import server/built_page
import server/compression
import server/config
import server/earlier_pages
import server/http
import server/members
import server/private_rows
import server/saved_state
import ./access
import ./account
import ./changes
import ./entering
import ./oversight
import ./people
import ./requests
import ./routes
import ./state { database }

// Only these can look inside a saved meeting, refusal or report. Those in state tell no more than
// whether there's a majority, and which meetings would make one.
claim never uses private_rows.read_as except [
  access.Viewer.open_meeting,
  access.Viewer.open_refusal,
  access.Viewer.open_report,
  state.State.rules,
  state.State.invariants,
  state.State.topics_with_majority,
  state.State.would_reach_majority,
  state.State.consequence_of,
  state.State.enter_late,
]

// A query that could ask whether there would be a majority would let a member map the chains
// unseen. These two save each refusal for the clerk, and count toward the day's limit.
claim never uses state.State.would_reach_majority except [requests.send, changes.put_back]

claim never uses state.State.topics_with_majority except [
  oversight.warnings_for,
  state.State.invariants,
]

claim never uses state.State.consequence_of except [entering.effect, entering.enter]

// Whoever can set an account's address can sign in as its owner. This one way asks for the
// caller's password, and only changes their own.
claim never uses members.set_name
claim never uses members.change_name except [account.change_email]

fn main() {
  system.private_file_modes()  // so that this machine's other users can't read what it saves
  host = settings.host("HOST") else "127.0.0.1"
  port = settings.port("PORT") else 8080
  routes.config().validate(host)  // so that a bad setting stops it before it upgrades the data
  var page = built_page.load()
  with saved_state.Store = database.open(state.store_options) {
    // After a deploy, a returning visitor then downloads only what has changed in the scripts.
    earlier_pages.remember(edit page, database.upload_folder().path)
    people.add_first_clerk()

    // Up to four cores serve requests. They share what's provided above, and each has its own
    // copy of anything that's created inside this call (stet doc SERVICE.cores).
    cores.each(config.core_count(port), _ => {
      http.serve(
        host,
        port,
        routes.config(),
        routes.identify,
        backend.error_response,
        store: database.upkeep(),
        router => {
          routes.add(edit router)

          router.public_page("GET /*", page)
          router.health("/healthz", () => true)
        },
        order: compression.Gzipped(),
      )
    })
  }
}
