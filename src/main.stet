// Starts the server, which embeds the built page. Its settings are HOST, PORT, HOSTS, DATA,
// STET_BEHIND_PROXY, ADMIN_EMAIL, ADMIN_PASSWORD and those in mail_settings.stet.

import cores
import settings
import system
import extra/data_table
import server/backend
import server/built_page
import server/compression
import server/config
import server/earlier_pages
import server/http
import server/private_rows
import server/saved_state
import ./access
import ./asking
import ./benches
import ./cataloging
import ./deciding
import ./history
import ./moving
import ./people
import ./promises
import ./routes
import ./searching
import ./secrecy
import ./state { database }
import ./test_page
import ./trays

// Handling notes and shelves can only be read by access.internal, which takes a cataloger's
// `Staff`.
claim never uses private_rows.read_as except [access.internal]
claim never uses private_rows.Private.read_for_index

// Of those that open one, only cataloging.update can save anything, and secrecy.stet covers it.
claim never uses access.internal except [
  trays.get,
  test_page.by_edges,
  benches.get,
  history.log,
  history.file,
  cataloging.entry,
  cataloging.update,
]

// These act on everyone's requests, or on the log, without a cataloger's `Staff`. So each is kept
// to the one export whose claims say what it may change and give away.
claim never uses state.State.add_ask except [asking.propose]
claim never uses state.State.remove_ask except [asking.withdraw, state.State.change_ask]
claim never uses state.State.change_ask except [asking.change_edges]
claim never uses state.State.record except [deciding.record]
claim never uses state.State.undo except [deciding.undo]
claim never uses state.State.add_note except [history.add_note]

// Nothing but the three moves changes a place.
claim never uses state.State.move except [moving.take_out, moving.take_over, moving.put_back]

// So every search goes through the type that limits its length.
claim never uses data_table.Query.search_words except [searching.Search.new]

fn main() {
  system.private_file_modes()  // so that this machine's other users can't read what it saves
  host = settings.host("HOST") else "127.0.0.1"
  port = settings.port("PORT") else 8080
  routes.config().validate(host)  // so that a bad setting stops it before it upgrades the data
  var page = built_page.load()
  with saved_state.Store = database.open(state.store_options) {
    // After a deploy, a returning visitor then downloads only what has changed in the scripts.
    earlier_pages.remember(edit page, database.upload_folder().path)
    people.add_first_admin()
    state.choose_code_key()

    // Up to four cores serve requests. They share what's provided above, and each has its own
    // copy of anything that's created inside this call (stet doc SERVICE.cores).
    cores.each(config.core_count(port), _ => {
      http.serve(
        host,
        port,
        routes.config(),
        routes.identify,
        backend.error_response,
        store: database.upkeep(),
        router => {
          routes.add(edit router)

          router.public_page("GET /*", page)
          router.health("/healthz", () => true)
        },
        order: compression.Gzipped(),
      )
    })
  }
}
