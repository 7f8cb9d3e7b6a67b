// Starts the server, which embeds the built page. Its settings are HOST, PORT, HOSTS, DATA,
// STET_BEHIND_PROXY, ADMIN_EMAIL, ADMIN_PASSWORD and those in mail_settings.stet.

import cores
import settings
import system
import server/backend
import server/built_page
import server/compression
import server/config
import server/earlier_pages
import server/http
import server/private_rows
import server/saved_state
import ./access
import ./games
import ./people
import ./playing
import ./routes
import ./secrecy
import ./state { database }
import ./tunes

// Only these can look inside a saved tune.
claim never uses private_rows.read_as except [
  tunes.Deal.own_tune,
  tunes.Deal.stage_at,
  tunes.Deal.is_fair_to,
]

claim never uses private_rows.Private.read_for_index

// They're used only by the calls that secrecy.stet has proofs for, and by the rules. A listed
// function's callers are let off too, so package.stet says which files may call those.
claim never uses tunes.Deal.own_tune except [access.own_tune, access.tune_of_animal_to_move]
claim never uses access.own_tune except [games.one]
claim never uses access.tune_of_animal_to_move except [playing.animal_action]
claim never uses playing.animal_action except [playing.take_overdue_turn]
claim never uses tunes.Deal.is_fair_to except [state.State.rules]

claim never uses tunes.Deal.stage_at except [
  playing.lay,
  playing.peck,
  playing.release,
  playing.resign,
  playing.take_overdue_turn,
  state.State.rules,
]

// Saved tunes can be compared, so code that could make one could test a guess.
claim never uses private_rows.Private.new except [playing.Start.save]

fn main() {
  system.private_file_modes()  // so that this machine's other users can't read what it saves
  host = settings.host("HOST") else "127.0.0.1"
  port = settings.port("PORT") else 8080
  routes.config().validate(host)  // so that a bad setting stops it before it upgrades the data
  var page = built_page.load()
  with saved_state.Store = database.open(state.store_options) {
    // After a deploy, a returning visitor then downloads only what has changed in the scripts.
    earlier_pages.remember(edit page, database.upload_folder().path)
    people.add_first_admin()

    // Up to four cores serve requests. They share what's provided above, and each has its own
    // copy of anything that's created inside this call (stet doc SERVICE.cores).
    cores.each(config.core_count(port), _ => {
      http.serve(
        host,
        port,
        routes.config(),
        routes.identify,
        backend.error_response,
        store: database.upkeep(),
        router => {
          routes.add(edit router)

          router.public_page("GET /*", page)
          router.health("/healthz", () => true)
        },
        order: compression.Gzipped(),
      )
    })
  }
}
