// Starts the server, which embeds the built page. Its settings are HOST, PORT, HOSTS, DATA,
// STET_BEHIND_PROXY, ADMIN_EMAIL, ADMIN_PASSWORD and those in mail_settings.stet.

import cores
import settings
import system
import unicode
import server/backend
import server/built_page
import server/compression
import server/config
import server/earlier_pages
import server/http
import server/private_rows
import server/saved_state
import ./access
import ./answers
import ./broadcasters
import ./fee_sheet
import ./fund_proof
import ./lineup
import ./people
import ./preview_proof
import ./privacy_proof
import ./raises_proof
import ./routes
import ./spelling
import ./state { database }
import ./support
import ./what_if

// Nothing outside access.stet can look inside a recorded position, or the fund.
claim never uses private_rows.read_as except [access.unseal]
claim never uses private_rows.Private.read_for_index

// Only these routes can have one opened, through any helper, and privacy_proof.stet covers each of
// them. Add a route there before you add it here. The last two are for rules, and tell a liaison
// nothing: one is proved never to refuse a change, and the other only tests a producer's.
claim never uses access.unseal except [
  answers.dossier_for, answers.record, fee_sheet.remaining, lineup.current,
  what_if.candidates, what_if.preview, broadcasters.remove, support.overview, support.set_size,
  support.set_grant, support.save_tried, access.is_withdrawal, access.has_no_stray_grant,
]

claim never uses access.is_withdrawal except [state.State.rules]
claim never uses access.has_no_stray_grant except [state.State.rules]

// Another file's route could hand these an altered contest, and so find out a ceiling.
claim never uses answers.dossier except [answers.add_routes]
claim never uses answers.dossier_for except [answers.dossier]
claim never uses answers.record except [answers.add_routes]
claim never uses fee_sheet.remaining except [fee_sheet.add_route]
claim never uses lineup.current except [lineup.add_routes]

// Sealed positions can be compared, so whoever can seal one can test a guess at another. The
// same goes for a fund, which only a producer can seal.
claim never uses private_rows.Private.new except [answers.record, access.save_fund]

// The library's key tells "TV 2" from "TV  2".
claim never uses unicode.name_key except [spelling.key]

fn main() {
  system.private_file_modes()  // so that this machine's other users can't read what it saves
  host = settings.host("HOST") else "127.0.0.1"
  port = settings.port("PORT") else 8080
  routes.config().validate(host)  // so that a bad setting stops it before it upgrades the data
  var page = built_page.load()
  with saved_state.Store = database.open(state.store_options) {
    // After a deploy, a returning visitor then downloads only what has changed in the scripts.
    earlier_pages.remember(edit page, database.upload_folder().path)
    people.add_first_producer()

    // Up to four cores serve requests. They share what's provided above, and each has its own
    // copy of anything that's created inside this call (stet doc SERVICE.cores).
    cores.each(config.core_count(port), _ => {
      http.serve(
        host,
        port,
        routes.config(),
        routes.identify,
        backend.error_response,
        store: database.upkeep(),
        router => {
          routes.add(edit router)

          router.public_page("GET /*", page)
          router.health("/healthz", () => true)
        },
        order: compression.Gzipped(),
      )
    })
  }
}
