// Starts the server, which embeds the built page. Its settings are HOST, PORT, HOSTS, DATA,
// STET_BEHIND_PROXY, ADMIN_EMAIL, ADMIN_PASSWORD and those in mail_settings.stet.

import cores
import settings
import system
import server/backend
import server/built_page
import server/compression
import server/config
import server/earlier_pages
import server/http
import server/members
import server/password_reset
import server/private_rows
import server/saved_state
import ./access
import ./people
import ./privacy
import ./reminders
import ./routes
import ./state { database }
import ./reviews

// Only these can look inside a client's saved rows. This doesn't cover what's done with a copy.
claim never uses private_rows.read_as except [
  access.open,
  access.folder_of,
  access.owes_anything,
  state.State.rules,
  state.State.invariants,
]

claim never uses access.owes_anything except [reminders.Reminder.save, reminders.deliver]

// No call checks an answer that has changed since the preparer read it. The store's rules let
// nobody check their own, and only `reviews.decide` and `reviews.check_all`, which compare
// revisions, can save anyone else's. Nor can a saved row be moved to another client or year. A
// function that's added to these lists is free to break that, so it needs claims like theirs.
claim never uses state.State.put_folder except [
  reviews.decide,
  reviews.check_all,
  state.State.put_own_folder,
]

claim never uses private_rows.Private.new except [state.State.put_folder, state.State.add_own_file]

// Nobody gets a new account without an invitation, apart from an admin named in the settings.
// package.stet rules out the other ways to add one.
claim never uses backend.sign_up_with_code
claim never uses password_reset.invite except [people.Invitation.save]
claim never uses members.add_admin_from_env_with except [people.add_first_admin]

fn main() {
  system.private_file_modes()  // so that this machine's other users can't read what it saves
  host = settings.host("HOST") else "127.0.0.1"
  port = settings.port("PORT") else 8080
  routes.config().validate(host)  // so that a bad setting stops it before it upgrades the data
  var page = built_page.load()
  with saved_state.Store = database.open(state.store_options) {
    // After a deploy, a returning visitor then downloads only what has changed in the scripts.
    earlier_pages.remember(edit page, database.upload_folder().path)
    people.add_first_admin()

    // Up to four cores serve requests. They share what's provided above, and each has its own
    // copy of anything that's created inside this call (stet doc SERVICE.cores).
    cores.each(config.core_count(port), _ => {
      http.serve(
        host,
        port,
        routes.config(),
        routes.identify,
        backend.error_response,
        store: database.upkeep(),
        router => {
          routes.add(edit router)

          router.public_page("GET /*", page)
          router.health("/healthz", () => true)
        },
        order: compression.Gzipped(),
      )
    })
  }
}
