// Starts the server, which embeds the built page. Its settings are HOST, PORT, HOSTS, DATA,
// STET_BEHIND_PROXY, ADMIN_EMAIL, ADMIN_PASSWORD and those in mail_settings.stet.

import cores
import settings
import system
import server/backend
import server/built_page
import server/compression
import server/config
import server/earlier_pages
import server/http
import server/members
import server/private_rows
import server/saved_state
import ./access
import ./excerpts
import ./invitations
import ./people
import ./privacy
import ./review
import ./routes
import ./state { database }

// `read_as` and `read_for_index` are the only ways to look inside a saved review.
claim never uses private_rows.read_as except [
  access.read_public,
  access.picked_quote,
  access.read_own,
  access.read_for_staff,
  state.State.rules,
]

claim never uses private_rows.Private.read_for_index except [state.ReviewIndexes.add_keys]

// Any other caller would get around the check of the caution words.
claim never uses review.Review.cut except [excerpts.send]

// Any other caller would leave up excerpts that their author can no longer withdraw.
claim never uses members.disable except [people.set_disabled]
claim never uses members.remove_account except [members.withdraw_invitation]

// Any other caller could demote an admin, and leave their invitations standing.
claim never uses members.set_role except [
  people.set_role,
  invitations.send,
  invitations.end_unbacked,
]

// Whoever could change a customer's address could sign in as them, and approve their excerpts.
claim never uses members.set_name

// Every other change to an account is made with its caller's own permission.
claim never uses members.allowed_by_app except [
  invitations.withdraw_if_expired,
  invitations.end_earlier_staff_invitations,
]

fn main() {
  system.private_file_modes()  // so that this machine's other users can't read what it saves
  host = settings.host("HOST") else "127.0.0.1"
  port = settings.port("PORT") else 8080
  routes.config().validate(host)  // so that a bad setting stops it before it upgrades the data
  var page = built_page.load()
  with saved_state.Store = database.open(state.store_options) {
    // After a deploy, a returning visitor then downloads only what has changed in the scripts.
    earlier_pages.remember(edit page, database.upload_folder().path)
    people.add_first_admin()
    invitations.end_earlier_staff_invitations()

    // Up to four cores serve requests. They share what's provided above, and each has its own
    // copy of anything that's created inside this call (stet doc SERVICE.cores).
    cores.each(config.core_count(port), _ => {
      http.serve(
        host,
        port,
        routes.config(),
        routes.identify,
        backend.error_response,
        store: database.upkeep(),
        router => {
          routes.add(edit router)

          router.public_page("GET /*", page)
          router.health("/healthz", () => true)
        },
        order: compression.Gzipped(),
      )
    })
  }
}
