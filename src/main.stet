// Starts the server, which embeds the built page. Its settings are HOST, PORT, HOSTS, DATA,
// STET_BEHIND_PROXY, ADMIN_EMAIL, ADMIN_PASSWORD and those in mail_settings.stet.

import cores
import settings
import system
import server/backend
import server/built_page
import server/compression
import server/config
import server/earlier_pages
import server/http
import server/private_rows
import server/saved_state
import server/store
import ./access
import ./closing
import ./messages
import ./people
import ./pickups
import ./posts
import ./privacy
import ./routes
import ./state { database }

// No other code can look inside a saved pickup address or message.
claim never uses private_rows.read_as except [access.address, access.messages]
claim never uses private_rows.Private.read_for_index

// Nor can any other route, job or email ask those two for one.
claim never uses access.address except [pickups.for_post, pickups.update, posts.repost]
claim never uses access.messages except [messages.for_post, messages.send]

// A flood can leave more rows than a request has the memory to copy. So only these copy a list of
// rows, and each takes just one person's or one post's.
claim never uses store.Iter.to_list except [
  access.own_posts, access.posts_by, access.requests_for_giver, access.messages, access.reports,
  closing.make_line, state.State.copy_reports,
]

claim never uses store.Table.get_all except [access.posts_asked_for]

fn main() {
  system.private_file_modes()  // so that this machine's other users can't read what it saves
  host = settings.host("HOST") else "127.0.0.1"
  port = settings.port("PORT") else 8080
  routes.config().validate(host)  // so that a bad setting stops it before it upgrades the data
  var page = built_page.load()
  with saved_state.Store = database.open(state.store_options) {
    // After a deploy, a returning visitor then downloads only what has changed in the scripts.
    earlier_pages.remember(edit page, database.upload_folder().path)
    people.add_first_admin()

    // Up to four cores serve requests. They share what's provided above, and each has its own
    // copy of anything that's created inside this call (stet doc SERVICE.cores).
    cores.each(config.core_count(port), _ => {
      http.serve(
        host,
        port,
        routes.config(),
        routes.identify,
        backend.error_response,
        store: database.upkeep(),
        router => {
          routes.add(edit router)

          router.public_page("GET /*", page)
          router.health("/healthz", () => true)
        },
        order: compression.Gzipped(),
      )
    })
  }
}
