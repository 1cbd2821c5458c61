// A private messaging service, where a stranger's first message needs trust from a path of
// friendships to reach the inbox.
//
// NOTES.md lists what must never happen, and `State.rules` in state.stet checks every change.

import cores
import settings
import system
import server/config
import server/http
import server/members
import server/saved_state
import server/saved_state_disk
import server/slots
import ./accounts
import ./blocks { Blocks }
import ./bounds
import ./conversations { Conversations }
import ./delivery
import ./friend_routes
import ./message_routes
import ./messaging
import ./moderation
import ./privacy
import ./sending
import ./state { database }

// Conversations are only read by the two handlers that are proved to read the caller's own.
claim never uses Conversations.in_folder except [message_routes.list_folder]
claim never uses Conversations.messages_between except [message_routes.list_messages]

// Likewise, a member is only ever sent their own list of blocks.
claim never uses Blocks.page except [friend_routes.list_blocks]

// Every message goes through the handler that's proved to charge its sender's allowance.
claim never uses Conversations.add_message except [delivery.deliver]
claim never uses delivery.deliver except [sending.send]

// A search of any length is only made while holding a slot, so that they can't take every core.
claim before messaging.plan_for(_, _, _) inside slots.run_when_free { true }

pub fn add_routes(edit router: http.Router<Text>) {
  accounts.add_routes(edit router)
  friend_routes.add_routes(edit router)
  message_routes.add_routes(edit router)
  moderation.add_routes(edit router)
  router.health("/healthz", () => true)
}

// HOSTS lists the names that the server answers to, and DATA is the folder for its data.
fn main() {
  system.private_file_modes()  // so that this machine's other users can't read what it saves
  host = settings.host("HOST") else "127.0.0.1"
  port = settings.port("PORT") else 8080
  removed_moderator = settings.text("REMOVE_MODERATOR")

  http_config = http.Config { max_body: 65_536, staff_role: accounts.moderator_role }

  // Check the settings first, since opening the data may upgrade it, and that can't be undone.
  http_config.validate(host)
  with saved_state.Store = saved_state_disk.open(database) {
    // This comes first, so that a start which it refuses adds no moderator.
    if removed_moderator is some(name) { accounts.remove_moderator(name) }
    members.add_admin_from_env(
      "MODERATOR_NAME",
      "MODERATOR_PASSWORD",
      database,
      accounts.moderator_role,
    )
    cores.each(config.core_count(port), _ => {
      http.serve(
        host,
        port,
        http_config,
        accounts.sign_in,
        http.coded_errors,
        add_routes,
        store: database.upkeep(),
      )
    })
  }
}
