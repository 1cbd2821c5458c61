// What happens when a member sends or accepts a message. `tx.user_id` is that member.
import error
import server/saved_state { Tx }
import ./conversations { MessageText }
import ./pair { Pair }
import ./state { State }

// Returns the message's number in its conversation.
pub fn send(edit state: State, tx: Tx, recipient: Str, text: MessageText) -> Int {
  sender = tx.user_id
  if recipient == sender {
    fail error.bad_request("you can't write to yourself", code: "yourself")
  }

  pair = Pair.of(sender, recipient)
  are_friends = state.friends.are_friends(sender, recipient)

  if not state.conversations.has(pair) {
    state.conversations.start(tx, recipient, if are_friends { :open } else { :requested })
  } else if state.conversations.was_sent_to(sender, recipient) {
    accept(edit state, tx, recipient)
  } else if are_friends {
    state.conversations.open(pair)
  } else if not state.conversations.is_open(pair) {
    fail not_accepted()
  }

  state.conversations.add_message(tx, recipient, text)
}

// Accepts `other`'s first message. It's harmless on a conversation that's already open.
pub fn accept(edit state: State, tx: Tx, other: Str) {
  pair = Pair.of(tx.user_id, other)
  if not state.conversations.has(pair) { fail error.not_found() }

  if state.conversations.was_sent_to(tx.user_id, other) {
    state.conversations.open(pair)
  } else if not state.conversations.is_open(pair) {
    fail not_accepted()
  }
}

fn not_accepted() -> error.Error {
  error.conflict("they haven't accepted your first message", code: "not_accepted")
}
