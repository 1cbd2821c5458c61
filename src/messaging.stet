// What happens when a member sends or accepts a message. `tx.user_id` is that member.
import error
import server/saved_state { Tx }
import ./conversations { MessageText, Stage }
import ./pair { Pair }
import ./state { State }
import ./trust { Search }

// Searches for a path, or returns none if the message doesn't need one. A search may cover much of
// the network, so it's made before the change that sends the message, where other writers would
// have to wait for it.
pub fn plan_for(state: State, sender: Str, recipient: Str) -> Search? {
  if sender == recipient
      or state.friends.are_friends(sender, recipient)
      or state.conversations.has(Pair.of(sender, recipient)) {
    return none
  }

  state.trust.search(state.friends, sender, recipient)
}

// The state has changed since the plan was made, as when another message took the last unit.
pub data StalePlan {}

// Returns the message's number in its conversation.
pub fn send(edit state: State, tx: Tx, recipient: Str, text: MessageText, plan: Search?) -> Int {
  sender = tx.user_id
  if recipient == sender {
    fail error.bad_request("you can't write to yourself", code: "yourself")
  }

  refuse_if_reported(state, tx, recipient)
  pair = Pair.of(sender, recipient)
  are_friends = state.friends.are_friends(sender, recipient)

  if not state.conversations.has(pair) {
    stage = if are_friends { :open } else { admit(edit state, tx, recipient, plan) }
    state.conversations.start(tx, recipient, stage)
  } else if state.conversations.was_sent_to(sender, recipient) {
    accept(edit state, tx, recipient)
  } else if are_friends {
    state.conversations.open(pair)
  } else if not state.conversations.is_open(pair) {
    fail not_accepted()
  }

  state.conversations.add_message(tx, recipient, text)
}

// Decides where a stranger's first message goes, and reserves its units.
fn admit(edit state: State, tx: Tx, recipient: Str, plan: Search?) -> Stage {
  search = plan else fail StalePlan {}
  match search {
    :no_path(bottlenecks) => {
      for friendship in bottlenecks { state.shortages.record(tx.now, friendship) }
      :requested
    }
    :free(path) => {
      if not state.trust.reserve(tx, state.friends, recipient, path) { fail StalePlan {} }
      :admitted
    }
  }
}

// Accepts `other`'s first message and frees its units. It's harmless to do that twice.
pub fn accept(edit state: State, tx: Tx, other: Str) {
  pair = Pair.of(tx.user_id, other)
  if not state.conversations.has(pair) { fail error.not_found() }
  refuse_if_reported(state, tx, other)

  if state.conversations.was_sent_to(tx.user_id, other) {
    state.conversations.open(pair)
    state.trust.release(other, tx.user_id)
  } else if not state.conversations.is_open(pair) {
    fail not_accepted()
  }
}

// Frees the units of a message that was never accepted. It then leaves the inbox, so that the same
// units never stand behind two messages there.
pub fn expire(edit state: State, edit tx: Tx, pair: Pair) {
  if state.trust.expire(tx.now, pair) { state.conversations.demote(pair) }
}

// A member has to withdraw their own report first, so that a slip can't free a spammer's units.
fn refuse_if_reported(state: State, tx: Tx, other: Str) {
  if state.conversations.has_reported(tx.user_id, other) {
    fail error.conflict("you've reported this conversation", code: "reported_by_you")
  }
}

fn not_accepted() -> error.Error {
  error.conflict("they haven't accepted your first message", code: "not_accepted")
}
