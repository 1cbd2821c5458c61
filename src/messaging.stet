// What happens when a member sends, accepts or declines a message. `tx.user_id` is that member.
import error
import server/saved_state { Tx }
import ./blocking
import ./conversations { MessageText, Stage }
import ./friends { Friends }
import ./pair { Pair }
import ./shortages { Shortages }
import ./state { State }
import ./trust { Search, Trust }

// What a search found, or none if there was no search. It's private, so that the handler that
// carries it from the search to the change can't let it show.
pub type Plan { search: Search? }

// For a message between friends, or in a conversation that has begun. It's stale if the message
// needs a path after all, as when the friendship has just ended.
pub fn Plan.no_path_needed() -> Plan { Plan { search: none } }

// For a search that's too long to make now. It goes stale on purpose, so that the search is made
// later, but a message that's refused anyway still gets its refusal at once.
pub fn Plan.postponed() -> Plan { Plan { search: none } }

// For a search that won't be made at all. It's never stale, and holds and counts nothing.
pub fn Plan.given_up() -> Plan { Plan { search: :no_path([]) } }

// Whether this is a stranger's first message, which its sender knows already.
pub fn needs_path(state: State, sender: Str, recipient: Str) -> Bool {
  sender != recipient
    and not state.friends.are_friends(sender, recipient)
    and not state.conversations.has(Pair.of(sender, recipient))
}

// A search may cover much of the network, so it's made before the change that sends the message,
// where other writers would have to wait for it.
pub fn plan_for(state: State, sender: Str, recipient: Str) -> Plan {
  if not needs_path(state, sender, recipient) { return Plan.no_path_needed() }
  Plan { search: state.trust.search(sender, recipient, member => state.friends.of(member)) }
}

data TooLong {}

// Returns the same plan, or none if the lists of friends that its search has to read have more than
// `max_names` between them.
pub fn limited_plan_for(state: State, sender: Str, recipient: Str, max_names: Size) -> Plan? {
  if not needs_path(state, sender, recipient) { return Plan.no_path_needed() }

  var names = 0
  search = state.trust.search(sender, recipient, member => {
    names += state.friends.count_of(member)
    if names > max_names { fail TooLong {} }
    state.friends.of(member)
  }) catch TooLong {} {
    return none
  }

  Plan { search }
}

// The state has changed since the plan was made, as when another message took the last unit.
pub data StalePlan {}

// Returns the message's number in its conversation.
pub fn send(edit state: State, tx: Tx, recipient: Str, text: MessageText, plan: Plan) -> Int {
  // The message is saved as it was written, and no other conversation changes.
  claim identical(state.friends, (old state).friends)
    and identical(state.blocks, (old state).blocks)
  claim if succeeds {
    pair = Pair.of(tx.user_id, recipient)
    blockers: [Text] = if state.blocks.has(recipient, tx.user_id) { [recipient] } else { [] }
    result == (old state).conversations.count_in(pair) + 1
      and state.conversations.has_one_more((old state).conversations, tx, pair, text, blockers)
      and state.conversations.is_open(pair) == may_talk(old state, tx.user_id, recipient)
      and not state.conversations.is_declined(pair)
  }

  // Nothing else is refused, and only a stranger's first message ever has to be planned again.
  claim if is_refused(old state, tx.user_id, recipient) {
    fails error.Error(_)
  } else {
    succeeds or fails StalePlan(_)
  }

  claim if fails StalePlan(_) { not may_talk(old state, tx.user_id, recipient) }

  // A plan with no path never has to be made again.
  claim if plan.search is some(:no_path(_)) and not is_refused(old state, tx.user_id, recipient) {
    succeeds
  }

  // A stranger's first message is admitted if the plan's path still has room.
  claim if plan.search is some(:free(path))
      and (old state).trust.can_carry((old state).friends, tx.user_id, recipient, path)
      and not is_refused(old state, tx.user_id, recipient)
      and not may_talk(old state, tx.user_id, recipient) {
    succeeds and state.conversations.admits(Pair.of(tx.user_id, recipient))
  }

  // Nothing but the search decides whether a first message that's saved is admitted.
  claim if succeeds and not may_talk(old state, tx.user_id, recipient) {
    state.conversations.admits(Pair.of(tx.user_id, recipient)) == (plan.search is some(:free(_)))
  }

  // An answer accepts the first message.
  claim if can_accept(old state, tx.user_id, recipient) {
    succeeds and has_accepted(old state, state, Pair.of(tx.user_id, recipient))
  }

  sender = tx.user_id
  if recipient == sender {
    fail error.bad_request("you can't write to yourself", code: "yourself")
  }

  refuse_if_blocked_or_reported(state, tx, recipient)
  pair = Pair.of(sender, recipient)
  are_friends = state.friends.are_friends(sender, recipient)

  if not state.conversations.has(pair) {
    stage = if are_friends {
      :open
    } else {
      admit(edit state.trust, edit state.shortages, state.friends, tx, recipient, plan)
    }

    state.conversations.start(tx, recipient, stage)
    blocking.file_conversation(edit state, recipient, sender)
  } else if state.conversations.was_sent_to(sender, recipient) {
    accept(edit state, tx, recipient)
  } else if are_friends {
    state.conversations.open(pair)
  } else if state.conversations.is_declined(pair) {
    fail error.conflict("they've declined your first message", code: "declined")
  } else if not state.conversations.is_open(pair) {
    fail not_accepted()
  }

  state.conversations.add_message(tx, recipient, text)
}

// Decides where a stranger's first message goes, and reserves its units. It isn't given the blocks,
// since a second account would see any difference that they made.
fn admit(
  edit trust: Trust,
  edit shortages: Shortages,
  friends: Friends,
  tx: Tx,
  recipient: Str,
  plan: Plan,
) -> Stage {
  search = plan.search else fail StalePlan {}
  match search {
    :no_path(bottlenecks) => {
      for friendship in bottlenecks { shortages.record(tx.now, friendship) }
      :requested
    }
    :free(path) => {
      if not trust.reserve(tx, friends, recipient, path) { fail StalePlan {} }
      :admitted
    }
  }
}

// Accepts `other`'s first message and frees its units. It's harmless to do that twice.
pub fn accept(edit state: State, tx: Tx, other: Str) {
  claim if can_accept(old state, tx.user_id, other) {
    succeeds and has_accepted(old state, state, Pair.of(tx.user_id, other))
  }

  pair = Pair.of(tx.user_id, other)
  if not state.conversations.has(pair) { fail error.not_found() }
  refuse_if_blocked_or_reported(state, tx, other)

  if state.conversations.was_sent_to(tx.user_id, other) {
    state.conversations.open(pair)
    state.trust.release(other, tx.user_id)
  } else if not state.conversations.is_open(pair) {
    fail not_accepted()
  }
}

// Declines `other`'s first message and frees its units. It's harmless to do that twice.
pub fn decline(edit state: State, tx: Tx, other: Str) {
  claim if can_accept(old state, tx.user_id, other)
      and not (old state).conversations.is_open(Pair.of(tx.user_id, other)) {
    succeeds
      and state.conversations.is_declined(Pair.of(tx.user_id, other))
      and state.trust.has_freed((old state).trust, Pair.of(tx.user_id, other))
  }

  pair = Pair.of(tx.user_id, other)
  if not state.conversations.has(pair) { fail error.not_found() }
  refuse_if_blocked_or_reported(state, tx, other)

  if state.conversations.is_open(pair) or not state.conversations.was_sent_to(tx.user_id, other) {
    fail error.conflict("no first message of theirs is waiting", code: "nothing_to_decline")
  }

  state.conversations.decline(pair)
  state.trust.release(other, tx.user_id)
}

// Frees the units of a message that was never answered. It then leaves the inbox, so that the same
// units never stand behind two messages there.
pub fn expire(edit state: State, edit tx: Tx, pair: Pair) {
  claim if (old state).trust.end_of(pair) is some(end) and end <= (old tx).now {
    state.trust.has_freed((old state).trust, pair) and not state.conversations.admits(pair)
  }

  if state.trust.expire(tx.now, pair) { state.conversations.demote(pair) }
}

// A member has to undo their own block or report first, so that a slip can't free a spammer's
// units.
fn refuse_if_blocked_or_reported(state: State, tx: Tx, other: Str) {
  blocking.refuse_if_blocked(state, tx, other)
  if state.conversations.has_reported(tx.user_id, other) {
    fail error.conflict("you've reported this conversation", code: "reported_by_you")
  }
}

fn not_accepted() -> error.Error {
  error.conflict("they haven't accepted your first message", code: "not_accepted")
}

// ## For proofs

spec fn is_refused(state: State, sender: Str, recipient: Str) -> Bool {
  sender == recipient
    or state.blocks.has(sender, recipient)
    or state.conversations.has_reported(sender, recipient)
    or (state.conversations.has(Pair.of(sender, recipient))
      and not may_talk(state, sender, recipient))
}

spec fn may_talk(state: State, sender: Str, recipient: Str) -> Bool {
  state.friends.are_friends(sender, recipient)
    or state.conversations.is_open(Pair.of(sender, recipient))
    or state.conversations.was_sent_to(sender, recipient)
}

// `other` began their conversation, and `member` doesn't have it reported or them blocked.
spec fn can_accept(state: State, member: Str, other: Str) -> Bool {
  state.has_valid_units()
    and member != other
    and state.conversations.starter_of(Pair.of(member, other)) == other
    and not state.conversations.has_reported(member, other)
    and not state.blocks.has(member, other)
}

// The conversation is open, and any units that it held are free.
spec fn has_accepted(before: State, after: State, pair: Pair) -> Bool {
  after.conversations.is_open(pair) and after.trust.has_freed(before.trust, pair)
}
