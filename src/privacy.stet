// Proofs that a member learns nothing of paths, of reports or blocks against them, of clears,
// or of other people's conversations. Nothing calls this code.
//
// They compare two States that differ only in those secrets. The member gets the same replies from
// both, and after the next change, the two still differ only in secrets. views.stet covers folders.
part block_privacy

import error
import server/http { Response }
import server/saved_state { Tx }
import ./blocking
import ./blocks
import ./conversations { MessageText }
import ./delivery
import ./friends { Relation }
import ./messaging { Plan, StalePlan }
import ./pair { Pair }
import ./state { State }

// The reservations and the shortages are left out, so they may differ in any way.
spec fn looks_same(one: State, twin: State, member: Str) -> Bool {
  identical(one.friends, twin.friends)
    and one.conversations.looks_same(twin.conversations, member)
    and one.blocks.looks_same(twin.blocks, member)
}

// Every route that changes the State. Add a case for each new one. Clearing requests is a `clear`
// of each in turn.
pub type Write =
  | send(MessageText)
  | accept
  | decline
  | clear
  | set_reported(Bool)
  | ask
  | end
  | set_blocked(Bool)

spec fn Write.text(self) -> MessageText? {
  if self is :send(text) { text } else { none }
}

// A stale plan never reaches the client, since the handler plans again.
type Outcome = sent(Response) | asked(Relation) | done | refused(error.Error) | stale

fn Outcome.is_saved(self) -> Bool { self is :sent(_) | :asked(_) | :done }

fn outcome_of(edit state: State, tx: Tx, other: Str, write: Write, plan: Plan) -> Outcome {
  claim write is :set_blocked(_) or identical(state.blocks, (old state).blocks)
  claim if result.is_saved() and write is :set_blocked(is_blocked) {
    state.blocks.has_set((old state).blocks, tx, other, is_blocked)
  }

  claim if result.is_saved() {
    state.conversations.differs_only_at(
      (old state).conversations,
      tx,
      Pair.of(tx.user_id, other),
      write.text(),
    )
  }

  {
    match write {
      :send(text) => return :sent(delivery.reply_to_send(edit state, tx, other, text, plan))
      :accept => messaging.accept(edit state, tx, other)
      :decline => messaging.decline(edit state, tx, other)
      :clear => state.conversations.clear(tx, Pair.of(tx.user_id, other))
      :set_reported(is_reported) => state.conversations.set_reported(tx, other, is_reported)
      :ask => return :asked(blocking.ask(edit state, tx, other))
      :end => state.friends.end(tx, other)
      :set_blocked(is_blocked) => blocking.set_blocked(edit state, tx, other, is_blocked)
    }
  } catch failure {
    return match failure {
      StalePlan(_) => :stale
      error.Error(refusal) => :refused(refusal)
    }
  }

  :done
}

// A member's write gets the same reply or refusal from both States, whatever each one's search
// found, and leaves them looking the same.
pub fn own_write_tells_nothing(
  edit one: State,
  edit twin: State,
  tx: Tx,
  other: Str,
  write: Write,
  plan: Plan,
  twin_plan: Plan,
) -> ProofOnly<Bool> fails nothing {
  claim result

  spec looked_same = looks_same(one, twin, tx.user_id)
  outcome = outcome_of(edit one, tx, other, write, plan)
  twin_outcome = outcome_of(edit twin, tx, other, write, twin_plan)
  if outcome is :stale or twin_outcome is :stale { return proof_only(true) }

  prove if looked_same { outcome.is_saved() == twin_outcome.is_saved() } by { cases write }
  prove if looked_same { identical(outcome, twin_outcome) }

  prove if looked_same and outcome.is_saved() and write is :accept | :decline {
    one.conversations.looks_same(twin.conversations, tx.user_id)
  }

  prove if looked_same and outcome.is_saved() and write is :set_reported(_) {
    one.conversations.looks_same(twin.conversations, tx.user_id)
  }

  prove if looked_same and outcome.is_saved() and write is :ask | :end {
    one.conversations.looks_same(twin.conversations, tx.user_id)
  }

  prove if looked_same and outcome.is_saved() { identical(one.friends, twin.friends) } by {
    cases write
  }

  proof_only(
    if looked_same {
      identical(outcome, twin_outcome)
        and if outcome.is_saved() { looks_same(one, twin, tx.user_id) }
    }
  )
}

// Someone else's write, if it's saved in both States, leaves them looking the same to `member`.
// The one exception is a stranger's first message to `member`, who is meant to see its folder.
pub fn others_write_tells_nothing(
  edit one: State,
  edit twin: State,
  member: Str,
  tx: Tx,
  other: Str,
  write: Write,
  plan: Plan,
  twin_plan: Plan,
) -> ProofOnly<Bool> fails nothing {
  claim result

  is_from_stranger = write is :send(_)
    and other == member
    and not one.friends.are_friends(tx.user_id, member)
    and not one.conversations.has(Pair.of(tx.user_id, member))
  if is_from_stranger { return proof_only(true) }

  spec looked_same = looks_same(one, twin, member)
  spec had = one.conversations.has(Pair.of(tx.user_id, other))
  outcome = outcome_of(edit one, tx, other, write, plan)
  twin_outcome = outcome_of(edit twin, tx, other, write, twin_plan)
  if not outcome.is_saved() or not twin_outcome.is_saved() { return proof_only(true) }

  spec pair = Pair.of(tx.user_id, other)
  prove if looked_same and pair.has(member) and write is :accept | :decline {
    one.conversations.row_looks_same(twin.conversations, pair, member)
  }

  prove if looked_same and pair.has(member) and write is :set_reported(_) {
    one.conversations.row_looks_same(twin.conversations, pair, member)
  }

  prove if looked_same and pair.has(member) and write is :ask | :end {
    one.conversations.row_looks_same(twin.conversations, pair, member)
  }

  prove if looked_same and pair.has(member) and write is :set_blocked(_) {
    one.conversations.row_looks_same(twin.conversations, pair, member)
  }

  prove if looked_same and pair.has(member) and write is :send(_) and not had {
    one.conversations.row_looks_same(twin.conversations, pair, member)
  }

  prove if looked_same and pair.has(member) and write is :send(_) and had {
    one.conversations.row_looks_same(twin.conversations, pair, member)
  }

  prove if looked_same { one.conversations.looks_same(twin.conversations, member) }
  prove if looked_same { one.blocks.looks_same(twin.blocks, member) } by {
    if write is :set_blocked(is_blocked) {
      blocks.set_keeps_looks(
        ((old one).blocks, (old twin).blocks),
        (one.blocks, twin.blocks),
        member,
        tx,
        other,
        is_blocked,
      )
    }
  }

  prove if looked_same { identical(one.friends, twin.friends) }
  proof_only(if looked_same { looks_same(one, twin, member) })
}

// Making or withdrawing a report is a secret from everyone else, and so is a clear, or lifting a
// block. So is a message, an acceptance or a decline between two other people.
pub fn write_is_secret(
  edit state: State,
  member: Str,
  tx: Tx,
  other: Str,
  write: Write,
  plan: Plan,
) -> ProofOnly<Bool> fails nothing {
  claim result

  is_secret = match write {
    :set_reported(_) | :clear => member != tx.user_id
    :send(_) | :accept | :decline => member != tx.user_id and member != other
    :ask | :end => false
    :set_blocked(is_blocked) => member != tx.user_id and not is_blocked
  }

  spec before = state
  is_saved = outcome_of(edit state, tx, other, write, plan).is_saved()
  prove if is_secret and is_saved { identical(before.friends, state.friends) } by { cases write }
  prove if is_secret and is_saved { before.blocks.looks_same(state.blocks, member) } by {
    cases write
  }

  prove if is_secret and is_saved {
    before.conversations.looks_same(state.conversations, member)
  } by {
    cases write
  }

  proof_only(if is_secret and is_saved { looks_same(before, state, member) })
}

// A whole batch of a clear is a secret from everyone else, however many of them had written.
pub fn clear_is_secret(edit state: State, member: Str, tx: Tx, limit: Size) -> ProofOnly<Bool>
    fails nothing {
  claim result

  spec before = state
  _ = state.conversations.clear_requests(tx, limit)
  proof_only(member == tx.user_id or looks_same(before, state, member))
}

// The end of the 90 days is a secret from everyone but the message's recipient. So it doesn't
// matter that it only comes if the message was admitted.
pub fn expiry_is_secret(edit state: State, member: Str, edit tx: Tx, pair: Pair) -> ProofOnly<Bool>
    fails nothing {
  claim result

  spec before = state
  messaging.expire(edit state, edit tx, pair)
  proof_only(
    if not pair.has(member) or before.conversations.starter_of(pair) == member {
      looks_same(before, state, member)
    }
  )
}
