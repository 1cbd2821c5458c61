// Proofs that nobody else can tell a block from an ended friendship or request, however many
// accounts they have. Nothing calls this code.
//
// They compare two States that differ only in one member's blocks. Unlike in privacy.stet, the
// units and shortages have to stay equal too, since a second account or a moderator can see those.
part of privacy

spec fn has_same_network(one: State, twin: State) -> Bool {
  identical(one.friends, twin.friends)
    and identical(one.trust, twin.trust)
    and identical(one.shortages, twin.shortages)
}

spec fn differs_only_in_blocks(one: State, twin: State, blocker: Str) -> Bool {
  has_same_network(one, twin)
    and one.conversations.differs_only_in_blocks(twin.conversations, blocker)
    and every member: Text {
      member == blocker or one.blocks.looks_same(twin.blocks, member)
    }
}

// Apart from the block itself, blocking only withdraws from the friendship, and unblocking does
// nothing.
pub fn block_is_like_withdrawing(
  edit one: State,
  edit twin: State,
  tx: Tx,
  other: Str,
  is_blocked: Bool,
) -> ProofOnly<Bool> fails nothing {
  claim result

  twin = copy one
  blocking.set_blocked(edit one, tx, other, is_blocked) catch _ { return proof_only(true) }
  if is_blocked { twin.friends.withdraw(tx, other) }
  proof_only(
    differs_only_in_blocks(one, twin, tx.user_id)
      and one.conversations.has_same_stages(twin.conversations)
  )
}

// Everyone else sees the same in both, and so gets the same replies, as privacy.stet proves.
pub proof fn blocks_are_hidden(one: State, twin: State, blocker: Str, member: Str) {
  require differs_only_in_blocks(one, twin, blocker), member != blocker
  claim looks_same(one, twin, member)
}

// Anyone's message that's saved in both, after the same search, leaves them differing only in those
// blocks. So it reserves the same units, and reaches the same folder of anyone but the blocker.
pub fn send_ignores_blocks(
  edit one: State,
  edit twin: State,
  blocker: Str,
  tx: Tx,
  other: Str,
  text: MessageText,
  plan: Plan,
) -> ProofOnly<Bool> fails nothing {
  claim result

  spec was_alike = differs_only_in_blocks(one, twin, blocker)
  spec pair = Pair.of(tx.user_id, other)

  if not send_in_both(edit one, edit twin, blocker, tx, other, text, plan) {
    return proof_only(true)
  }

  prove if was_alike {
    one.conversations.row_differs_only_in_blocks(twin.conversations, pair, blocker)
  }

  proof_only(if was_alike { differs_only_in_blocks(one, twin, blocker) })
}

// Returns whether it was saved in both.
fn send_in_both(
  edit one: State,
  edit twin: State,
  blocker: Str,
  tx: Tx,
  other: Str,
  text: MessageText,
  plan: Plan,
) -> Bool fails nothing {
  spec pair = Pair.of(tx.user_id, other)
  spec was_alike = has_same_network(old one, old twin)
    and (old one).conversations.row_differs_only_in_blocks((old twin).conversations, pair, blocker)
  claim if result and was_alike {
    has_same_network(one, twin)
      and one.conversations.admits(pair) == twin.conversations.admits(pair)
  }

  spec is_first = not one.conversations.has(pair)
  _ = messaging.send(edit one, tx, other, text, plan) catch _ { return false }
  _ = messaging.send(edit twin, tx, other, text, plan) catch _ { return false }
  prove if was_alike and not is_first { identical(one.shortages, twin.shortages) }
  prove if was_alike and not is_first { identical(one.trust, twin.trust) }
  prove if was_alike and is_first { identical(one.shortages, twin.shortages) }
  prove if was_alike and is_first { identical(one.trust, twin.trust) }

  true
}

// So does any other write.
pub fn write_ignores_blocks(
  edit one: State,
  edit twin: State,
  blocker: Str,
  tx: Tx,
  other: Str,
  write: Write,
  plan: Plan,
) -> ProofOnly<Bool> fails nothing {
  claim result

  if write is :send(_) { return proof_only(true) }

  spec was_alike = differs_only_in_blocks(one, twin, blocker)
  spec pair = Pair.of(tx.user_id, other)
  prove if was_alike {
    one.conversations.row_differs_only_in_blocks(twin.conversations, pair, blocker)
  }

  outcome = outcome_of(edit one, tx, other, write, plan)
  twin_outcome = outcome_of(edit twin, tx, other, write, plan)
  if not outcome.is_saved() or not twin_outcome.is_saved() { return proof_only(true) }

  prove if was_alike { identical(one.friends, twin.friends) }
  prove if was_alike { identical(one.shortages, twin.shortages) }
  prove if was_alike { identical(one.trust, twin.trust) }
  prove if was_alike and write is :accept {
    one.conversations.row_differs_only_in_blocks(twin.conversations, pair, blocker)
  }

  prove if was_alike and write is :decline {
    one.conversations.row_differs_only_in_blocks(twin.conversations, pair, blocker)
  }

  prove if was_alike and write is :set_blocked(_) {
    one.conversations.row_differs_only_in_blocks(twin.conversations, pair, blocker)
  }

  prove every member: Text {
    if was_alike and member != blocker { one.blocks.looks_same(twin.blocks, member) }
  } by {
    if was_alike and member != blocker and write is :set_blocked(is_blocked) {
      blocks.set_keeps_looks(
        ((old one).blocks, (old twin).blocks),
        (one.blocks, twin.blocks),
        member,
        tx,
        other,
        is_blocked,
      )
    }
  }

  proof_only(if was_alike { differs_only_in_blocks(one, twin, blocker) })
}

// So does the end of a hold.
pub fn expiry_ignores_blocks(
  edit one: State,
  edit twin: State,
  blocker: Str,
  edit tx: Tx,
  pair: Pair,
) -> ProofOnly<Bool> fails nothing {
  claim result

  spec was_alike = differs_only_in_blocks(one, twin, blocker)
  messaging.expire(edit one, edit tx, pair)
  messaging.expire(edit twin, edit tx, pair)
  proof_only(if was_alike { differs_only_in_blocks(one, twin, blocker) })
}
