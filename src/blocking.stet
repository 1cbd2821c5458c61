// What a block does. `tx.user_id` is the member who blocks.
//
// It only limits what that member can do, and sorts what they see. Nothing that anyone else sees
// may depend on it, or they could tell that it's there.
import error
import server/saved_state { Tx }
import ./friends { Relation }
import ./state { State }

// Blocks or unblocks `other`.
pub fn set_blocked(edit state: State, tx: Tx, other: Str, is_blocked: Bool) {
  state.blocks.set(tx, other, is_blocked)
  if is_blocked { state.friends.withdraw(tx, other) }
  file_conversation(edit state, tx.user_id, other)
}

// Has any conversation between the two in `member`'s `blocked` just if they block `other`.
pub fn file_conversation(edit state: State, member: Str, other: Str) {
  state.conversations.set_blocked(member, other, state.blocks.has(member, other))
}

// Asks `other` for a friendship, unless the member blocks them.
pub fn ask(edit state: State, tx: Tx, other: Str) -> Relation {
  refuse_if_blocked(state, tx, other)
  state.friends.ask(tx, other)
}

pub fn refuse_if_blocked(state: State, tx: Tx, other: Str) {
  if state.blocks.has(tx.user_id, other) {
    fail error.conflict("you've blocked them", code: "blocked_by_you")
  }
}
