// Whom each member blocks. A block is a secret from everyone else, including moderators.
import error
import server/saved_state { Tx }
import server/store { Page }

const max_blocks = 5_000

pub type Blocks {
  // When each was made, by who blocks and whom they block.
  rows: store.Table<(Text, Text), Moment> = store.Table(),
}

pub Blocks is store.Tables

pub fn Blocks.new() -> Blocks { Blocks {} }

// Whether `member` blocks `other`.
pub fn Blocks.has(self, member: Str, other: Str) -> Bool { @rows.has((member, other)) }

// Returns a page of the ids of those whom `member` blocks.
pub fn Blocks.page(self, member: Str, cursor: Str, limit: Int) -> Page<Text> {
  @rows.all().under(member).page(cursor, limit, ((_, blocked), _) => blocked)
}

// Makes or lifts the member's block of `other`. It's harmless to do either twice.
pub fn Blocks.set(edit self, tx: Tx, other: Str, is_blocked: Bool) {
  // The routes and the rules both ask `has`, so this keeps them from sharing a mistake.
  claim if succeeds { @has(tx.user_id, other) == is_blocked }
  claim if succeeds { @has_set(old self, tx, other, is_blocked) }

  // Only a block of oneself, or one past the 5,000th, is refused.
  claim fails
    == (other == tx.user_id
      or (is_blocked
        and not (old self).has(tx.user_id, other)
        and (old @rows).count_in(:under(tx.user_id)) >= 5_000))

  member = tx.user_id
  if other == member {
    fail error.bad_request("you can't block yourself", code: "yourself")
  }

  if not is_blocked {
    @rows.remove((member, other))
  } else if not @has(member, other) {
    if @rows.count_under(member) >= max_blocks {
      fail error.conflict("you block too many members", code: "too_many_blocks")
    }

    @rows.insert((member, other), tx.now)
  }
}

// ## Rules

// A block is made or lifted only by the member whose block it is.
pub fn Blocks.has_true_blockers(self, before: Blocks, member: Str) -> Bool {
  @all_changed(before, (blocker, _) => blocker == member)
}

// Whether `rule` is true of who blocks and whom they block, for each block that's made or lifted.
pub fn Blocks.all_changed(self, before: Blocks, rule: fn(Str, Str) -> Bool) -> Bool {
  @rows.all_changes(before.rows, ((blocker, blocked), _, _) => rule(blocker, blocked))
}

// ## For proofs

// `member` has the same blocks in both.
pub spec fn Blocks.looks_same(self, twin: Blocks, member: Str) -> Bool {
  @rows.count_in(:under(member)) == twin.rows.count_in(:under(member))
    and every other: Text { @rows.row((member, other)) == twin.rows.row((member, other)) }
}

// This is `before` with the member's block of `other` made or lifted.
pub spec fn Blocks.has_set(self, before: Blocks, tx: Tx, other: Str, is_blocked: Bool) -> Bool {
  key = (tx.user_id, other)
  @rows.differs_only_at(before.rows, key)
    and @rows.row(key) == if is_blocked { some(before.rows.row(key) else tx.now) } else { none }
}

pub proof fn set_keeps_looks(
  before: (Blocks, Blocks),
  after: (Blocks, Blocks),
  member: Str,
  tx: Tx,
  other: Str,
  is_blocked: Bool,
) {
  require before.0.looks_same(before.1, member)
  require after.0.has_set(before.0, tx, other, is_blocked)
  require after.1.has_set(before.1, tx, other, is_blocked)
  claim after.0.looks_same(after.1, member)
}
