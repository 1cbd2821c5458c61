// The stored data, and the rules that every change to it has to pass.
//
// `keeps_rule` and `guard_rule` both check a rule as the server runs. They differ in its proof:
// - Use `keeps_rule` for a new rule if you can. The `proved require` after it has `stet prove` show
//   that no route or job can break it, starting from any rows at all.
// - Use `guard_rule` if that proof fails because it needs a fact about rows that the change doesn't
//   read. State the fact in a `spec fn`, add it to `new_state_is_valid`, and prove under
//   `if not tx.skips_proof` that every change keeps it, as the rules on blocks and units do.
import server/saved_state { Tx }
import server/store
import ./blocks { Blocks }
import ./conversations { Conversations }
import ./friends { Friends }
import ./pair { Pair }
import ./shortages { Shortages }
import ./trust { Trust, max_hops }

// Each part keeps its tables private to its own module. They name members by id.
pub type State {
  pub friends: Friends = Friends(),
  pub conversations: Conversations = Conversations(),
  pub trust: Trust = Trust(),
  pub shortages: Shortages = Shortages(),
  pub blocks: Blocks = Blocks(),
}

pub State is store.Tables

pub const database = saved_state.Database<State>.new()

pub State is saved_state.Stored {
  keeps_members = true

  // This runs after every change, whichever route or job made it. If a rule is broken, nothing is
  // saved.
  fn rules(before: State, after: State, edit tx: Tx) {
    // A new part won't compile until it's listed here. Give it rules too.
    State { friends, conversations: _, trust: _, shortages: _, blocks: _ } = after

    // This one has to stay here. A function only passes its helpers' `proved require` lines on to
    // the routes and jobs if it has one of its own.
    has_consent = friends.has_consent(before.friends, tx.user_id)
    kept_has_consent = tx.keeps_rule("a friendship needs both members to ask", has_consent)
    proved require kept_has_consent

    conversation_rules(before, after, edit tx)
    block_rules(before, after, edit tx)
    unit_rules(before, after, edit tx)
  }
}

// A new server starts out with each fact that the rules' proofs show is kept.
pub proof fn new_state_is_valid() {
  claim State {}.has_valid_units()
  claim State {}.is_all_apart() and State {}.is_all_filed()
}

// ## Conversations

fn conversation_rules(before: State, after: State, edit tx: Tx) {
  State { conversations, friends, .. } = after

  true_authors = conversations.has_true_authors(before.conversations, tx.user_id)
  kept_true_authors = tx.keeps_rule("nobody writes in another's name", true_authors)
  proved require kept_true_authors

  true_starters = conversations.has_true_starters(before.conversations, tx.user_id)
  kept_true_starters = tx.keeps_rule("a conversation's starter is who began it", true_starters)
  proved require kept_true_starters

  follows_messages = conversations.follows_messages(before.conversations, tx.now)
  kept_follows_messages =
    tx.keeps_rule("only a message moves a conversation's count or time", follows_messages)
  proved require kept_follows_messages

  in_order = conversations.has_stages_in_order(before.conversations)
  kept_in_order = tx.keeps_rule("a conversation is never closed, or admitted late", in_order)
  proved require kept_in_order

  one_message = conversations.waits_for_acceptance(before.conversations, friends, tx.user_id)
  kept_one_message = tx.keeps_rule("a stranger gets one message until it's accepted", one_message)
  proved require kept_one_message

  true_declines = conversations.has_true_declines(before.conversations, tx.user_id)
  kept_true_declines = tx.keeps_rule("only its recipient declines a message", true_declines)
  proved require kept_true_declines

  true_clears = conversations.has_true_clears(before.conversations, tx.user_id)
  kept_true_clears = tx.keeps_rule("a member only clears their own requests", true_clears)
  proved require kept_true_clears

  true_reports = conversations.has_true_reports(before.conversations, tx.user_id)
  kept_true_reports = tx.keeps_rule("nobody makes or withdraws another's report", true_reports)
  proved require kept_true_reports
}

// ## Blocks

fn block_rules(before: State, after: State, edit tx: Tx) {
  State { blocks, conversations, friends, .. } = after

  true_blockers = blocks.has_true_blockers(before.blocks, tx.user_id)
  kept_true_blockers = tx.keeps_rule("nobody makes or lifts another's block", true_blockers)
  proved require kept_true_blockers

  is_apart = blocks.all_changed(before.blocks, (one, other) => after.is_apart(one, other))
    and friends.all_changed(before.friends, (one, other) => after.is_apart(one, other))
  tx.guard_rule("nobody befriends or asks a member whom they block", is_apart)

  is_silent = conversations.all_addressed(before.conversations, (pair, _) => {
    not pair.has(tx.user_id) or not blocks.has(tx.user_id, pair.other(tx.user_id))
  })

  kept_silent = tx.keeps_rule("nobody writes to or answers a member whom they block", is_silent)
  proved require kept_silent

  is_filed = blocks.all_changed(before.blocks, (one, other) => after.is_filed(one, other))
    and conversations.all_changed(before.conversations, pair => {
      after.is_filed(pair.low, pair.high) and after.is_filed(pair.high, pair.low)
    })

  tx.guard_rule("a conversation is in `blocked` for just as long as the block lasts", is_filed)

  // The two guarded rules are proved here, from facts about all the rows at once.
  if not tx.skips_proof {
    proved require if before.is_all_apart() { is_apart and after.is_all_apart() }
    proved require if before.is_all_filed() { is_filed and after.is_all_filed() }
  }
}

// If `member` blocks `other`, they aren't friends, and `member` isn't asking to be.
fn State.is_apart(self, member: Str, other: Str) -> Bool {
  not @blocks.has(member, other)
    or not (@friends.are_friends(member, other) or @friends.has_asked(member, other))
}

fn State.is_filed(self, member: Str, other: Str) -> Bool {
  not @conversations.has(Pair.of(member, other))
    or @conversations.is_in_blocked(member, other) == @blocks.has(member, other)
}

pub spec fn State.is_all_apart(self) -> Bool {
  every member: Text {
    every other: Text { @is_apart(member, other) }
  }
}

pub spec fn State.is_all_filed(self) -> Bool {
  every member: Text {
    every other: Text { @is_filed(member, other) }
  }
}

// ## Units of trust

fn unit_rules(before: State, after: State, edit tx: Tx) {
  State { trust, shortages, blocks, conversations, friends } = after

  is_counted = trust.is_counted(before.trust)
  tx.guard_rule("every reservation counts toward capacity", is_counted)

  along_friendships = trust.follows_friendships(before.trust, friends, tx)
  kept_along_friendships =
    tx.keeps_rule("units are reserved along a path from the sender", along_friendships)
  proved require kept_along_friendships

  short_paths = trust.has_short_paths(before.trust)
  kept_short_paths = tx.keeps_rule("a message reserves a limited number of units", short_paths)
  proved require kept_short_paths

  // This is the one rule that's only checked, and has no proof.
  few_shortages = shortages.counted_since(before.shortages) <= max_hops
  tx.guard_rule("a message is held back by a limited number of friendships", few_shortages)

  freed_rightly = trust.is_freed_rightly(before.trust, tx, sender => {
    pair = Pair.of(tx.user_id, sender)
    (conversations.is_open(pair) or conversations.is_declined(pair))
      and not conversations.has_reported(tx.user_id, sender)
      and not blocks.has(tx.user_id, sender)
  })

  kept_freed_rightly = tx.keeps_rule(
    "only an answer frees units early, and not under a report or a block",
    freed_rightly,
  )
  proved require kept_freed_rightly

  answers_free = conversations.all_addressed(before.conversations, (pair, starter) => {
    starter == tx.user_id or not trust.is_reserved_for(pair)
  })

  tx.guard_rule("accepting, answering or declining a message frees its units", answers_free)

  is_backed = conversations.all_changed(before.conversations, pair => after.is_backed(pair))
    and trust.all_changed(before.trust, pair => after.is_backed(pair))
  tx.guard_rule("a stranger's message is in an inbox only while it holds units", is_backed)

  // The other three guarded rules are proved here, from facts about all the rows at once.
  if not tx.skips_proof {
    proved require if before.is_all_backed() { after.is_all_backed() }
    proved require if before.trust.is_valid() { trust.is_valid() }
    proved require if before.trust.wastes_nothing() { trust.wastes_nothing() }
    proved require if before.is_paid_by_starters() { after.is_paid_by_starters() }
    proved require if before.is_paid_by_starters() and before.trust.is_valid() { answers_free }
  }
}

fn State.is_backed(self, pair: Pair) -> Bool {
  not @conversations.is_admitted(pair) or @trust.is_reserved_for(pair)
}

// `is_backed`, of every conversation. A new server starts out like this, and every change keeps it.
pub spec fn State.is_all_backed(self) -> Bool {
  every pair: Pair {
    if @conversations.admits(pair) { @trust.reserves_for(pair) }
  }
}

// Each reservation's path begins with whoever started its conversation.
pub spec fn State.is_paid_by_starters(self) -> Bool {
  every pair: Pair {
    if @trust.reserves_for(pair) {
      @conversations.starter_of(pair) == @trust.path_between(pair).first()
    }
  }
}

// All that a new server's units start out with, and that every change keeps.
pub spec fn State.has_valid_units(self) -> Bool {
  @is_all_backed() and @is_paid_by_starters() and @trust.is_valid() and @trust.wastes_nothing()
}
