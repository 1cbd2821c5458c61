// Proofs about what a member is shown of the conversations. Nothing calls this code.
part of conversations

// A folder has just the member's own conversations that belong there, with the latest message
// first. Whatever the cursor, a page shows nothing but their summaries.
pub fn folder_has_just_own(
  conversations: Conversations,
  member: Str,
  folder: Folder,
  cursor: Str,
  limit: Int,
) -> ProofOnly<Bool> {
  claim result

  walk = conversations.walk(member, folder)
  listed = (copy walk).keys()
  spec rows = conversations.rows
  prove every pair: Pair {
    if walk.plan.rows.get(pair) is some(row) { listed.has(pair) and rows.row(pair) == row }
  }

  prove identical(walk.plan, conversations.walk(member, folder).plan)
  page = conversations.in_folder(member, folder, cursor, limit)
  prove every summary in page.items {
    any pair: Pair {
      walk.plan.rows.get(pair) is some(row)
        and pair.has(member)
        and row.summary(pair.other(member)) == summary
    }
  }

  spec has_just_own = every pair: Pair {
    listed.has(pair) == (pair.has(member) and rows.row(pair)?.folder_for(member) == folder)
  }

  spec is_latest_first = every at in 1..listed.size {
    rows.row(listed[at - 1]) is some(later)
      and rows.row(listed[at]) is some(earlier)
      and later.last_at >= earlier.last_at
  }

  spec shows_only_those = every summary in page.items {
    any pair in listed {
      pair.has(member) and rows.row(pair)?.summary(pair.other(member)) == summary
    }
  }

  prove has_just_own
  prove is_latest_first
  prove shows_only_those
  proof_only(has_just_own and is_latest_first and shows_only_those)
}

// Two sets of conversations differ only in what's kept from `member`: other people's conversations,
// reports and blocks against them, and whether their own first messages were admitted or cleared.
pub spec fn Conversations.looks_same(self, twin: Conversations, member: Str) -> Bool {
  has_same_rows = every pair: Pair {
    if pair.has(member) { rows_look_same(@rows.row(pair), twin.rows.row(pair), member) }
  }

  has_same_messages = every key: (Pair, Int) {
    if key.0.has(member) { @messages.row(key) == twin.messages.row(key) }
  }

  has_same_rows and has_same_messages
}

// The same, of just one conversation's row.
pub spec fn Conversations.row_looks_same(
  self,
  twin: Conversations,
  pair: Pair,
  member: Str,
) -> Bool {
  rows_look_same(@rows.row(pair), twin.rows.row(pair), member)
}

// No other row has changed than the pair's, and the only new message is `text`, if there is one.
pub spec fn Conversations.differs_only_at(
  self,
  before: Conversations,
  tx: Tx,
  pair: Pair,
  text: MessageText?,
) -> Bool {
  key = (pair, before.count_in(pair) + 1)
  has_same_rows = every other: Pair { other == pair or @rows.row(other) == before.rows.row(other) }
  has_same_rows and match text {
    some(sent) => @messages.differs_only_at(before.messages, key)
      and @messages.row(key) == Message { author: tx.user_id, text: sent, sent_at: tx.now }
    none => identical(@messages, before.messages)
  }
}

spec fn rows_look_same(row: Conversation?, twin_row: Conversation?, member: Str) -> Bool {
  one = row else return twin_row is none
  twin = twin_row else return false
  twin == Conversation {
    ..one,
    stage: twin.stage,
    reporters: twin.reporters,
    blockers: twin.blockers,
  }
    and twin.reporters.has(member) == one.reporters.has(member)
    and twin.blockers.has(member) == one.blockers.has(member)
    and (twin.stage == one.stage
      or (member == one.starter and one.is_unanswered() and twin.is_unanswered()))
}

spec fn Conversation.is_unanswered(self) -> Bool { @stage is :admitted | :requested | :cleared }

// Where only secrets differ, a folder has the same conversations, with the same summaries. So no
// row shows a report or a block by the other member, or its sender whether it was admitted or
// cleared.
pub fn folder_tells_nothing(
  one: Conversations,
  twin: Conversations,
  member: Str,
  folder: Folder,
) -> ProofOnly<Bool> fails nothing {
  claim result

  listed = one.walk(member, folder).keys()
  twin_listed = twin.walk(member, folder).keys()
  spec has_same_pairs = every pair: Pair { listed.has(pair) == twin_listed.has(pair) }
  spec has_same_summaries = every pair in listed {
    every other: Text {
      one.rows.row(pair)?.summary(other) == twin.rows.row(pair)?.summary(other)
    }
  }

  prove every pair: Pair {
    listed.has(pair) == (pair.has(member) and one.rows.row(pair)?.folder_for(member) == folder)
  }

  prove every pair: Pair {
    twin_listed.has(pair)
      == (pair.has(member) and twin.rows.row(pair)?.folder_for(member) == folder)
  }

  prove if one.looks_same(twin, member) { has_same_pairs }
  prove if one.looks_same(twin, member) { has_same_summaries }
  proof_only(if one.looks_same(twin, member) { has_same_pairs and has_same_summaries })
}

// A conversation has the same place among a member's keys in the index, whatever its secrets are.
// The store makes a folder's order, pages and cursors from just those keys and the pairs.
pub fn order_tells_nothing(
  indexes: ConversationIndexes,
  pair: Pair,
  one: Conversation,
  twin: Conversation,
  key: (Text, Text, Moment),
) -> ProofOnly<Bool> fails nothing {
  claim result

  var keys = copy indexes, twin_keys = copy indexes
  keys.add_keys(pair, one)
  twin_keys.add_keys(pair, twin)
  member = key.0
  proof_only(
    if not pair.has(member) or rows_look_same(one, twin, member) {
      keys.folder.has(key) == twin_keys.folder.has(key)
    }
  )
}

// Two sets of conversations are the same, but for which of them are in `blocker`'s `blocked`, and
// so which of the requests to `blocker` a clear has passed over.
pub spec fn Conversations.differs_only_in_blocks(self, twin: Conversations, blocker: Str) -> Bool {
  has_same_rows = every pair: Pair { @row_differs_only_in_blocks(twin, pair, blocker) }
  has_same_rows and every key: (Pair, Int) { @messages.row(key) == twin.messages.row(key) }
}

pub spec fn Conversations.row_differs_only_in_blocks(
  self,
  twin: Conversations,
  pair: Pair,
  blocker: Str,
) -> Bool {
  row = @rows.row(pair) else return twin.rows.row(pair) is none
  twin_row = twin.rows.row(pair) else return false
  is_request = pair.has(blocker)
    and pair.has(row.starter)
    and row.starter != blocker
    and row.stage is :requested | :cleared
  twin_row == Conversation { ..row, stage: twin_row.stage, blockers: twin_row.blockers }
    and (twin_row.stage == row.stage or (is_request and twin_row.stage is :requested | :cleared))
    and (pair.low == blocker or twin_row.blockers.has(pair.low) == row.blockers.has(pair.low))
    and (pair.high == blocker or twin_row.blockers.has(pair.high) == row.blockers.has(pair.high))
}

pub spec fn Conversations.has_same_stages(self, twin: Conversations) -> Bool {
  every pair: Pair { @rows.row(pair)?.stage == twin.rows.row(pair)?.stage }
}
