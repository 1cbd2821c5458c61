// Conversations and their messages. Any two members have at most one conversation.
part views

import error
import server/saved_state { Tx }
import server/store { Page }
import ./friends { Friends }
import ./pair { Pair }

pub type MessageText = Text
  where not it.is_blank() and it.char_count() <= 4_000, "must be 1 to 4,000 characters"

pub data Message { author: Text, text: MessageText, sent_at: Moment }

// Until a conversation is open, it has only its starter's first message. That's `admitted`
// while it holds units of trust, and otherwise `requested`, until its recipient declines or clears
// it. Its starter sees a decline, but mustn't see a clear, which would show that it was a request.
pub type Stage = requested | admitted | open | declined | cleared

data Conversation {
  starter: Text,
  stage: Stage,
  message_count: Size,
  last_at: Moment,
  reporters: List<Text> = [],
  // Which of the two block the other. It's copied from Blocks, since an index only reads the row.
  blockers: List<Text> = [],
}

fn Conversation.is_reported_by(self, member: Str) -> Bool { @reporters.has(member) }

// Where a member finds a conversation. `sent` has their own first messages that aren't open.
pub type Folder = inbox | requests | sent | spam | declined | blocked

fn Conversation.folder_for(self, member: Str) -> Folder {
  // No unanswered message gets into an inbox by any other way than being admitted.
  claim if result is :inbox {
    @stage is :open or (@stage is :admitted and member != @starter)
  }

  // A member's block comes before everything else, and nobody else's has any effect.
  claim (result is :blocked) == @blockers.has(member)

  if @blockers.has(member) { return :blocked }
  folder_of(@is_reported_by(member), @stage, @starter == member)
}

table folder_of(has_reported: Bool, stage: Stage, is_starter: Bool) -> Folder {
  true  | _          | _     => :spam
  false | :open      | _     => :inbox
  false | _          | true  => :sent
  false | :admitted  | false => :inbox
  false | :requested | false => :requests
  false | :declined  | false => :declined
  false | :cleared   | false => :declined
}

// By member, folder and the time of the last message.
data ConversationIndexes { folder: store.Index<(Text, Text, Moment)> }

ConversationIndexes is store.Indexes<Pair, Conversation> {
  fn add_keys(edit self, pair: Pair, conversation: Conversation) {
    @folder.add((pair.low, conversation.folder_for(pair.low).name, conversation.last_at))
    @folder.add((pair.high, conversation.folder_for(pair.high).name, conversation.last_at))
  }
}

pub type Conversations {
  rows: store.Table<Pair, Conversation, store.InMemory, ConversationIndexes> = store.Table(),
  // Each conversation numbers its own messages from 1. An id from a counter that the whole server
  // shares would show what other people are doing.
  messages: store.Table<(Pair, Int), Message, store.OnDisk> = store.Table(),
}

pub Conversations is store.Tables

pub fn Conversations.new() -> Conversations { Conversations {} }

pub fn Conversations.has(self, pair: Pair) -> Bool { @rows.has(pair) }

pub fn Conversations.is_open(self, pair: Pair) -> Bool { @rows.get(pair)?.stage == :open }

pub fn Conversations.is_admitted(self, pair: Pair) -> Bool { @rows.get(pair)?.stage == :admitted }

pub fn Conversations.is_declined(self, pair: Pair) -> Bool { @rows.get(pair)?.stage == :declined }

// Whether the two have a conversation that `member` didn't start.
pub fn Conversations.was_sent_to(self, member: Str, other: Str) -> Bool {
  @rows.get(Pair.of(member, other)) is some(conversation) and conversation.starter != member
}

pub fn Conversations.has_reported(self, member: Str, other: Str) -> Bool {
  @rows.get(Pair.of(member, other)) is some(conversation) and conversation.is_reported_by(member)
}

// Whether `member` finds their conversation with `other` in `blocked`.
pub fn Conversations.is_in_blocked(self, member: Str, other: Str) -> Bool {
  @rows.get(Pair.of(member, other)) is some(conversation) and conversation.blockers.has(member)
}

// This is only for moderators' counts.
pub fn Conversations.is_reported_by_recipient(self, pair: Pair) -> Bool {
  @rows.get(pair) is some(row) and row.reporters.any(reporter => reporter != row.starter)
}

// What a member is told about one of their conversations. `other` is the other member's id.
pub data Summary {
  other: Text,
  is_open: Bool,
  is_declined: Bool,
  message_count: Size,
  last_at: Moment,
}

fn Conversation.summary(self, other: Str) -> Summary {
  Summary {
    other,
    is_open: @stage is :open,
    is_declined: @stage is :declined,
    message_count: @message_count,
    last_at: @last_at,
  }
}

// Returns a page of one of `member`'s folders, with the latest message first.
pub fn Conversations.in_folder(
  self,
  member: Str,
  folder: Folder,
  cursor: Str,
  limit: Int,
) -> Page<Summary> {
  @walk(member, folder)
    .page(cursor, limit, (pair, conversation) => conversation.summary(pair.other(member)))
}

pub fn Conversations.count_requests(self, member: Str) -> Size { @walk(member, :requests).count() }

fn Conversations.walk(
  self,
  member: Str,
  folder: Folder,
) -> store.Iter<Pair, Conversation, store.InMemory, store.ByIndex<(Text, Text, Moment)>> {
  from self

  @rows.all_by(it => it.folder).under((member, folder.name)).reversed()
}

// Returns a page of the messages between the two, newest first, each with its number.
pub fn Conversations.messages_between(
  self,
  member: Str,
  other: Str,
  cursor: Str,
  limit: Int,
) -> Page<(Int, Message)> {
  // Each is a message between those two, and they're only refused if they have no conversation.
  claim if succeeds {
    every (number, message) in result.items {
      @messages.row((Pair.of(member, other), number)) == message
    }
  }

  claim fails == not @has(Pair.of(member, other))

  pair = Pair.of(member, other)
  if not @has(pair) { fail error.not_found() }
  @messages.all()
    .under(pair)
    .reversed()
    .page(cursor, limit, ((_, number), message) => (number, message))
}

// ## Changes

// Starts a conversation with `recipient`. Its first message has to follow in the same change.
pub fn Conversations.start(edit self, tx: Tx, recipient: Str, stage: Stage) {
  conversation = Conversation { starter: tx.user_id, stage, message_count: 0, last_at: tx.now }
  @rows.insert(Pair.of(tx.user_id, recipient), conversation)
}

pub fn Conversations.open(edit self, pair: Pair) {
  _ = @rows.update(pair, conversation => { conversation.stage = :open })
}

pub fn Conversations.decline(edit self, pair: Pair) {
  _ = @rows.update(pair, conversation => { conversation.stage = :declined })
}

// Moves up to `limit` of the member's `requests` to their `declined`, and returns how many.
pub fn Conversations.clear_requests(edit self, tx: Tx, limit: Size) -> Size {
  // Nothing else changes, and it only stops short of the limit once there are none left.
  claim @has_only_cleared(old self, tx.user_id)
  claim result <= limit
  claim if result < limit {
    every pair: Pair { not @is_request_to(pair, tx.user_id) }
  }

  pairs = @walk(tx.user_id, :requests).limit(limit).keys()
  prove if pairs.size < limit {
    every pair: Pair {
      if @is_request_to(pair, tx.user_id) { pairs.has(pair) }
    }
  }

  for done, pair in pairs {
    invariant @has_only_cleared(old self, tx.user_id)
    invariant every at in 0..done { not @is_request_to(pairs[at], tx.user_id) }

    @clear(tx, pair)
  }

  pairs.size
}

// Moves one conversation to the member's `declined`, if it's in their `requests`.
pub fn Conversations.clear(edit self, tx: Tx, pair: Pair) {
  _ = @rows.update(pair, conversation => {
    is_between_them = pair.has(tx.user_id) and pair.has(conversation.starter)
    if is_between_them and conversation.folder_for(tx.user_id) is :requests {
      conversation.stage = :cleared
    }
  })
}

// Moves an unanswered first message from its recipient's inbox to their requests.
pub fn Conversations.demote(edit self, pair: Pair) {
  _ = @rows.update(pair, conversation => {
    if conversation.stage is :admitted { conversation.stage = :requested }
  })
}

// Makes or withdraws the member's report of their conversation with `other`.
pub fn Conversations.set_reported(edit self, tx: Tx, other: Str, is_reported: Bool) {
  // The routes and the rules both ask `has_reported`, so this keeps them from sharing a mistake.
  claim if succeeds { @has_reported(tx.user_id, other) == is_reported }

  pair = Pair.of(tx.user_id, other)
  var conversation = error.found(@rows.get(pair))
  if conversation.starter == tx.user_id and conversation.stage is not :open {
    fail error.conflict("they haven't written to you", code: "nothing_to_report")
  }

  conversation.reporters.retain(reporter => reporter != tx.user_id)
  if is_reported { conversation.reporters.push(tx.user_id) }
  @rows.put(pair, conversation)
}

// Moves any conversation with `other` into or out of `member`'s `blocked`.
pub fn Conversations.set_blocked(edit self, member: Str, other: Str, is_blocked: Bool) {
  claim if @has(Pair.of(member, other)) { @is_in_blocked(member, other) == is_blocked }
  claim member == other or @is_in_blocked(other, member) == (old self).is_in_blocked(other, member)

  _ = @rows.update(Pair.of(member, other), conversation => {
    conversation.blockers.retain(blocker => blocker != member)
    if is_blocked { conversation.blockers.push(member) }
  })
}

// Returns the new message's number.
pub fn Conversations.add_message(edit self, tx: Tx, recipient: Str, text: MessageText) -> Int {
  pair = Pair.of(tx.user_id, recipient)
  conversation = @rows.get(pair) else panic("a conversation is started before it's written in")
  number = conversation.message_count + 1
  @rows.put(pair, Conversation { ..conversation, message_count: number, last_at: tx.now })
  @messages.insert((pair, number), Message { author: tx.user_id, text, sent_at: tx.now })
  number
}

// ## Rules

// Whether `rule` is true of each pair whose conversation has changed.
pub fn Conversations.all_changed(self, before: Conversations, rule: fn(Pair) -> Bool) -> Bool {
  @rows.all_changes(before.rows, (pair, _, _) => rule(pair))
}

// Whether `rule` is true of the pair and the starter of each conversation that has been opened,
// declined or written in.
pub fn Conversations.all_addressed(
  self,
  before: Conversations,
  rule: fn(Pair, Str) -> Bool,
) -> Bool {
  @rows.all_changes(before.rows, (pair, old_row, new_row) => {
    row = new_row else return true
    not is_addressed(old_row, row) or rule(pair, row.starter)
  })
}

fn is_addressed(old_row: Conversation?, row: Conversation) -> Bool {
  is_decided = row.stage is :open | :declined and old_row?.stage != row.stage
  is_decided or old_row?.message_count != row.message_count
}

// A message is added by its author, to a conversation of their own, and is never edited.
pub fn Conversations.has_true_authors(self, before: Conversations, member: Str) -> Bool {
  @messages.all_changes(before.messages, ((pair, _), old_message, new_message) => {
    pair.has(member) and old_message is none and new_message?.author == member
  })
}

// A conversation's starter is whichever of its two members began it, and is never replaced, even
// by removing the conversation.
pub fn Conversations.has_true_starters(self, before: Conversations, member: Str) -> Bool {
  @rows.all_changes(before.rows, (pair, old_row, new_row) => {
    match old_row {
      some(earlier) => new_row?.starter == earlier.starter
      none => pair.has(member) and new_row?.starter == member
    }
  })
}

// Both members see a conversation's count and time, so nothing but a new message may move them.
// Otherwise a report, or the end of the 90 days, could show there.
pub fn Conversations.follows_messages(self, before: Conversations, now: Moment) -> Bool {
  @rows.all_changes(before.rows, (pair, old_row, new_row) => {
    row = new_row else return true
    if old_row?.message_count == row.message_count { return old_row?.last_at == row.last_at }

    row.message_count == (old_row?.message_count else 0) + 1
      and row.last_at == now
      and @messages.get((pair, row.message_count))?.sent_at == now
  })
}

// An open conversation stays open, a declined one can only be opened, a cleared one can only be
// opened or declined, and a message is admitted when it's sent or never.
pub fn Conversations.has_stages_in_order(self, before: Conversations) -> Bool {
  @rows.all_changes(before.rows, (_, old_row, new_row) => {
    match (old_row?.stage, new_row?.stage) {
      (some(:open), some(:admitted | :requested | :declined | :cleared)) => false
      (some(:declined), some(:admitted | :requested | :cleared)) => false
      (some(:cleared), some(:admitted | :requested)) => false
      (some(:requested), some(:admitted)) => false
      else => true
    }
  })
}

// Only the first message can be sent before a conversation is open. It's opened by its recipient,
// or by either of two friends.
pub fn Conversations.waits_for_acceptance(
  self,
  before: Conversations,
  friends: Friends,
  member: Str,
) -> Bool {
  only_first = @messages.all_changes(before.messages, ((pair, number), _, message) => {
    message is none or number == 1 or @is_open(pair)
  })

  opened_rightly = @rows.all_changes(before.rows, (pair, old_row, new_row) => {
    is_opened = new_row?.stage == :open and old_row?.stage != :open
    is_recipient = pair.has(member) and old_row is some(row) and row.starter != member
    not is_opened
      or is_recipient
      or friends.are_friends(pair.low, pair.high)
      or friends.are_friends(pair.high, pair.low)
  })

  only_first and opened_rightly
}

// A first message is declined only by its recipient.
pub fn Conversations.has_true_declines(self, before: Conversations, member: Str) -> Bool {
  @rows.all_changes(before.rows, (pair, old_row, new_row) => {
    is_declined = new_row?.stage == :declined and old_row?.stage != :declined
    not is_declined or (pair.has(member) and old_row is some(row) and row.starter != member)
  })
}

// A member only clears what was in their own requests.
pub fn Conversations.has_true_clears(self, before: Conversations, member: Str) -> Bool {
  @rows.all_changes(before.rows, (pair, old_row, new_row) => {
    is_cleared = new_row?.stage == :cleared and old_row?.stage != :cleared
    not is_cleared or (pair.has(member) and old_row?.folder_for(member) == :requests)
  })
}

// A report is made or withdrawn only by the member whose report it is.
pub fn Conversations.has_true_reports(self, before: Conversations, member: Str) -> Bool {
  @rows.all_changes(before.rows, (pair, old_row, new_row) => {
    keeps_report(old_row, new_row, pair.low, member)
      and keeps_report(old_row, new_row, pair.high, member)
  })
}

fn keeps_report(
  old_row: Conversation?,
  new_row: Conversation?,
  reporter: Str,
  member: Str,
) -> Bool {
  had_reported = old_row is some(earlier) and earlier.is_reported_by(reporter)
  has_reported = new_row is some(later) and later.is_reported_by(reporter)
  reporter == member or has_reported == had_reported
}

// ## For proofs

// `is_admitted`, for claims.
pub spec fn Conversations.admits(self, pair: Pair) -> Bool { @rows.row(pair)?.stage == :admitted }

pub spec fn Conversations.starter_of(self, pair: Pair) -> Text? { @rows.row(pair)?.starter }

pub spec fn Conversations.count_in(self, pair: Pair) -> Int {
  @rows.row(pair)?.message_count else 0
}

// Whether `member` has a first message from the pair's other member in their `requests`.
spec fn Conversations.is_request_to(self, pair: Pair, member: Str) -> Bool {
  row = @rows.row(pair) else return false
  pair.has(member) and pair.has(row.starter) and row.folder_for(member) == :requests
}

// This is `before` with some of `member`'s requests in their `declined`, and nothing else changed.
pub spec fn Conversations.has_only_cleared(self, before: Conversations, member: Str) -> Bool {
  identical(@messages, before.messages) and every pair: Pair {
    @rows.row(pair) == before.rows.row(pair)
      or (before.is_request_to(pair, member)
        and before.rows.row(pair) is some(earlier)
        and @rows.row(pair) == Conversation { ..earlier, stage: :cleared })
  }
}

// This is `before` with one more message between the pair. Apart from that, only the stage of their
// conversation may differ, and it isn't left cleared. A new one starts out with `first_blockers`.
pub spec fn Conversations.has_one_more(
  self,
  before: Conversations,
  tx: Tx,
  pair: Pair,
  text: MessageText,
  first_blockers: [Text],
) -> Bool {
  row = @rows.row(pair) else return false
  old_row = before.rows.row(pair)
  key = (pair, row.message_count)
  row.starter == (old_row?.starter else tx.user_id)
    and row.stage is not :cleared
    and row.reporters == (old_row?.reporters else [])
    and if old_row is some(earlier) {
      row.blockers == earlier.blockers
    } else {
      row.blockers == first_blockers
    }
    and row.message_count == before.count_in(pair) + 1
    and row.last_at == tx.now
    and @messages.row(key) == Message { author: tx.user_id, text, sent_at: tx.now }
    and @messages.differs_only_at(before.messages, key)
    and every other: Pair { other == pair or @rows.row(other) == before.rows.row(other) }
}
