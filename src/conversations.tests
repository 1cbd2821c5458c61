// These break each rule on purpose, since the routes never do.
import ./changes { by, now }

const ann_and_bo = Pair.of("ann", "bo")

// Ann has written to Bo, who is a stranger and hasn't answered.
fn unanswered() -> Conversations {
  var conversations = Conversations()
  conversations.start(by("ann"), "bo", :requested)
  _ = conversations.add_message(by("ann"), "bo", "hello")
  conversations
}

test "the rule refuses a message that's forged, edited or in someone else's conversation" {
  before = unanswered()
  (member, author, number) =
    each(("bo", "bo", 2), ("bo", "ann", 2), ("cy", "cy", 2), ("bo", "bo", 1))
  var after = copy before
  after.messages.put((ann_and_bo, number), Message { author, text: "hi", sent_at: now })
  expect after.has_true_authors(before, member) == ((member, author, number) == ("bo", "bo", 2))
}

test "the rule refuses a conversation that's begun in another's name, or between others" {
  (member, starter) = each(("ann", "ann"), ("ann", "bo"), ("cy", "cy"), ("cy", "ann"), ("", "ann"))
  var after = Conversations()
  conversation = Conversation { starter, stage: :requested, message_count: 1, last_at: now }
  after.rows.put(ann_and_bo, conversation)
  expect after.has_true_starters(Conversations(), member) == ((member, starter) == ("ann", "ann"))
}

test "the rule refuses to replace a conversation's starter, or to remove them with it" {
  before = unanswered()
  var after = copy before
  if each(true, false) {
    _ = after.rows.update(ann_and_bo, conversation => { conversation.starter = "bo" })
  } else {
    after.rows.remove(ann_and_bo)
  }

  expect not after.has_true_starters(before, each("ann", "bo", ""))
}

test "the rule lets only a new message move a conversation's count or time" {
  before = unanswered()
  later = now + 1s
  has_message = each(true, false)
  (message_count, last_at) = (each(1, 2, 3), each(now, later))
  var after = copy before
  _ = after.rows.update(ann_and_bo, conversation => {
    conversation.message_count = message_count
    conversation.last_at = last_at
  })

  if has_message {
    after.messages.put((ann_and_bo, 2), Message { author: "bo", text: "hi", sent_at: later })
  }

  is_unmoved = (message_count, last_at) == (1, now)
  is_written_in = has_message and (message_count, last_at) == (2, later)
  expect after.follows_messages(before, later) == (is_unmoved or is_written_in)
}

test "the rule refuses to close a conversation, to undo a decline or a clear, or to admit a request" {
  (from, to) = (each(Stage.all), each(Stage.all))
  var before = Conversations()
  before.start(by("ann"), "bo", from)
  var after = copy before
  _ = after.rows.update(ann_and_bo, conversation => { conversation.stage = to })
  is_put_away = (from, to) is (:requested, :declined | :cleared) | (:cleared, :declined)
  is_allowed = from == to or to is :open or from is :admitted or is_put_away
  expect after.has_stages_in_order(before) == is_allowed
}

test "the rule refuses a stranger's second message" {
  before = unanswered()
  var after = copy before
  _ = after.add_message(by("ann"), "bo", "again")
  expect not after.waits_for_acceptance(before, Friends(), "ann")
}

test "the rule lets only its recipient open a stranger's conversation" {
  before = unanswered()
  var after = copy before
  after.open(ann_and_bo)
  member = each("ann", "bo", "cy")
  expect after.waits_for_acceptance(before, Friends(), member) == (member == "bo")
}

test "the rule lets only its recipient decline a message" {
  before = unanswered()
  var after = copy before
  after.decline(ann_and_bo)
  member = each("ann", "bo", "cy", "")
  expect after.has_true_declines(before, member) == (member == "bo")
  expect not after.has_true_declines(Conversations(), member)
}

test "the rule lets a member clear only what's in their own requests" {
  place = each("requests", "inbox", "spam", "blocked")
  var before = Conversations()
  before.start(by("ann"), "bo", if place == "inbox" { :admitted } else { :requested })
  before.set_reported(by("bo"), "ann", place == "spam")
  before.set_blocked("bo", "ann", place == "blocked")
  var after = copy before
  _ = after.rows.update(ann_and_bo, conversation => { conversation.stage = :cleared })
  member = each("ann", "bo", "cy", "")
  expect after.has_true_clears(before, member) == ((member, place) == ("bo", "requests"))
  expect not after.has_true_clears(Conversations(), member)
}

test "the rule lets nobody else make or withdraw a member's report" {
  is_reported = each(true, false)
  var before = unanswered()
  before.set_reported(by("bo"), "ann", not is_reported)
  var after = copy before
  after.set_reported(by("bo"), "ann", is_reported)
  member = each("ann", "bo", "cy", "")
  expect after.has_true_reports(before, member) == (member == "bo")
}

test "the rule refuses to lose another's report by removing the conversation" {
  var before = unanswered()
  before.set_reported(by("bo"), "ann", true)
  var after = copy before
  after.rows.remove(ann_and_bo)
  expect not after.has_true_reports(before, "ann")
}

// Few members and few times, so that conversations tie in a folder's order.
type Other = Int where 0 <= it < 8
type Second = Int where 0 <= it < 3
type SmallLimit = Int where 1 <= it <= 3

// One of member 4's conversations. The last four fields are the secrets.
data Sample {
  other: Other,
  is_starter: Bool,
  stage: Stage,
  second: Second,
  has_reported: Bool,
  has_blocked: Bool,
  is_admitted: Bool,
  is_cleared: Bool,
  is_reported: Bool,
  is_blocked: Bool,
}

fn conversations_of(samples: [Sample], has_secrets: Bool) -> Conversations {
  var conversations = Conversations()
  for sample in samples.filter(sample => sample.other != 4) {
    other = "{sample.other}"
    var conversation = Conversation {
      starter: if sample.is_starter { "4" } else { other },
      stage: sample.stage,
      message_count: 1,
      last_at: now + 1s * sample.second,
    }

    if sample.is_starter and sample.stage is :admitted | :requested | :cleared {
      conversation.stage = if has_secrets and sample.is_admitted { :admitted } else { :requested }
      if has_secrets and sample.is_cleared { conversation.stage = :cleared }
    }

    if has_secrets and sample.is_reported { conversation.reporters.push(other) }
    if sample.has_reported { conversation.reporters.push("4") }
    if has_secrets and sample.is_blocked { conversation.blockers.push(other) }
    if sample.has_blocked { conversation.blockers.push("4") }
    conversations.rows.put(Pair.of("4", other), conversation)
    if has_secrets { conversations.rows.put(Pair.of("40", other), conversation) }
  }

  conversations
}

// The proofs stop short of how the store cuts a folder into pages.
test "a folder's pages and cursors are the same with secrets as without, and miss nothing" (
  samples: List<Sample>,
  limit: SmallLimit,
) {
  (one, twin) = (conversations_of(samples, true), conversations_of(samples, false))
  var listed = List<Text>()
  for folder in Folder.all {
    var cursor: Text? = ""
    while cursor is some(from) {
      page = one.in_folder("4", folder, from, limit)
      expect page == twin.in_folder("4", folder, from, limit)
      listed.extend(page.items.map(summary => summary.other))
      cursor = page.next
    }
  }

  others = Set.of(samples.map(sample => "{sample.other}").filter(other => other != "4"))
  expect listed.sorted() == others.keys().sorted()
}
