// These break each rule on purpose, since the routes never do.

const now = Moment.epoch()
const ann_and_bo = Pair.of("ann", "bo")

fn by(member: Str) -> Tx { saved_state.fake_tx(member, now) }

// Ann has written to Bo, who is a stranger and hasn't answered.
fn unanswered() -> Conversations {
  var conversations = Conversations()
  conversations.start(by("ann"), "bo", :requested)
  _ = conversations.add_message(by("ann"), "bo", "hello")
  conversations
}

test "the rule refuses a message that's forged, edited or in someone else's conversation" {
  before = unanswered()
  (member, author, number) =
    each(("bo", "bo", 2), ("bo", "ann", 2), ("cy", "cy", 2), ("bo", "bo", 1))
  var after = copy before
  after.messages.put((ann_and_bo, number), Message { author, text: "hi", sent_at: now })
  expect after.has_true_authors(before, member) == ((member, author, number) == ("bo", "bo", 2))
}

test "the rule refuses a stranger's second message" {
  before = unanswered()
  var after = copy before
  _ = after.add_message(by("ann"), "bo", "again")
  expect not after.waits_for_acceptance(before, Friends(), "ann")
}

test "the rule lets only its recipient open a stranger's conversation" {
  before = unanswered()
  var after = copy before
  after.open(ann_and_bo)
  member = each("ann", "bo", "cy")
  expect after.waits_for_acceptance(before, Friends(), member) == (member == "bo")
}

test "the rule lets nobody else make or withdraw a member's report" {
  is_reported = each(true, false)
  var before = unanswered()
  before.set_reported(by("bo"), "ann", not is_reported)
  var after = copy before
  after.set_reported(by("bo"), "ann", is_reported)
  member = each("ann", "bo", "cy", "")
  expect after.has_true_reports(before, member) == (member == "bo")
}

test "the rule refuses to lose another's report by removing the conversation" {
  var before = unanswered()
  before.set_reported(by("bo"), "ann", true)
  var after = copy before
  after.rows.remove(ann_and_bo)
  expect not after.has_true_reports(before, "ann")
}
