import ./changes { by }

test "a member blocks at most 5,000 others, and can still repeat a block or be blocked" {
  var blocks = Blocks()
  for i in 0..5_000 { blocks.set(by("ann"), "{i}", true) }
  expect blocks.set(by("ann"), "bo", true) fails error.Error {
    status: 409,
    code: "too_many_blocks",
    ..,
  }

  expect not blocks.has("ann", "bo")

  blocks.set(by("ann"), "0", true)
  blocks.set(by("bo"), "ann", true)
  blocks.set(by("ann"), "0", false)
  blocks.set(by("ann"), "bo", true)
  expect blocks.has("ann", "bo") and blocks.has("bo", "ann") and not blocks.has("ann", "0")
}

test "the rule lets nobody else make or lift a member's block" {
  is_blocked = each(true, false)
  var before = Blocks()
  before.set(by("ann"), "bo", not is_blocked)
  var after = copy before
  after.set(by("ann"), "bo", is_blocked)
  member = each("ann", "bo", "cy", "")
  expect after.has_true_blockers(before, member) == (member == "ann")
}
