import ./changes { by, now }

// Whether the rule lets `member` make this edit, once Ann has asked Bo.
fn is_allowed(member: Str, make_edit: fn(edit Friends)) -> Bool {
  var before = Friends()
  before.requests.put(("ann", "bo"), now)
  var after = copy before
  make_edit(edit after)
  after.has_consent(before, member)
}

fn Friends.link(edit self, one: Str, other: Str) {
  @links.put((one, other), now)
  @links.put((other, one), now)
}

test "the rule refuses a friendship that one side hasn't agreed to" {
  expect is_allowed("bo", friends => friends.link("ann", "bo"))
  expect not is_allowed("ann", friends => friends.link("ann", "bo"))
  expect not is_allowed("cy", friends => friends.link("ann", "bo"))
  expect not is_allowed("bo", friends => friends.links.put(("bo", "ann"), now))
  expect not is_allowed("ann", friends => friends.requests.put(("bo", "ann"), now))
  expect not is_allowed("cy", friends => friends.requests.remove(("ann", "bo")))
}

test "a member has at most 1,000 requests waiting, and can still be asked" {
  var friends = Friends()
  for i in 0..1_000 { _ = friends.ask(by("ann"), "{i}") }
  expect friends.ask(by("ann"), "bo") fails error.Error { status: 409, .. }
  expect friends.ask(by("bo"), "ann") == :outgoing
  expect friends.ask(by("ann"), "bo") == :friend
}

test "a member has at most 5,000 friends, whoever asks first" {
  var friends = Friends()
  for i in 0..4_999 { friends.link("ann", "{i}") }
  _ = friends.ask(by("ann"), "bo")
  _ = friends.ask(by("ann"), "cy")
  _ = friends.ask(by("di"), "ann")
  expect friends.ask(by("bo"), "ann") == :friend
  expect friends.ask(by("cy"), "ann") fails error.Error { status: 409, .. }
  expect friends.ask(by("ann"), "di") fails error.Error { status: 409, .. }
}
