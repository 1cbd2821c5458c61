// These break the rules that span the State's parts on purpose, since the routes never do.
import ./changes { by }
import ./conversations { Stage }

// Whether the rules let `member` make this edit.
fn is_allowed(before: State, member: Str, make_edit: fn(edit State, Tx)) -> Bool {
  var tx = by(member), after = copy before
  make_edit(edit after, tx)
  saved_state.run_rules(before, after, edit tx)
  tx.broken_rule is none
}

// Mal and Ann are both friends of Hub.
fn strangers() -> State {
  var state = State {}
  for name in ["mal", "ann"] {
    _ = state.friends.ask(by(name), "hub")
    _ = state.friends.ask(by("hub"), name)
  }

  state
}

fn State.start_with_ann(edit self, tx: Tx, stage: Stage) {
  @conversations.start(tx, "ann", stage)
  _ = @conversations.add_message(tx, "ann", "hello")
}

// Mal's first message is in Ann's inbox.
fn admitted() -> State {
  var state = strangers()
  expect state.trust.reserve(by("mal"), state.friends, "ann", ["mal", "hub", "ann"])
  state.start_with_ann(by("mal"), :admitted)
  state
}

test "a message can't be put or left in an inbox without its units" {
  expect is_allowed(strangers(), "mal", (state, tx) => state.start_with_ann(tx, :requested))
  expect not is_allowed(strangers(), "mal", (state, tx) => state.start_with_ann(tx, :admitted))
  expect not is_allowed(admitted(), "ann", (state, _) => state.trust.release("mal", "ann"))
}

test "a conversation can't be started without a message" {
  expect not is_allowed(strangers(), "mal", (state, tx) => {
    state.conversations.start(tx, "ann", :requested)
  })
}

test "a message can't be accepted or answered without freeing its units" {
  (is_answer, is_released) = (each(true, false), each(true, false))
  var before = admitted()
  if is_answer { before.conversations.open(Pair.of("mal", "ann")) }  // as when they become friends
  is_saved = is_allowed(before, "ann", (state, tx) => {
    state.conversations.open(Pair.of("mal", "ann"))
    if is_answer { _ = state.conversations.add_message(tx, "mal", "hello") }
    if is_released { state.trust.release("mal", "ann") }
  })

  expect is_saved == is_released
}

test "a message can't be declined without freeing its units" {
  is_released = each(true, false)
  is_saved = is_allowed(admitted(), "ann", (state, _) => {
    state.conversations.decline(Pair.of("mal", "ann"))
    if is_released { state.trust.release("mal", "ann") }
  })

  expect is_saved == is_released
}

test "a reported message's units can't be freed, even by its recipient" {
  (is_reported, is_decline) = (each(true, false), each(true, false))
  var before = admitted()
  before.conversations.set_reported(by("ann"), "mal", is_reported)
  is_freed = is_allowed(before, "ann", (state, _) => {
    pair = Pair.of("mal", "ann")
    if is_decline { state.conversations.decline(pair) } else { state.conversations.open(pair) }
    state.trust.release("mal", "ann")
  })

  expect is_freed == not is_reported
}

test "a change can't count more than 32 friendships as full" {
  count = each(32, 33)
  is_saved = is_allowed(strangers(), "mal", (state, tx) => {
    for at in 0..count { state.shortages.record(tx.now, Pair.of("hub", "{at}")) }
  })

  expect is_saved == (count == 32)
}

test "a block can't be left beside a friendship, or beside its maker's request" {
  is_withdrawn = each(true, false)
  var before = strangers()
  _ = before.friends.ask(by("ann"), "mal")
  other = each("hub", "mal")
  is_saved = is_allowed(before, "ann", (state, tx) => {
    state.blocks.set(tx, other, true) catch _ { panic("it's her first block") }
    if is_withdrawn { state.friends.withdraw(tx, other) }
  })

  expect is_saved == is_withdrawn
}

fn State.block_mal(edit self, tx: Tx, is_blocked: Bool) {
  @blocks.set(tx, "mal", is_blocked) catch _ { panic("it's her only block") }
}

test "a conversation can't be left out of `blocked`, or left in it" {
  (was_blocked, is_blocked, is_filed) = (each(true, false), each(true, false), each(true, false))
  var before = admitted()
  before.block_mal(by("ann"), was_blocked)
  before.conversations.set_blocked("ann", "mal", was_blocked)
  is_saved = is_allowed(before, "ann", (state, tx) => {
    state.block_mal(tx, is_blocked)
    state.conversations.set_blocked("ann", "mal", is_filed)
  })

  expect is_saved == (is_filed == is_blocked)
}

test "a blocked member's first message can't be put in another folder" {
  is_filed = each(true, false)
  var before = strangers()
  before.block_mal(by("ann"), true)
  is_saved = is_allowed(before, "mal", (state, tx) => {
    state.start_with_ann(tx, :requested)
    state.conversations.set_blocked("ann", "mal", is_filed)
  })

  expect is_saved == is_filed
}

test "a member can't answer someone whom they block, or free their units" {
  (is_blocked, step) = (each(true, false), each("accept", "decline", "write", "free"))
  pair = Pair.of("mal", "ann")
  var before = admitted()
  if step == "write" or step == "free" { before.conversations.open(pair) }
  if step != "free" { before.trust.release("mal", "ann") }
  before.block_mal(by("ann"), is_blocked)
  before.conversations.set_blocked("ann", "mal", is_blocked)
  is_saved = is_allowed(before, "ann", (state, tx) => {
    match step {
      "accept" => state.conversations.open(pair)
      "decline" => state.conversations.decline(pair)
      "write" => _ = state.conversations.add_message(tx, "mal", "hello")
      else => state.trust.release("mal", "ann")
    }
  })

  expect is_saved == not is_blocked
}

test "only the one who's blocked can ask for the friendship" {
  var before = strangers()
  before.blocks.set(by("ann"), "mal", true)
  (member, other) = each(("ann", "mal"), ("mal", "ann"))
  is_saved = is_allowed(before, member, (state, tx) => {
    _ = state.friends.ask(tx, other) catch _ { panic("it's their first request") }
  })

  expect is_saved == (member == "mal")
}
