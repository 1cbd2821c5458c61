// These break each rule on purpose, since the routes never do.
import ./changes { by, now }

// Everyone's only friend is Hub.
fn star() -> Friends {
  var friends = Friends()
  for name in ["mal", "a", "b", "c", "d"] {
    _ = friends.ask(by(name), "hub")
    _ = friends.ask(by("hub"), name)
  }

  friends
}

// Saves a reservation with none of `reserve`'s checks.
fn Trust.force(edit self, path: TrustPath) {
  @reservations.put(Pair.of(path[0], path[path.size - 1]), Reservation {
    path,
    ends_at: now + hold_time,
  })
}

test "a fourth reservation on a friendship is refused, and so is one that isn't counted" {
  var trust = Trust()
  for name in ["a", "b", "c", "d"] {
    before = copy trust
    expect trust.reserve(by("mal"), star(), name, ["mal", "hub", name]) == (name != "d")
    expect trust.is_counted(before)
  }

  full = copy trust
  trust.force(["mal", "hub", "d"])
  expect not trust.is_counted(full)
}

test "the rule refuses to take a reservation's place away" {
  var before = Trust()
  expect before.reserve(by("mal"), star(), "a", ["mal", "hub", "a"])
  var after = copy before
  after.give_up_place(Pair.of("mal", "hub"), Pair.of("mal", "a"))
  expect not after.is_counted(before)
}

test "the rule refuses a path that isn't the sender's, or that skips a friendship" {
  (member, via) = each(("mal", "hub"), ("a", "hub"), ("mal", "b"))
  var trust = Trust()
  trust.force(["mal", via, "a"])
  expect trust.follows_friendships(Trust(), star(), by(member))
    == (member == "mal" and via == "hub")
}

test "the rule lets only its recipient free a reservation early" {
  var before = Trust()
  before.force(["mal", "hub", "a"])
  var after = copy before
  after.release("mal", "a")
  member = each("mal", "hub", "a", "")
  has_accepted = each(true, false)
  (early, due) = (
    saved_state.fake_tx(member, now + hold_time - 1ms),
    saved_state.fake_tx(member, now + hold_time),
  )
  expect after.is_freed_rightly(before, early, _ => has_accepted)
    == (member == "a" and has_accepted)
  expect after.is_freed_rightly(before, due, _ => has_accepted)
}

test "the rule refuses a reservation that would end too soon" {
  var trust = Trust()
  trust.force(["mal", "hub", "a"])
  expect not trust.follows_friendships(Trust(), star(), saved_state.fake_tx("mal", now + 1h))
}

test "the rule refuses a new path of more than 32 friendships, and lets an old one be freed" {
  length = each(32, 33)
  var reserved = Trust()
  reserved.force(List.filled_by(length + 1, at => "{at}"))
  expect reserved.has_short_paths(Trust()) == (length == 32)

  var freed = copy reserved
  freed.release("0", "{length}")
  expect freed.has_short_paths(reserved) and not freed.is_reserved_for(Pair.of("0", "{length}"))
}
