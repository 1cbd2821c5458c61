import server/saved_state
import ./state { State }

// A search takes no time on a scene's clock, so a sleep stands in for it.
test "the time that a search takes is part of the wait, and isn't added to it" {
  search_time = each(0ms, 350us, 5ms, 249ms)
  began = Clock.monotonic()
  expect in_planning_time(() => tasks.sleep(search_time)) is :woke
  expect Clock.monotonic() - began == 250ms
}

fn refuse() -> Bool { fail busy() }

test "a search that's turned away takes the same time" {
  began = Clock.monotonic()
  expect in_planning_time(() => refuse()) fails error.Error { status: 503, .. }
  expect Clock.monotonic() - began == 250ms
}

// Returns when each search ended, for those that weren't turned away.
fn search_at_once(count: Size, search_time: Duration) -> List<Duration> {
  began = Clock.monotonic()
  ends = tasks.map_index(count, _ => {
    _ = in_turn(() => tasks.sleep(search_time)) catch error.Error { status: 503, .. } {
      return none
    }

    some(Clock.monotonic() - began)
  })

  ends.filter_map(end => end).sorted()
}

test "long searches take turns, and are turned away if 64 are queued or they wait too long" {
  expect search_at_once(70, 100ms) == List.filled_by(64, at => 100ms * (at + 1))
  expect search_at_once(5, 15s) == [15s, 30s]
}

fn State.befriend(edit self, one: Str, other: Str) {
  _ = @friends.ask(saved_state.fake_tx(one, Moment.epoch()), other)
  _ = @friends.ask(saved_state.fake_tx(other, Moment.epoch()), one)
}

test "a search is quick until it has read too many names, and a long one still finds its path" {
  // Ann has the most friends that a member can, and her last friend is Bo's last too.
  bos_count = each(5_000, 4_999)
  var state = State {}
  for at in 1..5_000 { state.befriend("ann", "a{at}") }
  for at in 1..bos_count { state.befriend("bo", "b{at}") }
  for name in ["ann", "bo"] { state.befriend(name, "hub") }

  plan = messaging.plan_for(state, "ann", "bo")
  expect messaging.quick_plan_for(state, "ann", "bo", 9_999)
    == if bos_count == 5_000 { none } else { plan }
  expect messaging.quick_plan_for(state, "ann", "bo", quick_search_names) == plan

  _ = messaging.send(edit state, saved_state.fake_tx("ann", Moment.epoch()), "bo", "hello", plan)
  expect state.conversations.in_folder("bo", :inbox, "", 50).items.size == 1
}
