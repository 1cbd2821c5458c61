import server/http { SignedIn }
import server/members
import server/rules
import server/saved_state { Operator }
import server/saved_state_disk
import server/scenarios { TestClient, send_sigterm, set_disk_fault, start }
import server/verbs { Verbs }
import ./accounts
import ./changes { by }
import ./scenes {
  accept_from, befriend, folder, folders_with, friends_of, gets_through, is_conflict, log_in,
  sign_up, with_server, write_to,
}
import ./state { State }

// A search takes no time on a scene's clock, so a sleep stands in for it.
test "the time that a search takes is part of the wait, and isn't added to it" {
  search_time = each(0ms, 350us, 5ms, 249ms)
  began = Clock.monotonic()
  expect in_planning_time(() => tasks.sleep(search_time)) is :woke
  expect Clock.monotonic() - began == 250ms
}

test "a search that's turned away takes the same time" {
  _ = tasks.limit_waits(time_limit, () => {
    tasks.all(
      () => search_at_once(64, 1s),
      () => {
        _ = tasks.sleep(1ms)
        began = Clock.monotonic()
        expect in_planning_time(() => in_long_turn(() => true)) is none
        expect Clock.monotonic() - began == 250ms
      },
    )
  })
}

// Returns when each search ended, for those that weren't turned away.
fn search_at_once(count: Size, search_time: Duration) -> List<Duration> {
  began = Clock.monotonic()
  ends = tasks.limit_waits(time_limit, () => {
    tasks.map_index(count, _ => {
      _ = try in_long_turn(() => tasks.sleep(search_time))
      some(Clock.monotonic() - began)
    })
  })

  ends.filter_map(end => end).sorted()
}

test "long searches take turns, and are turned away if 64 are queued or they wait too long" {
  expect search_at_once(70, 100ms) == List.filled_by(64, at => 100ms * (at + 1))
  expect search_at_once(5, 15s) == [15s, 30s]
}

fn State.befriend(edit self, one: Str, other: Str) {
  _ = @friends.ask(by(one), other)
  _ = @friends.ask(by(other), one)
}

test "a search is short until it has read too many names, and a long one still finds its path" {
  // Ann has the most friends that a member can, and her last friend is Bo's last too.
  bos_count = each(5_000, 4_999)
  var state = State {}
  for at in 1..5_000 { state.befriend("ann", "a{at}") }
  for at in 1..bos_count { state.befriend("bo", "b{at}") }
  for name in ["ann", "bo"] { state.befriend(name, "hub") }

  plan = messaging.plan_for(state, "ann", "bo")
  expect messaging.limited_plan_for(state, "ann", "bo", 9_999)
    == if bos_count == 5_000 { none } else { plan }
  expect messaging.limited_plan_for(state, "ann", "bo", short_search_names) == plan

  _ = messaging.send(edit state, by("ann"), "bo", "hello", plan)
  expect state.conversations.in_folder("bo", :inbox, "", 50).items.size == 1
}

// ## Plans that go stale

test "a message is still sent if the friendship that it planned on ends meanwhile" with scenarios {
  is_direct = each(true, false)
  with_server(() => {
    ann = sign_up("ann")
    friend = friends_of(ann, ["friend"])[0]
    sender = if is_direct { friend } else { friends_of(friend, ["stranger"])[0] }
    (_, sent) = simulate(only: [], () => {
      tasks.all(() => ann.delete("/friends/friend"), () => write_to(sender, "ann"))
    })

    expect sent.status() == 201 and sent.int_at("number") == 1
    expect folder(ann, "inbox") + folder(ann, "requests") == [sender.name]
  })
}

// Returns who writes to whom. Each message has to cross one of the 40 ways between two members.
fn competing_messages(shape: Str, count: Size) -> List<(TestClient, TestClient)> {
  (near, far) = (sign_up("near"), sign_up("far"))
  for at in 0..40 {
    way = friends_of(near, ["way{at}"])[0]
    befriend(
      if shape == "uneven" and at % 2 == 1 { friends_of(way, ["on{at}"])[0] } else { way },
      far,
    )
  }

  List.filled_by(count, at => {
    sender = if shape == "one sender" { near } else { friends_of(near, ["from{at}"])[0] }
    (sender, if shape == "one recipient" { far } else { friends_of(far, ["to{at}"])[0] })
  })
}

// Work takes no time in a scene, so a slow disk puts a price on each try.
test "first messages that compete for paths fill them all, and hold up nobody else" with scenarios {
  set_time_limit(5m)
  shape = each("one recipient", "one sender", "many of each", "uneven")
  with_server(() => {
    befriend(sign_up("ann"), sign_up("bo"))
    ann = log_in("ann")
    messages = competing_messages(shape, 125)

    set_disk_fault(:slow(1s))
    (statuses, _) = tasks.all(
      () => tasks.map(messages, ((sender, recipient)) => write_to(sender, recipient.name).status()),
      () => for _ in 0..10 {
        began = Clock.monotonic()
        expect write_to(ann, "bo").status() == 201 and Clock.monotonic() - began < 3s
      },
    )

    expect statuses.count(status => status == 201) == 125
    set_disk_fault(:ok)
    admitted = messages.count(((sender, recipient)) => folder(recipient, "inbox").has(sender.name))
    expect admitted == 120
  })
}

test "a short search keeps its place in a slow queue, and only a shutdown leaves it a request"
    with scenarios {
  set_time_limit(5m)
  is_stopped = each(false, true)
  with_server(() => {
    messages = competing_messages("one recipient", 125)
    set_disk_fault(:slow(if is_stopped { 1s } else { 3s }))
    (statuses, _) = tasks.all(
      () => tasks.map(messages, ((sender, _)) => write_to(sender, "far").status()),
      () => if is_stopped {
        _ = tasks.sleep(200ms)
        send_sigterm()
      },
    )

    expect statuses.all(status => status == 201)
    set_disk_fault(:ok)
    if is_stopped { start([]) }

    far = log_in("far")
    (inbox, requests) = (folder(far, "inbox").size, folder(far, "requests").size)
    expect inbox + requests == 125 and if is_stopped { inbox < 120 } else { inbox == 120 }
  })
}

// ## Floods

// The scenes below run on a server with two more routes, which stand in for thousands of fakes.
fn main() {
  store = saved_state_disk.open(database)
  operator = store.operator()
  with saved_state.Store = take store {
    members.add_admin_from_env("MODERATOR", "PASSWORD", database, accounts.moderator_role)
    scenes.serve_with(router => {
      router.with(http.Options { time_limit, cpu: 10s }, group => {
        group.write("POST /fakes/:count", (caller: SignedIn<Text>, count: Size) => {
          add_fake_friends(operator, caller, count)
        })

        group.write("POST /long-search", (_: SignedIn<Text>) => {
          _ = in_long_turn(() => tasks.sleep(25s))
        })
      })
    })
  }
}

fn with_fakes(scene: fn()) {
  scenarios.run(main, settings: ["MODERATOR=moderator", "PASSWORD=moderator password"], scene)
}

fn add_fake_friends(operator: Operator, caller: SignedIn<Text>, count: Size) {
  fakes = List.filled_by(count, at => "{caller.id} fake {at}")
  tasks.each_index(count, max_tasks: 100, at => {
    database.change(rules.no_caller(), (state, tx) => {
      tx.act_for(operator, fakes[at])
      _ = state.friends.ask(tx, caller.id)
    })
  })

  database.change(caller, (state, tx) => for fake in fakes { _ = state.friends.ask(tx, fake) })
}

// Takes the steps while that many long searches, of 25 seconds each, are running or queued.
fn during_flood(size: Size, steps: fn()) {
  fake = log_in("zed")
  _ = tasks.all(
    () => {
      _ = tasks.sleep(100ms)
      steps()
    },
    () => tasks.map_index(size, _ => fake.post("/long-search", "")),
  )
}

data Case { mal: TestClient, cy: TestClient, di: TestClient, zed: TestClient }

// Mal's path to Cy is full, so that search is long. His path to Di has room, and Zed has none.
fn full_path_to_cy() -> Case {
  bo = sign_up("bo")
  [mal, cy, di] = friends_of(bo, ["mal", "cy", "di"]) else panic("there are three")
  for other in friends_of(bo, ["a", "b", "c"]) { expect gets_through(other, cy) }
  expect mal.post("/fakes/4999", "").status() == 204
  expect write_to(mal.with_header("idempotency-key", "used"), "bo").status() == 201
  Case { mal, cy, di, zed: sign_up("zed") }
}

fn shortages_of_bo() -> Int {
  log_in("moderator").get("/moderation/shortages?member=bo").int_at("shortages.size")
}

test "during a flood, a sender gets the same answer for a full path, a free one and none"
    with scenarios {
  set_time_limit(5m)
  with_fakes(() => {
    Case { mal, cy, di, zed } = full_path_to_cy()
    during_flood(64, () => {
      for recipient in [cy, di, zed] {
        for _ in 0..20 {
          reused = write_to(mal.with_header("idempotency-key", "used"), recipient.name)
          expect is_conflict(reused, "key_reused")
        }

        expect folders_with(recipient, "mal").is_empty()
        sent = write_to(mal, recipient.name)
        expect sent.status() == 201 and sent.int_at("number") == 1
      }
    })

    expect [cy, di, zed].flat_map(one => folders_with(one, "mal"))
      == ["requests", "inbox", "requests"]
    expect shortages_of_bo() == 0
  })
}

test "a long search finds its path if it gets a turn, and otherwise leaves a request"
    with scenarios {
  set_time_limit(5m)
  flood = each(0, 1, 64)
  with_fakes(() => {
    Case { mal, cy, di, .. } = full_path_to_cy()
    befriend(cy, di)
    during_flood(flood, () => expect write_to(mal, "cy").status() == 201)
    expect folders_with(cy, "mal") == [if flood == 0 { "inbox" } else { "requests" }]
    expect shortages_of_bo() == 0

    // A request holds no units, so all three are left on the friendship of Mal and Bo.
    admitted = friends_of(log_in("bo"), ["d", "e", "f"]).count(other => gets_through(mal, other))
    expect admitted == if flood == 0 { 2 } else { 3 }
    expect accept_from(cy, "mal").status() == 204 and write_to(mal, "cy").int_at("number") == 2
  })
}

test "first messages whose searches are short or long fill every path that they compete for"
    with scenarios {
  set_time_limit(5m)
  fakes = each(1_000, 3_000)  // With 3,000, a search is long if it has to go round a full path.
  with_fakes(() => {
    (hub, star) = (sign_up("hub"), sign_up("star"))
    for member in [hub, star] { expect member.post("/fakes/{fakes}", "").status() == 204 }
    for way in friends_of(hub, ["a", "b", "c", "d"]) { befriend(way, star) }
    senders = List.filled_by(14, at => friends_of(hub, ["sender{at}"])[0])

    statuses = tasks.map(senders, sender => write_to(sender, "star").status())
    expect statuses.all(status => status == 201)
    expect folder(star, "inbox").size == 12 and folder(star, "requests").size == 2
  })
}

test "a shutdown doesn't refuse a message whose search is still queued" with scenarios {
  set_time_limit(5m)
  with_fakes(() => {
    Case { mal, cy, .. } = full_path_to_cy()
    during_flood(1, () => {
      (sent, _) = tasks.all(
        () => write_to(mal, "cy"),
        () => {
          _ = tasks.sleep(100ms)
          send_sigterm()
        },
      )

      expect sent.status() == 201
    })

    start([])
    expect folders_with(cy, "mal") == ["requests"]
  })
}
