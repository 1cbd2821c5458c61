// What a sender can learn. `two_worlds` plays a scene with a secret and without it, and fails if an
// outsider is sent one different byte.
import time
import server/scenarios { Reply, TestClient, day, move_clock, wait }
import server/two_worlds
import ./scenes {
  accept_from, befriend, block, change_password, clear, decline, folder, folder_names, friends_of,
  line_of, log_in, names_on, pages, report, sign_up, unblock, used_up_town, with_server, write_to,
}

// Mal tests the friendship for room by writing to another account of their own.
fn probe(mal: TestClient, accomplice: TestClient) -> Bool {
  _ = write_to(mal, accomplice.name)
  folder(accomplice, "inbox").has("mal")
}

fn try_every_write(mal: TestClient, name: Str) {
  _ = write_to(mal, name)
  _ = accept_from(mal, name)
  _ = decline(mal, name)
  _ = clear(mal)
  _ = report(mal, name)
  _ = mal.delete("/conversations/{name}/report")
  _ = mal.put("/friends/{name}", "")
  _ = mal.delete("/friends/{name}")
  _ = block(mal, name)
  _ = unblock(mal, name)
  _ = change_password(mal, "a wrong guess", "a new secret")  // A right one would end the session.
}

test "a sender can't tell a report from silence, even by testing for free units" with scenarios {
  set_time_limit(5m)
  two_worlds.run(with_server, worlds => {
    town = used_up_town()
    (mal, ann) = (town.mal, town.neighbors[0])
    outsiders = [mal, town.hub, town.neighbors[3]]
    _ = worlds.secretly(owner: ann, outsiders: outsiders, () => report(ann, "mal"))
    expect not probe(mal, town.neighbors[3])
    for outsider in outsiders { try_every_write(outsider, "n0") }
    worlds.also_get(["/conversations?folder=sent", "/conversations?folder=spam"])
  })
}

test "a sender can't tell which folder their message was declined from, or a later report"
    with scenarios {
  set_time_limit(5m)
  two_worlds.run(with_server, worlds => {
    (hub, ann) = (sign_up("hub"), sign_up("ann"))
    mal = friends_of(hub, ["mal"])[0]
    _ = hub.put("/friends/ann", "")
    _ = worlds.secretly(owner: ann, outsiders: [mal], () => ann.put("/friends/hub", ""))
    expect write_to(mal, "ann").status() == 201 and decline(ann, "mal").status() == 204
    _ = worlds.secretly(owner: ann, outsiders: [mal], () => report(ann, "mal"))
    read_everything(mal)
    try_every_write(mal, "ann")
  })
}

// If a clear showed, Mal would learn from the one that it passed over.
test "a sender can't tell from a clear which folder their message is in, even with a second account"
    with scenarios {
  set_time_limit(5m)
  place = each("declined", "inbox", "spam", "blocked")
  two_worlds.run(with_server, worlds => {
    (hub, ann, second) = (sign_up("hub"), sign_up("ann"), sign_up("second"))
    mal = friends_of(hub, ["mal"])[0]
    outsiders = [mal, second]
    _ = hub.put("/friends/ann", "")
    if place == "inbox" {
      _ = worlds.secretly(owner: ann, outsiders: outsiders, () => ann.put("/friends/hub", ""))
    }

    for sender in outsiders { expect write_to(sender, "ann").status() == 201 }
    if place != "inbox" {
      _ = worlds.secretly(owner: ann, outsiders: outsiders, () => match place {
        "spam" => report(ann, "mal")
        "blocked" => block(ann, "mal")
        else => clear(ann)
      })
    }

    if place != "declined" { expect clear(ann).status() == 200 }
    for sender in outsiders {
      read_everything(sender)
      try_every_write(sender, "ann")
    }
  })
}

test "units come free at the same time after a report as after silence" with scenarios {
  with_server(() => {
    ann = used_up_town().neighbors[0]
    move_clock(day * 20)
    if each(true, false) { expect report(ann, "mal").status() == 204 }
    move_clock(day * 70 - 1m)
    wait(5s)
    mal = log_in("mal")
    expect not probe(mal, log_in("n3"))
    wait(1m)
    for accomplice in friends_of(log_in("hub"), ["a", "b", "c"]) { expect probe(mal, accomplice) }
  })
}

test "a sender can't tell that an open conversation was reported" with scenarios {
  set_time_limit(5m)
  two_worlds.run(with_server, worlds => {
    (mal, ann) = (sign_up("mal"), sign_up("ann"))
    _ = write_to(mal, "ann")
    _ = accept_from(ann, "mal")
    _ = worlds.secretly(owner: ann, outsiders: [mal], () => report(ann, "mal"))
    try_every_write(mal, "ann")
  })
}

test "a sender can't tell which path was used, or whether there was one" with scenarios {
  set_time_limit(5m)
  other_friend = each("right", "nobody")
  two_worlds.run(with_server, worlds => {
    (mal, ann) = (sign_up("mal"), sign_up("ann"))
    for member in friends_of(mal, ["left", "right"]) + [sign_up("nobody")] {
      _ = member.put("/friends/ann", "")
    }

    _ = worlds.secretly_either(
      owner: ann,
      outsiders: [mal],
      () => ann.put("/friends/left", ""),
      () => ann.put("/friends/{other_friend}", ""),
    )

    expect write_to(mal, "ann").status() == 201
    try_every_write(mal, "ann")
    worlds.also_get(["/conversations?folder=sent", "/conversations?folder=requests"])
  })
}

// Reads all that Mal can of their conversations, one item to a page, so that the cursors and the
// order are compared too.
fn read_everything(mal: TestClient) {
  for name in folder_names {
    for page in pages(mal, "/conversations?folder={name}&limit=1") {
      for other in names_on(page) { _ = mal.get("/conversations/{other}/messages") }
    }
  }
}

// Takes three units from each friendship on the way from `sender` to the recipients.
fn write_to_three(sender: TestClient, names: [Str; 3]) -> Reply {
  for name in names[..2] { _ = write_to(sender, name) }
  write_to(sender, names[2])
}

test "a sender can't tell that their path was full" with scenarios {
  set_time_limit(5m)
  (is_own_friendship, has_detour) = each((true, false), (false, false), (false, true))
  two_worlds.run(with_server, worlds => {
    hub = sign_up("hub")
    [mal, ann] = friends_of(hub, ["mal", "ann"]) else panic("there are two")
    _ = friends_of(hub, ["n0", "n1", "n2"])
    if has_detour { befriend(friends_of(hub, ["side"])[0], ann) }

    // The filler's messages use up either the first friendship of Mal's path, or the last.
    filler = friends_of(if is_own_friendship { mal } else { ann }, ["filler"])[0]
    _ = worlds.secretly(owner: filler, outsiders: [mal], () => {
      write_to_three(filler, ["n0", "n1", "n2"])
    })

    expect write_to(mal, "ann").status() == 201
    read_everything(mal)
    try_every_write(mal, "ann")
  })
}

// The first message's `sent_at`, and its arrival in `sent`, would show a search that ended early.
test "a first message is saved or refused after the same wait, whatever the search finds"
    with scenarios {
  (path, is_refused) = (each("short", "long", "full", "none"), each(false, true))
  with_server(() => {
    line = line_of(8)
    mal = line[0].with_header("idempotency-key", "only")
    if is_refused { _ = write_to(mal, line[1].name) }
    if path == "full" { _ = write_to_three(line[0], ["link2", "link3", "link4"]) }
    if path == "none" { _ = line[4].delete("/friends/link5") }

    began = Clock.now()
    reply = write_to(mal, if path == "short" { "link2" } else { "link7" })
    expect 250ms <= Clock.now() - began < 260ms
    expect reply.status() == if is_refused { 409 } else { 201 }
    if not is_refused {
      expect time.parse(reply.text_at("sent_at")) is some(saved) and saved >= began + 249ms
    }
  })
}

test "a sender can't tell on day 90 that their message had been admitted or reported"
    with scenarios {
  set_time_limit(5m)
  is_reported = each(false, true)
  two_worlds.run(with_server, worlds => {
    (hub, ann) = (sign_up("hub"), sign_up("ann"))
    mal = friends_of(hub, ["mal"])[0]
    for name in ["earlier", "later"] { _ = sign_up(name) }
    _ = hub.put("/friends/ann", "")
    _ = write_to(mal, "earlier")

    // With the secret, the message is admitted.
    _ = worlds.secretly(owner: ann, outsiders: [mal], () => ann.put("/friends/hub", ""))
    for name in ["ann", "later"] { expect write_to(mal, name).status() == 201 }
    if is_reported {
      _ = worlds.secretly(owner: ann, outsiders: [mal], () => report(ann, "mal"))
    }

    read_everything(mal)

    // Their sessions end too, so from here on they're new clients.
    move_clock(day * 90)
    wait(5s)
    (ann_again, mal_again) = (log_in("ann"), log_in("mal"))
    read_everything(mal_again)
    _ = worlds.secretly(owner: ann_again, outsiders: [mal_again], () => report(ann_again, "mal"))
    try_every_write(mal_again, "ann")
  })
}

test "a member can't tell a block from an ended friendship or request, even with a second account"
    with scenarios {
  set_time_limit(5m)
  (ann_asks, mal_asks, has_written) =
    each((true, true, true), (true, false, false), (false, true, false), (false, false, true))
  two_worlds.run(with_server, worlds => {
    hub = sign_up("hub")
    [mal, ann, a, b, c] =
      friends_of(hub, ["mal", "ann", "a", "b", "c"]) else panic("there are five")
    if ann_asks { _ = ann.put("/friends/mal", "") }
    if mal_asks { _ = mal.put("/friends/ann", "") }
    if has_written { _ = write_to(mal, "ann") }

    moderator = log_in("moderator")
    _ = worlds.secretly_either(
      owner: ann,
      outsiders: [mal, c, moderator],
      () => block(ann, "mal"),
      () => if ann_asks { ann.delete("/friends/mal") } else { ann.get("/friends") },
    )

    _ = write_to(mal, "ann")
    for accomplice in [a, b] { expect probe(mal, accomplice) }
    expect probe(mal, c) == (ann_asks and mal_asks)  // Only a friend's message took no unit.
    _ = mal.put("/friends/ann", "")
    for relation in ["friend", "incoming", "outgoing"] {
      _ = mal.get("/friends?relation={relation}")
    }

    _ = moderator.get("/moderation/shortages")
    read_everything(mal)
    for outsider in [mal, c, moderator] { try_every_write(outsider, "ann") }
  })
}
