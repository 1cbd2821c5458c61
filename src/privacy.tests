// What a sender can learn. `two_worlds` plays a scene with a secret and without it, and fails if an
// outsider is sent one different byte.
import server/scenarios { TestClient, day, move_clock, wait }
import server/two_worlds
import ./scenes {
  accept_from, befriend, folder, friends_of, log_in, report, sign_up, used_up_town, with_server,
  write_to,
}

// Mal tests the friendship for room by writing to another account of their own.
fn probe(mal: TestClient, accomplice: TestClient) -> Bool {
  _ = write_to(mal, accomplice.name)
  folder(accomplice, "inbox").has("mal")
}

fn try_every_write(mal: TestClient, name: Str) {
  _ = write_to(mal, name)
  _ = accept_from(mal, name)
  _ = report(mal, name)
  _ = mal.delete("/conversations/{name}/report")
  _ = mal.put("/friends/{name}", "")
  _ = mal.delete("/friends/{name}")
}

test "a sender can't tell a report from silence, even by testing for free units" with scenarios {
  set_time_limit(5m)
  two_worlds.run(with_server, worlds => {
    town = used_up_town()
    (mal, ann) = (town.mal, town.neighbors[0])
    outsiders = [mal, town.hub, town.neighbors[3]]
    _ = worlds.secretly(owner: ann, outsiders: outsiders, () => report(ann, "mal"))
    expect not probe(mal, town.neighbors[3])
    for outsider in outsiders { try_every_write(outsider, "n0") }
    worlds.also_get(["/conversations?folder=sent", "/conversations?folder=spam"])
  })
}

test "units come free at the same time after a report as after silence" with scenarios {
  with_server(() => {
    ann = used_up_town().neighbors[0]
    move_clock(day * 20)
    if each(true, false) { expect report(ann, "mal").status() == 204 }
    move_clock(day * 70 - 1m)
    wait(5s)
    mal = log_in("mal")
    expect not probe(mal, log_in("n3"))
    wait(1m)
    for accomplice in friends_of(log_in("hub"), ["a", "b", "c"]) { expect probe(mal, accomplice) }
  })
}

test "a sender can't tell that an open conversation was reported" with scenarios {
  set_time_limit(5m)
  two_worlds.run(with_server, worlds => {
    (mal, ann) = (sign_up("mal"), sign_up("ann"))
    _ = write_to(mal, "ann")
    _ = accept_from(ann, "mal")
    _ = worlds.secretly(owner: ann, outsiders: [mal], () => report(ann, "mal"))
    try_every_write(mal, "ann")
  })
}

test "a sender can't tell which path was used, or whether there was one" with scenarios {
  set_time_limit(5m)
  other_friend = each("right", "nobody")
  two_worlds.run(with_server, worlds => {
    (mal, ann) = (sign_up("mal"), sign_up("ann"))
    for member in friends_of(mal, ["left", "right"]) + [sign_up("nobody")] {
      _ = member.put("/friends/ann", "")
    }

    _ = worlds.secretly_either(
      owner: ann,
      outsiders: [mal],
      () => ann.put("/friends/left", ""),
      () => ann.put("/friends/{other_friend}", ""),
    )

    expect write_to(mal, "ann").status() == 201
    try_every_write(mal, "ann")
    worlds.also_get(["/conversations?folder=sent", "/conversations?folder=requests"])
  })
}
