// How units of trust are reserved and freed. planning.tests has the searches and their queues.
import tasks
import server/scenarios { day, kill, move_clock, start, wait }
import ./scenes {
  Circle, Town, used_up_town, accept_from, befriend, circle, counts_for_ann_and_bo, field_in,
  folder, folders_with, friends_of, gets_through, is_conflict, line_of, log_in, report, sign_up,
  with_server, write_to,
}

test "a friendship carries three first messages, in both directions together" with scenarios {
  with_server(() => {
    Town { hub, mal, neighbors } = used_up_town()
    expect not gets_through(mal, neighbors[3])
    expect not gets_through(neighbors[4], mal)

    // Other friendships still have room, and friends need none.
    expect gets_through(neighbors[0], neighbors[5])
    expect gets_through(mal, hub)
  })
}

test "accepting or answering frees one unit, and a request stays where it is" with scenarios {
  with_server(() => {
    Town { mal, neighbors, .. } = used_up_town()
    expect not gets_through(mal, neighbors[3])
    answers = each(true, false)
    for _ in 0..2 {
      _ = if answers { write_to(neighbors[0], "mal") } else { accept_from(neighbors[0], "mal") }
    }

    expect folder(neighbors[3], "requests") == ["mal"]
    expect gets_through(mal, neighbors[4])
    expect not gets_through(mal, neighbors[5])
  })
}

test "a message goes round a full friendship by a longer path" with scenarios {
  with_server(() => {
    Town { hub, mal, neighbors } = used_up_town()
    var last = mal
    for name in ["a", "b", "c", "d"] { last = friends_of(last, [name])[0] }
    befriend(last, hub)
    expect gets_through(mal, neighbors[3])
  })
}

test "a path has at most 32 friendships, even if it goes round a full one" with scenarios {
  with_server(() => {
    line = line_of(34)
    if each(false, true) {
      // This shortcut is used up before it's needed.
      befriend(line[0], line[32])
      for sender in friends_of(line[0], ["a", "b", "c"]) { expect gets_through(sender, line[32]) }
    }

    expect not gets_through(line[0], line[33])
    expect gets_through(line[1], line[33])
  })
}

test "ending a friendship and making it again frees nothing" with scenarios {
  with_server(() => {
    Town { hub, mal, neighbors } = used_up_town()
    _ = mal.delete("/friends/hub")
    befriend(mal, hub)
    expect not gets_through(mal, neighbors[3])
  })
}

test "no trust flows along a request, or a friendship that has ended" with scenarios {
  with_server(() => {
    hub = sign_up("hub")
    [ann, bo] = friends_of(hub, ["ann", "bo"]) else panic("there are two")
    cy = sign_up("cy")
    _ = cy.put("/friends/hub", "")
    _ = hub.delete("/friends/bo")
    expect not gets_through(cy, ann) and not gets_through(bo, ann)
  })
}

test "a crowd that writes all at once gets just what its friendships carry" with scenarios {
  set_time_limit(120s)
  with_server(() => {
    (ann, mal) = (sign_up("ann"), sign_up("mal"))
    [near, far] = friends_of(ann, ["near", "far"]) else panic("there are two")
    befriend(mal, near)
    befriend(mal, far)
    fakes = friends_of(mal, ["f0", "f1", "f2", "f3", "f4", "f5", "f6", "f7"])

    // They all plan the same path, so those who come late have to find the other one.
    statuses =
      simulate(only: [], () => tasks.map_index(8, at => write_to(fakes[at], "ann").status()))
    expect statuses.all(status => status == 201)
    expect folder(ann, "inbox").size == 6 and folder(ann, "requests").size == 2
  })
}

test "two strangers who write to each other at once have one open conversation" with scenarios {
  with_server(() => {
    [ann, bo] = friends_of(sign_up("hub"), ["ann", "bo"]) else panic("there are two")
    _ = simulate(only: [], () => tasks.all(() => write_to(ann, "bo"), () => write_to(bo, "ann")))
    expect ann.get("/conversations").json_at("conversations.0.is_open") == "true"
    expect bo.get("/conversations/ann/messages").int_at("messages.size") == 2
  })
}

test "an ignored message gives up its units and its place after 90 days" with scenarios {
  with_server(() => {
    _ = used_up_town()
    move_clock(day * 90 - 1m)
    wait(5s)
    mal = log_in("mal")
    expect not gets_through(mal, log_in("n3"))
    expect folder(log_in("n0"), "inbox") == ["mal"]

    // The server is down when the time comes.
    kill()
    move_clock(1m)
    start([])
    wait(5s)
    first = log_in("n0")
    expect folder(first, "inbox").is_empty() and folder(first, "requests") == ["mal"]
    expect gets_through(mal, log_in("n4"))
    expect write_to(mal, "n0").status() == 409
    expect accept_from(first, "mal").status() == 204
  })
}

test "a report keeps the units tied up until it's withdrawn" with scenarios {
  with_server(() => {
    Town { mal, neighbors, .. } = used_up_town()
    ann = neighbors[0]
    expect report(ann, "mal").status() == 204
    expect folder(ann, "spam") == ["mal"] and folder(ann, "inbox").is_empty()
    expect accept_from(ann, "mal").status() == 409 and write_to(ann, "mal").status() == 409

    // Mal can't withdraw it.
    expect mal.delete("/conversations/n0/report").status() == 409
    expect not gets_through(mal, neighbors[3])

    expect ann.delete("/conversations/mal/report").status() == 204
    expect folder(ann, "inbox") == ["mal"] and not gets_through(mal, neighbors[4])
    expect accept_from(ann, "mal").status() == 204
    expect gets_through(mal, neighbors[5])
  })
}

test "a reported message gives up its units after 90 days, and stays in spam" with scenarios {
  with_server(() => {
    expect report(used_up_town().neighbors[0], "mal").status() == 204
    move_clock(day * 90 - 1m)
    wait(5s)
    mal = log_in("mal")
    expect not gets_through(mal, log_in("n3"))
    wait(1m)
    for name in ["n4", "n5"] { expect gets_through(mal, log_in(name)) }
    expect folder(log_in("n0"), "spam") == ["mal"]
  })
}

test "either member can report an open conversation, and nobody else" with scenarios {
  with_server(() => {
    (ann, bo, cy) = (sign_up("ann"), sign_up("bo"), sign_up("cy"))
    _ = write_to(ann, "bo")
    expect report(ann, "bo").status() == 409 and report(cy, "bo").status() == 404
    _ = accept_from(bo, "ann")
    (reporter, other) = if each(true, false) { (ann, bo) } else { (bo, ann) }
    expect report(reporter, other.name).status() == 204
    expect write_to(other, reporter.name).status() == 201
    expect folder(reporter, "spam") == [other.name] and folder(reporter, "inbox").is_empty()
    expect folder(other, "inbox") == [reporter.name] and folder(other, "spam").is_empty()
  })
}

test "declining frees a unit, and shows its sender nothing else" with scenarios {
  with_server(() => {
    Circle { ann, cy, di, ed, flo, gus, .. } = circle()
    for recipient in [cy, di, ed] { expect gets_through(ann, recipient) }
    expect not gets_through(ann, flo)
    before = ann.get("/conversations?folder=sent").body

    wait(1m)
    for _ in 0..2 { expect scenes.decline(cy, "ann").status() == 204 }
    expect folders_with(cy, "ann") == ["declined"]
    expect field_in(cy, "declined", "ann", "is_declined") == "true"
    expect folder(ann, "sent") == ["flo", "ed", "di", "cy"]
    for name in ["cy", "di", "ed", "flo"] {
      expect field_in(ann, "sent", name, "is_declined") == "{name == "cy"}"
    }

    after = ann.get("/conversations?folder=sent").body
    expect after.replace(`"is_declined":true`, `"is_declined":false`) == before
    expect is_conflict(write_to(ann, "cy"), "declined")
    expect is_conflict(write_to(ann, "di"), "not_accepted")
    expect folders_with(flo, "ann") == ["requests"]

    kill()
    start([])
    expect gets_through(ann, gus) and folders_with(cy, "ann") == ["declined"]
  })
}

test "declining a request frees nothing, and time never undoes a decline" with scenarios {
  with_server(() => {
    Circle { ann, cy, di, ed, flo, gus, .. } = circle()
    for recipient in [cy, di, ed, flo] { expect write_to(ann, recipient.name).status() == 201 }
    expect scenes.decline(flo, "ann").status() == 204
    expect field_in(ann, "sent", "flo", "is_declined") == "true"
    expect not gets_through(ann, gus)
    expect counts_for_ann_and_bo() == (2, 3, 0)

    expect scenes.decline(cy, "ann").status() == 204
    move_clock(day * 91)
    wait(5s)
    for name in ["flo", "cy"] { expect folders_with(log_in(name), "ann") == ["declined"] }
  })
}

test "a declined message can still be opened, which frees nothing more" with scenarios {
  way = each("answer", "accept", "befriend")
  with_server(() => {
    Circle { ann, cy, di, ed, flo, gus, .. } = circle()
    for recipient in [cy, di, ed] { expect gets_through(ann, recipient) }
    expect scenes.decline(cy, "ann").status() == 204
    expect gets_through(ann, flo)

    if way == "accept" {
      expect accept_from(cy, "ann").status() == 204
    } else {
      if way == "befriend" { befriend(ann, cy) }
      expect folders_with(cy, "ann") == ["declined"]
      reply = if way == "answer" { write_to(cy, "ann") } else { write_to(ann, "cy") }
      expect reply.status() == 201 and reply.int_at("number") == 2
      _ = ann.delete("/friends/cy")  // That would be another way to Gus.
    }

    for (member, name) in [(ann, "cy"), (cy, "ann")] {
      expect folders_with(member, name) == ["inbox"]
      expect field_in(member, "inbox", name, "is_open") == "true"
      expect field_in(member, "inbox", name, "is_declined") == "false"
    }

    expect not gets_through(ann, gus)
    expect is_conflict(scenes.decline(cy, "ann"), "nothing_to_decline")
    expect is_conflict(scenes.decline(ann, "di"), "nothing_to_decline")
    for name in ["bo", "ann", "nobody"] { expect scenes.decline(ann, name).status() == 404 }
  })
}

test "a reported message can't be declined, and a declined one can be reported" with scenarios {
  with_server(() => {
    Circle { ann, cy, di, ed, flo, gus, .. } = circle()
    for recipient in [cy, di, ed] { expect gets_through(ann, recipient) }
    expect report(cy, "ann").status() == 204
    expect is_conflict(scenes.decline(cy, "ann"), "reported_by_you")
    expect not gets_through(ann, flo)

    expect scenes.decline(di, "ann").status() == 204 and report(di, "ann").status() == 204
    expect folders_with(di, "ann") == ["spam"]
    expect is_conflict(scenes.decline(di, "ann"), "reported_by_you")
    expect field_in(ann, "sent", "di", "is_declined") == "true"
    expect field_in(ann, "sent", "cy", "is_declined") == "false"
    expect gets_through(ann, gus)
    expect counts_for_ann_and_bo() == (1, 3, 1)

    expect di.delete("/conversations/ann/report").status() == 204
    expect folders_with(di, "ann") == ["declined"]

    // The report is named first, even where there'd be nothing to decline.
    expect accept_from(ed, "ann").status() == 204 and report(ed, "ann").status() == 204
    expect is_conflict(scenes.decline(ed, "ann"), "reported_by_you")
  })
}
