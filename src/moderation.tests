import server/scenarios { Reply, TestClient, anonymous, day, move_clock, wait }
import ./scenes {
  accept_from, befriend, folder, friends_of, gets_through, is_conflict, line_of, log_in, report,
  sign_up, used_up_town, with_server, write_to,
}

const shortages_path = "/moderation/shortages"

test "moderators see which friendships hold messages back, the worst first" with scenarios {
  with_server(() => {
    town = used_up_town()
    moderator = log_in("moderator")
    expect moderator.get(shortages_path).int_at("shortages.size") == 0

    // Mal's friendship is full, and then so is the one that leads to n0.
    for neighbor in town.neighbors[1..3] { expect gets_through(neighbor, town.neighbors[0]) }
    _ = report(town.neighbors[1], "mal")
    for neighbor in town.neighbors[3..] { expect not gets_through(town.mal, neighbor) }
    expect not gets_through(town.neighbors[3], town.neighbors[0])

    // No friendship is to blame when there's no path at all.
    expect not gets_through(sign_up("loner"), town.hub)

    reply = moderator.get(shortages_path)
    expect reply.int_at("shortages.size") == 2
    expect reply.json_at("shortages.0.between") == `["hub","mal"]`
    expect reply.int_at("shortages.0.held_back") == 3
    expect reply.json_at("shortages.0.units") == `{"capacity":3,"reserved":3,"reported":1}`
    expect reply.json_at("shortages.1.between") == `["hub","n0"]`
    expect reply.int_at("shortages.1.held_back") == 1
    expect not reply.contains("hello")

    cursor = moderator.get("{shortages_path}?limit=1").text_at("next")
    second = moderator.get("{shortages_path}?from={cursor}")
    expect second.json_at("shortages.0") == reply.json_at("shortages.1")
  })
}

test "a sender's own report doesn't count against their message's units" with scenarios {
  with_server(() => {
    town = used_up_town()
    expect not gets_through(town.mal, town.neighbors[3])

    // As a friend, Mal can open the conversation and report it while it still holds its units.
    befriend(town.mal, town.neighbors[0])
    expect write_to(town.mal, "n0").status() == 201
    expect report(town.mal, "n0").status() == 204
    expect log_in("moderator").get(shortages_path).json_at("shortages.0.units")
      == `{"capacity":3,"reserved":3,"reported":0}`
  })
}

test "one message can't fill the list with a long line of fake accounts" with scenarios {
  (length, listed) = each((32, 32), (33, 0))
  with_server(() => {
    line = line_of(length + 1)
    for sender in friends_of(line[0], ["a", "b", "c"]) { expect gets_through(sender, line[16]) }
    for sender in friends_of(line[length], ["x", "y", "z"]) {
      expect gets_through(sender, line[16])
    }

    expect not gets_through(line[0], line[length])
    expect log_in("moderator").get(shortages_path).int_at("shortages.size") == listed
  })
}

test "a shortage is forgotten after 30 quiet days" with scenarios {
  with_server(() => {
    expect not gets_through(used_up_town().mal, log_in("n3"))
    move_clock(day * 20)
    expect not gets_through(log_in("mal"), log_in("n4"))
    move_clock(day * 29)
    wait(5s)
    expect log_in("moderator").get(shortages_path).int_at("shortages.0.held_back") == 2
    move_clock(day)
    wait(5s)
    expect log_in("moderator").get(shortages_path).int_at("shortages.size") == 0
  })
}

test "only moderators see shortages, and they can't send messages" with scenarios {
  with_server(() => {
    ann = sign_up("ann")
    expect ann.get(shortages_path).status() == 403
    expect anonymous().get(shortages_path).status() == 401
    expect write_to(log_in("moderator"), "ann").status() == 403
  })
}

test "a moderator can accept a first message, and still can't answer it" with scenarios {
  with_server(() => {
    (ann, moderator) = (sign_up("ann"), log_in("moderator"))
    expect write_to(ann, "moderator").status() == 201 and folder(moderator, "requests") == ["ann"]
    before = write_to(moderator, "ann")
    expect is_conflict(write_to(ann, "moderator"), "not_accepted")

    expect accept_from(moderator, "ann").status() == 204
    second = write_to(ann, "moderator")
    expect second.status() == 201 and second.int_at("number") == 2
    for answer in [before, write_to(moderator, "ann")] {
      expect answer.status() == 403 and answer.text_at("error") == "moderator"
    }
  })
}

fn held_back_in(reply: Reply) -> List<Int> {
  List.filled_by(reply.int_at("shortages.size"), at => reply.int_at("shortages.{at}.held_back"))
}

fn numbered_friends(hub: TestClient, count: Size) -> List<TestClient> {
  List.filled_by(count, at => friends_of(hub, ["{hub.name}-{at}"])[0])
}

test "a moderator can look up a member whose row a crowd has buried" with scenarios {
  with_server(() => {
    (ann, bo) = (sign_up("ann"), sign_up("bo"))
    befriend(ann, bo)
    others = numbered_friends(bo, 8)
    for at, other in others { expect gets_through(ann, other) == (at < 3) }
    for other in others[..3] { expect report(other, "ann").status() == 204 }

    // Nine fakes at each end of a line write to the one in its middle.
    line = line_of(61)
    for fake in numbered_friends(line[0], 9) + numbered_friends(line[60], 9) {
      expect write_to(fake, line[30].name).status() == 201
    }

    moderator = log_in("moderator")
    whole = moderator.get("{shortages_path}?limit=200")
    expect held_back_in(whole) == List.filled(60, 6) + [5]
    expect moderator.get("{shortages_path}?limit=200&member=").body == whole.body
    for name in ["ann", "bo", "BO"] {
      reply = moderator.get("{shortages_path}?member={name}")
      expect held_back_in(reply) == [5] and reply.json_at("next") == "null"
      expect reply.json_at("shortages.0.between") == `["ann","bo"]`
      expect reply.json_at("shortages.0.units") == `{"capacity":3,"reserved":3,"reported":3}`
      expect reply.json_at("shortages.0") == whole.json_at("shortages.60")
    }

    for other in others {
      expect moderator.get("{shortages_path}?member={other.name}").json_at("shortages") == "[]"
    }

    expect moderator.get("{shortages_path}?member=nobody").status() == 404
    for name in ["nobody", "ann"] {
      expect ann.get("{shortages_path}?member={name}").status() == 403
    }
  })
}

// Gives `hub` a friendship for each of the counts, which has held back that many messages.
fn hold_back(hub: TestClient, counts: [Int]) {
  recipients = numbered_friends(hub, 8)
  for count in counts {
    sender = friends_of(hub, ["sender{count}"])[0]
    for recipient in recipients[..3 + count] { _ = write_to(sender, recipient.name) }
  }
}

test "a member's rows come a page at a time, the worst first" with scenarios {
  with_server(() => {
    hold_back(sign_up("bo"), [2, 5, 1])
    hold_back(sign_up("cy"), [4, 3])
    moderator = log_in("moderator")
    expect held_back_in(moderator.get(shortages_path)) == [5, 4, 3, 2, 1]

    first = moderator.get("{shortages_path}?member=bo&limit=2")
    expect held_back_in(first) == [5, 2]
    rest = moderator.get("{shortages_path}?member=bo&limit=2&from={first.text_at("next")}")
    expect held_back_in(rest) == [1] and rest.json_at("next") == "null"
  })
}
