import tasks
import server/scenarios { TestClient, wait }
import ./scenes {
  accept_from, befriend, folder, friends_of, gets_through, is_conflict, log_in, names_on, sign_up,
  used_up_town, with_server, write_to,
}

test "friends write freely, and read their messages newest first" with scenarios {
  with_server(() => {
    (ann, bo) = (sign_up("ann"), sign_up("bo"))
    befriend(ann, bo)
    for text in ["one", "two"] { expect write_to(ann, "bo", text).status() == 201 }
    expect write_to(bo, "ann", "three").int_at("number") == 3

    first = bo.get("/conversations/ann/messages?limit=2")
    expect first.text_at("messages.0.text") == "three" and first.text_at("messages.1.text") == "two"
    expect first.json_at("messages.0.is_mine") == "true"
    expect first.json_at("messages.1.is_mine") == "false"
    rest = bo.get("/conversations/ann/messages?from={first.text_at("next")}")
    expect rest.int_at("messages.size") == 1 and rest.text_at("messages.0.text") == "one"
  })
}

test "a stranger gets one message until it's accepted or answered, or they become friends"
    with scenarios {
  with_server(() => {
    (ann, bo) = (sign_up("ann"), sign_up("bo"))
    expect write_to(ann, "bo").status() == 201
    expect accept_from(ann, "bo").status() == 409
    expect write_to(ann, "bo").status() == 409

    match each("accept", "answer", "befriend") {
      "accept" => expect accept_from(bo, "ann").status() == 204
      "answer" => expect write_to(bo, "ann").status() == 201
      else => befriend(ann, bo)
    }

    expect write_to(ann, "bo").status() == 201
  })
}

test "nobody else can read or accept a conversation" with scenarios {
  with_server(() => {
    (ann, _, cy) = (sign_up("ann"), sign_up("bo"), sign_up("cy"))
    _ = write_to(ann, "bo")
    for name in ["ann", "bo", "cy"] {
      expect cy.get("/conversations/{name}/messages").status() == 404
      expect accept_from(cy, name).status() == 404
    }
  })
}

test "a message needs another member, and 1 to 4,000 characters" with scenarios {
  with_server(() => {
    (ann, _) = (sign_up("ann"), sign_up("bo"))
    expect write_to(ann, "ann").status() == 400
    expect write_to(ann, "nobody").status() == 404
    for text in ["", " \n", "é".repeat(4_001)] { expect write_to(ann, "bo", text).status() == 400 }
    expect write_to(ann, "bo", "é".repeat(4_000)).status() == 201
  })
}

test "one account can send 600 messages at once" with scenarios {
  with_server(() => {
    (ann, bo) = (sign_up("ann"), sign_up("bo"))
    befriend(ann, bo)
    for _ in 0..600 { expect write_to(ann, "bo").status() == 201 }

    // A few more have been earned while those were sent.
    expect any _ in 0..10 { write_to(ann, "bo").status() == 429 }
    expect write_to(bo, "ann").status() == 201
  })
}

test "of 601 messages within five seconds, just one is refused" with scenarios {
  with_server(() => {
    ann = sign_up("ann")
    befriend(ann, sign_up("bo"))
    began = Clock.monotonic()
    replies = tasks.map_index(601, max_tasks: 20, _ => write_to(ann, "bo"))
    expect Clock.monotonic() - began < 5s
    expect replies.filter(reply => reply.status() != 201).map(reply => reply.text_at("error"))
      == ["too_many"]
  })
}

test "each retry of a message is one of the hour's 600" with scenarios {
  with_server(() => {
    (ann, bo) = (sign_up("ann"), sign_up("bo"))
    befriend(ann, bo)
    retrying = ann.with_header("idempotency-key", "once")
    began = Clock.monotonic()
    for _ in 0..600 {
      sent = write_to(retrying, "bo", "hi")
      expect sent.status() == 201 and sent.int_at("number") == 1
    }

    refused = write_to(retrying, "bo", "hi")
    expect refused.status() == 429 and refused.text_at("error") == "too_many"
    expect Clock.monotonic() - began < 5s
    expect bo.get("/conversations/ann/messages").int_at("messages.size") == 1
  })
}

test "a stranger's message is a request until it's accepted" with scenarios {
  with_server(() => {
    (ann, bo) = (sign_up("ann"), sign_up("bo"))
    _ = write_to(ann, "bo")
    expect folder(ann, "sent") == ["bo"]
      and folder(ann, "inbox") == []
      and folder(ann, "requests") == []
    expect folder(bo, "requests") == ["ann"]
      and folder(bo, "inbox") == []
      and folder(bo, "sent") == []
    expect ann.get("/conversations?folder=sent").json_at("conversations.0.is_open") == "false"

    _ = accept_from(bo, "ann")
    expect folder(ann, "inbox") == ["bo"] and folder(ann, "sent") == []
    expect folder(bo, "inbox") == ["ann"] and folder(bo, "requests") == []
    expect ann.get("/conversations").json_at("conversations.0.is_open") == "true"
  })
}

test "a folder has the latest message first, a page at a time" with scenarios {
  with_server(() => {
    ann = sign_up("ann")
    friends = ["bo", "cy", "di"].map(name => sign_up(name))
    for friend in friends { befriend(ann, friend) }
    for at in [0, 1, 2, 0] {
      wait(1s)
      _ = write_to(friends[at], "ann")
    }

    expect folder(ann, "inbox") == ["bo", "di", "cy"]
    first = ann.get("/conversations?limit=2")
    expect first.int_at("conversations.0.message_count") == 2
    rest = ann.get("/conversations?from={first.text_at("next")}")
    expect rest.int_at("conversations.size") == 1 and rest.text_at("conversations.0.name") == "cy"
  })
}

test "paging skips a conversation that gets a new message meanwhile" with scenarios {
  with_server(() => {
    ann = sign_up("ann")
    friends = friends_of(ann, ["bo", "cy", "di", "ed"])
    for friend in friends {
      expect write_to(friend, "ann").status() == 201
      wait(1s)
    }

    first = ann.get("/conversations?limit=2")
    expect names_on(first) == ["ed", "di"]
    expect write_to(friends[0], "ann").status() == 201
    second = ann.get("/conversations?limit=2&from={first.text_at("next")}")
    expect names_on(second) == ["cy"] and second.json_at("next") == "null"
    expect names_on(ann.get("/conversations?limit=2")) == ["bo", "ed"]
  })
}

const longest: Text = "😀".repeat(4_000)

// Leaves about 8,000 bytes of the sender's allowance, which is half of the longest message.
fn use_up_allowance(sender: TestClient, friend: Str) {
  for _ in 0..62 { expect write_to(sender, friend, longest).status() == 201 }
}

test "a message that doesn't fit its sender's allowance is refused, and uses none of it"
    with scenarios {
  with_server(() => {
    (ann, bo) = (sign_up("ann"), sign_up("bo"))
    befriend(ann, bo)
    use_up_allowance(ann, "bo")
    refused = write_to(ann, "bo", longest)
    expect refused.status() == 429 and refused.text_at("error") == "too_many"
    expect write_to(log_in("ann"), "bo", longest).status() == 429
    expect bo.get("/conversations").int_at("conversations.0.message_count") == 62
    expect write_to(ann, "bo", "hi").int_at("number") == 63
    expect write_to(bo, "ann", longest).status() == 201

    // The missing 8,000 bytes take 691 seconds to come back, and a few of those have passed.
    expect refused.header("retry-after").to_int() is some(seconds) and 685 <= seconds <= 692
  })
}

test "a message that fits and is then refused still uses the allowance" with scenarios {
  with_server(() => {
    (ann, bo, _) = (sign_up("ann"), sign_up("bo"), sign_up("cy"))
    befriend(ann, bo)
    expect write_to(ann, "cy", "hi").status() == 201
    for _ in 0..62 {
      expect is_conflict(write_to(ann, "cy", longest), "not_accepted")
    }

    refused = write_to(ann, "bo", longest)
    expect refused.status() == 429 and refused.text_at("error") == "too_many"
    sent = write_to(ann, "bo", "hi")
    expect sent.status() == 201 and sent.int_at("number") == 1
  })
}

test "a first message that doesn't fit reserves nothing, and can be sent later" with scenarios {
  with_server(() => {
    (ann, bo) = (sign_up("ann"), sign_up("bo"))
    befriend(ann, bo)
    [cy, di, ed] = friends_of(bo, ["cy", "di", "ed"]) else panic("there are three")
    use_up_allowance(ann, "bo")
    expect write_to(ann, "cy", longest).status() == 429
    expect cy.get("/conversations/ann/messages").status() == 404

    wait(1h)
    expect write_to(ann, "cy", longest).status() == 201 and folder(cy, "inbox") == ["ann"]
    expect gets_through(ann, di) and gets_through(ann, ed)
  })
}

test "an answer that doesn't fit frees nothing, and other requests need no allowance"
    with scenarios {
  with_server(() => {
    town = used_up_town()
    ann = town.neighbors[0]
    use_up_allowance(ann, "hub")
    expect write_to(ann, "mal", longest).status() == 429
    expect not gets_through(town.mal, town.neighbors[3])

    for size in [4_000, 100, 1] {
      while write_to(ann, "hub", "x".repeat(size)).status() == 201 {}
    }

    expect ann.get("/conversations/mal/messages").int_at("messages.size") == 1
    expect scenes.report(ann, "mal").status() == 204
    expect ann.delete("/conversations/mal/report").status() == 204
    expect accept_from(ann, "mal").status() == 204
    expect gets_through(town.mal, town.neighbors[4])
  })
}

test "a message costs the same whichever folder it lands in" with scenarios {
  name = each("inbox", "requests", "spam")
  with_server(() => {
    (hub, ann) = (sign_up("hub"), sign_up("ann"))
    mal = friends_of(hub, ["mal"])[0]
    if name == "inbox" { befriend(hub, ann) }
    if name == "spam" {
      _ = write_to(ann, "mal")
      _ = accept_from(mal, "ann")
      _ = scenes.report(ann, "mal")
    }

    expect write_to(mal, "ann", longest).status() == 201 and folder(ann, name) == ["mal"]
    for _ in 0..61 { expect write_to(mal, "hub", longest).status() == 201 }
    expect write_to(mal, "hub", "😀".repeat(2_025)).status() == 429
    expect write_to(mal, "hub", "😀".repeat(2_000)).status() == 201
  })
}

test "messages that are sent at once can't overdraw the allowance" with scenarios {
  with_server(() => {
    (ann, bo) = (sign_up("ann"), sign_up("bo"))
    befriend(ann, bo)
    strangers = friends_of(bo, ["a", "b", "c", "d", "e", "f"])
    for _ in 0..58 { _ = write_to(ann, "bo", longest) }

    // Four fit. One of those loses its path to the others, and isn't charged for its new plan.
    statuses = tasks.map_index(6, at => write_to(ann, strangers[at].name, longest).status())
    expect statuses.sorted() == [201, 201, 201, 201, 429, 429]
  })
}

test "a retry of a saved message gets its first reply, and needs no allowance" with scenarios {
  with_server(() => {
    (ann, bo) = (sign_up("ann"), sign_up("bo"))
    befriend(ann, bo)
    for number in 1..=62 {
      client = ann.with_header("idempotency-key", "key-{number}")
      for _ in 0..2 {
        expect write_to(client, "bo", longest).int_at("number") == number
      }
    }

    // A used key lets no other message through, and a refused message's key can be used later.
    reused = write_to(ann.with_header("idempotency-key", "key-1"), "bo", "🙂".repeat(4_000))
    expect reused.text_at("error") == "key_reused"
    late = ann.with_header("idempotency-key", "key-63")
    expect write_to(late, "bo", longest).status() == 429
    wait(1h)
    expect write_to(late, "bo", longest).int_at("number") == 63
  })
}

test "the allowance comes back evenly in 24 hours, and no further" {
  (waited, bytes) = each((0h, 0), (6h, 250_000), (18h, 750_000), (24h, 1_000_000), (99h, 1_000_000))
  expect rate.spend(allowance, "ann", 1_000_000)
  _ = tasks.sleep(waited)
  expect not rate.spend(allowance, "ann", bytes + 1) and rate.spend(allowance, "ann", bytes)
}

test "however large a crowd is, it can't use up another member's allowance" {
  set_time_limit(120s)
  for member in 0..110_000 { expect rate.spend(allowance, "{member}", 1_000_000) }
}

test "however large a crowd is, it can't use up another member's 600 messages" {
  set_time_limit(120s)
  for fake in 0..104_000 { _ = rate.spend(sending, "fake{fake}", 600) }
  expect every member in 0..300 { rate.spend(sending, "member{member}", 3) }
}
