// The limits on how much a member can send.
import tasks
import server/scenarios { TestClient, wait }
import ./scenes {
  accept_from, befriend, folder, friends_of, gets_through, is_conflict, log_in, sign_up,
  used_up_town, with_server, write_to,
}

test "one account can send 600 messages at once" with scenarios {
  with_server(() => {
    (ann, bo) = (sign_up("ann"), sign_up("bo"))
    befriend(ann, bo)
    for _ in 0..600 { expect write_to(ann, "bo").status() == 201 }

    // A few more have been earned while those were sent.
    expect any _ in 0..10 { write_to(ann, "bo").status() == 429 }
    expect write_to(bo, "ann").status() == 201
  })
}

test "of 601 messages within five seconds, just one is refused" with scenarios {
  with_server(() => {
    ann = sign_up("ann")
    befriend(ann, sign_up("bo"))
    began = Clock.monotonic()
    replies = tasks.map_index(601, max_tasks: 20, _ => write_to(ann, "bo"))
    expect Clock.monotonic() - began < 5s
    expect replies.filter(reply => reply.status() != 201).map(reply => reply.text_at("error"))
      == ["too_many"]
  })
}

test "each retry of a message is one of the hour's 600" with scenarios {
  with_server(() => {
    (ann, bo) = (sign_up("ann"), sign_up("bo"))
    befriend(ann, bo)
    retrying = ann.with_header("idempotency-key", "once")
    began = Clock.monotonic()
    for _ in 0..600 {
      sent = write_to(retrying, "bo", "hi")
      expect sent.status() == 201 and sent.int_at("number") == 1
    }

    refused = write_to(retrying, "bo", "hi")
    expect refused.status() == 429 and refused.text_at("error") == "too_many"
    expect Clock.monotonic() - began < 5s
    expect bo.get("/conversations/ann/messages").int_at("messages.size") == 1
  })
}

const longest: Text = "😀".repeat(4_000)

// Leaves about 8,000 bytes of the sender's allowance, which is half of the longest message.
fn use_up_allowance(sender: TestClient, friend: Str) {
  for _ in 0..62 { expect write_to(sender, friend, longest).status() == 201 }
}

test "a message that doesn't fit its sender's allowance is refused, and uses none of it"
    with scenarios {
  with_server(() => {
    (ann, bo) = (sign_up("ann"), sign_up("bo"))
    befriend(ann, bo)
    use_up_allowance(ann, "bo")
    refused = write_to(ann, "bo", longest)
    expect refused.status() == 429 and refused.text_at("error") == "too_many"
    expect write_to(log_in("ann"), "bo", longest).status() == 429
    expect bo.get("/conversations").int_at("conversations.0.message_count") == 62
    expect write_to(ann, "bo", "hi").int_at("number") == 63
    expect write_to(bo, "ann", longest).status() == 201

    // The missing 8,000 bytes take 691 seconds to come back, and a few of those have passed.
    expect refused.header("retry-after").to_int() is some(seconds) and 685 <= seconds <= 692
  })
}

test "a message that fits and is then refused still uses the allowance" with scenarios {
  with_server(() => {
    (ann, bo, _) = (sign_up("ann"), sign_up("bo"), sign_up("cy"))
    befriend(ann, bo)
    expect write_to(ann, "cy", "hi").status() == 201
    for _ in 0..62 {
      expect is_conflict(write_to(ann, "cy", longest), "not_accepted")
    }

    refused = write_to(ann, "bo", longest)
    expect refused.status() == 429 and refused.text_at("error") == "too_many"
    sent = write_to(ann, "bo", "hi")
    expect sent.status() == 201 and sent.int_at("number") == 1
  })
}

test "a first message that doesn't fit reserves nothing, and can be sent later" with scenarios {
  with_server(() => {
    (ann, bo) = (sign_up("ann"), sign_up("bo"))
    befriend(ann, bo)
    [cy, di, ed] = friends_of(bo, ["cy", "di", "ed"]) else panic("there are three")
    use_up_allowance(ann, "bo")
    expect write_to(ann, "cy", longest).status() == 429
    expect cy.get("/conversations/ann/messages").status() == 404

    wait(1h)
    expect write_to(ann, "cy", longest).status() == 201 and folder(cy, "inbox") == ["ann"]
    expect gets_through(ann, di) and gets_through(ann, ed)
  })
}

test "an answer that doesn't fit frees nothing, and other requests need no allowance"
    with scenarios {
  with_server(() => {
    town = used_up_town()
    ann = town.neighbors[0]
    use_up_allowance(ann, "hub")
    expect write_to(ann, "mal", longest).status() == 429
    expect not gets_through(town.mal, town.neighbors[3])

    for size in [4_000, 100, 1] {
      while write_to(ann, "hub", "x".repeat(size)).status() == 201 {}
    }

    expect ann.get("/conversations/mal/messages").int_at("messages.size") == 1
    expect scenes.report(ann, "mal").status() == 204
    expect ann.delete("/conversations/mal/report").status() == 204
    expect accept_from(ann, "mal").status() == 204
    expect gets_through(town.mal, town.neighbors[4])
  })
}

test "a message costs the same whichever folder it lands in" with scenarios {
  name = each("inbox", "requests", "spam")
  with_server(() => {
    (hub, ann) = (sign_up("hub"), sign_up("ann"))
    mal = friends_of(hub, ["mal"])[0]
    if name == "inbox" { befriend(hub, ann) }
    if name == "spam" {
      _ = write_to(ann, "mal")
      _ = accept_from(mal, "ann")
      _ = scenes.report(ann, "mal")
    }

    expect write_to(mal, "ann", longest).status() == 201 and folder(ann, name) == ["mal"]
    for _ in 0..61 { expect write_to(mal, "hub", longest).status() == 201 }
    expect write_to(mal, "hub", "😀".repeat(2_025)).status() == 429
    expect write_to(mal, "hub", "😀".repeat(2_000)).status() == 201
  })
}

test "messages that are sent at once can't overdraw the allowance" with scenarios {
  with_server(() => {
    (ann, bo) = (sign_up("ann"), sign_up("bo"))
    befriend(ann, bo)
    strangers = friends_of(bo, ["a", "b", "c", "d", "e", "f"])
    for _ in 0..58 { _ = write_to(ann, "bo", longest) }

    // Four fit. One of those loses its path to the others, and isn't charged for its new plan.
    statuses = tasks.map_index(6, at => write_to(ann, strangers[at].name, longest).status())
    expect statuses.sorted() == [201, 201, 201, 201, 429, 429]
  })
}

test "a retry of a saved message gets its first reply, and needs no allowance" with scenarios {
  with_server(() => {
    (ann, bo) = (sign_up("ann"), sign_up("bo"))
    befriend(ann, bo)
    for number in 1..=62 {
      client = ann.with_header("idempotency-key", "key-{number}")
      for _ in 0..2 {
        expect write_to(client, "bo", longest).int_at("number") == number
      }
    }

    // A used key lets no other message through, and a refused message's key can be used later.
    reused = write_to(ann.with_header("idempotency-key", "key-1"), "bo", "🙂".repeat(4_000))
    expect reused.text_at("error") == "key_reused"
    late = ann.with_header("idempotency-key", "key-63")
    expect write_to(late, "bo", longest).status() == 429
    wait(1h)
    expect write_to(late, "bo", longest).int_at("number") == 63
  })
}

test "the allowance comes back evenly in 24 hours, and no further" {
  (waited, bytes) = each((0h, 0), (6h, 250_000), (18h, 750_000), (24h, 1_000_000), (99h, 1_000_000))
  expect rate.spend(allowance, "ann", 1_000_000)
  _ = tasks.sleep(waited)
  expect not rate.spend(allowance, "ann", bytes + 1) and rate.spend(allowance, "ann", bytes)
}

test "however large a crowd is, it can't use up another member's allowance" {
  set_time_limit(120s)
  for member in 0..110_000 { expect rate.spend(allowance, "{member}", 1_000_000) }
}

test "however large a crowd is, it can't use up another member's 600 messages" {
  set_time_limit(120s)
  for fake in 0..104_000 { _ = rate.spend(hourly_limit, "fake{fake}", 600) }
  expect every member in 0..300 { rate.spend(hourly_limit, "member{member}", 3) }
}
