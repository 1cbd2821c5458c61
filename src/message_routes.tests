import server/scenarios
import ./scenes { accept_from, befriend, sign_up, with_server, write_to }

test "friends write freely, and read their messages newest first" with scenarios {
  with_server(() => {
    (ann, bo) = (sign_up("ann"), sign_up("bo"))
    befriend(ann, bo)
    for text in ["one", "two"] { expect write_to(ann, "bo", text).status() == 201 }
    expect write_to(bo, "ann", "three").int_at("number") == 3

    first = bo.get("/conversations/ann/messages?limit=2")
    expect first.text_at("messages.0.text") == "three" and first.text_at("messages.1.text") == "two"
    expect first.json_at("messages.0.is_mine") == "true"
    expect first.json_at("messages.1.is_mine") == "false"
    rest = bo.get("/conversations/ann/messages?from={first.text_at("next")}")
    expect rest.int_at("messages.size") == 1 and rest.text_at("messages.0.text") == "one"
  })
}

test "a stranger gets one message until it's accepted or answered, or they become friends"
    with scenarios {
  with_server(() => {
    (ann, bo) = (sign_up("ann"), sign_up("bo"))
    expect write_to(ann, "bo").status() == 201
    expect accept_from(ann, "bo").status() == 409
    expect write_to(ann, "bo").status() == 409

    match each("accept", "answer", "befriend") {
      "accept" => expect accept_from(bo, "ann").status() == 204
      "answer" => expect write_to(bo, "ann").status() == 201
      else => befriend(ann, bo)
    }

    expect write_to(ann, "bo").status() == 201
  })
}

test "nobody else can read or accept a conversation" with scenarios {
  with_server(() => {
    (ann, _, cy) = (sign_up("ann"), sign_up("bo"), sign_up("cy"))
    _ = write_to(ann, "bo")
    for name in ["ann", "bo", "cy"] {
      expect cy.get("/conversations/{name}/messages").status() == 404
      expect accept_from(cy, name).status() == 404
    }
  })
}

test "a message needs another member, and 1 to 4,000 characters" with scenarios {
  with_server(() => {
    (ann, _) = (sign_up("ann"), sign_up("bo"))
    expect write_to(ann, "ann").status() == 400
    expect write_to(ann, "nobody").status() == 404
    for text in ["", " \n", "é".repeat(4_001)] { expect write_to(ann, "bo", text).status() == 400 }
    expect write_to(ann, "bo", "é".repeat(4_000)).status() == 201
  })
}

test "one account can send 600 messages at once" with scenarios {
  with_server(() => {
    (ann, bo) = (sign_up("ann"), sign_up("bo"))
    befriend(ann, bo)
    for _ in 0..600 { expect write_to(ann, "bo").status() == 201 }

    // A few more have been earned while those were sent.
    expect any _ in 0..10 { write_to(ann, "bo").status() == 429 }
    expect write_to(bo, "ann").status() == 201
  })
}
