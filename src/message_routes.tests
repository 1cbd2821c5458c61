import server/scenarios { wait }
import ./scenes {
  accept_from, befriend, folder, friends_of, names_on, sign_up, with_server, write_to,
}

test "friends write freely, and read their messages newest first" with scenarios {
  with_server(() => {
    (ann, bo) = (sign_up("ann"), sign_up("bo"))
    befriend(ann, bo)
    for text in ["one", "two"] { expect write_to(ann, "bo", text).status() == 201 }
    expect write_to(bo, "ann", "three").int_at("number") == 3

    first = bo.get("/conversations/ann/messages?limit=2")
    expect first.text_at("messages.0.text") == "three" and first.text_at("messages.1.text") == "two"
    expect first.json_at("messages.0.is_mine") == "true"
    expect first.json_at("messages.1.is_mine") == "false"
    rest = bo.get("/conversations/ann/messages?from={first.text_at("next")}")
    expect rest.int_at("messages.size") == 1 and rest.text_at("messages.0.text") == "one"
  })
}

test "a stranger gets one message until it's accepted or answered, or they become friends"
    with scenarios {
  with_server(() => {
    (ann, bo) = (sign_up("ann"), sign_up("bo"))
    expect write_to(ann, "bo").status() == 201
    expect accept_from(ann, "bo").status() == 409
    expect write_to(ann, "bo").status() == 409

    match each("accept", "answer", "befriend") {
      "accept" => expect accept_from(bo, "ann").status() == 204
      "answer" => expect write_to(bo, "ann").status() == 201
      else => befriend(ann, bo)
    }

    expect write_to(ann, "bo").status() == 201
  })
}

test "nobody else can read or accept a conversation" with scenarios {
  with_server(() => {
    (ann, _, cy) = (sign_up("ann"), sign_up("bo"), sign_up("cy"))
    _ = write_to(ann, "bo")
    for name in ["ann", "bo", "cy"] {
      expect cy.get("/conversations/{name}/messages").status() == 404
      expect accept_from(cy, name).status() == 404
    }
  })
}

test "a message needs another member, and 1 to 4,000 characters" with scenarios {
  with_server(() => {
    (ann, _) = (sign_up("ann"), sign_up("bo"))
    expect write_to(ann, "ann").status() == 400
    expect write_to(ann, "nobody").status() == 404
    for text in ["", " \n", "é".repeat(4_001)] { expect write_to(ann, "bo", text).status() == 400 }
    expect write_to(ann, "bo", "é".repeat(4_000)).status() == 201
  })
}

test "a stranger's message is a request until it's accepted" with scenarios {
  with_server(() => {
    (ann, bo) = (sign_up("ann"), sign_up("bo"))
    _ = write_to(ann, "bo")
    expect folder(ann, "sent") == ["bo"]
      and folder(ann, "inbox") == []
      and folder(ann, "requests") == []
    expect folder(bo, "requests") == ["ann"]
      and folder(bo, "inbox") == []
      and folder(bo, "sent") == []
    expect ann.get("/conversations?folder=sent").json_at("conversations.0.is_open") == "false"

    _ = accept_from(bo, "ann")
    expect folder(ann, "inbox") == ["bo"] and folder(ann, "sent") == []
    expect folder(bo, "inbox") == ["ann"] and folder(bo, "requests") == []
    expect ann.get("/conversations").json_at("conversations.0.is_open") == "true"
  })
}

test "a folder has the latest message first, a page at a time" with scenarios {
  with_server(() => {
    ann = sign_up("ann")
    friends = ["bo", "cy", "di"].map(name => sign_up(name))
    for friend in friends { befriend(ann, friend) }
    for at in [0, 1, 2, 0] {
      wait(1s)
      _ = write_to(friends[at], "ann")
    }

    expect folder(ann, "inbox") == ["bo", "di", "cy"]
    first = ann.get("/conversations?limit=2")
    expect first.int_at("conversations.0.message_count") == 2
    rest = ann.get("/conversations?from={first.text_at("next")}")
    expect rest.int_at("conversations.size") == 1 and rest.text_at("conversations.0.name") == "cy"
  })
}

test "paging skips a conversation that gets a new message meanwhile" with scenarios {
  with_server(() => {
    ann = sign_up("ann")
    friends = friends_of(ann, ["bo", "cy", "di", "ed"])
    for friend in friends {
      expect write_to(friend, "ann").status() == 201
      wait(1s)
    }

    first = ann.get("/conversations?limit=2")
    expect names_on(first) == ["ed", "di"]
    expect write_to(friends[0], "ann").status() == 201
    second = ann.get("/conversations?limit=2&from={first.text_at("next")}")
    expect names_on(second) == ["cy"] and second.json_at("next") == "null"
    expect names_on(ann.get("/conversations?limit=2")) == ["bo", "ed"]
  })
}
