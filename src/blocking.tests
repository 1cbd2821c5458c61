import tasks
import server/scenarios { TestClient, day, kill, move_clock, start, wait }
import ./scenes {
  Circle, accept_from, block, circle, counts_for_ann_and_bo, decline, field_in, folders_with,
  friend_list, gets_through, is_conflict, log_in, report, sign_up, unblock, with_server, write_to,
}

fn blocked_by(client: TestClient) -> Text { client.get("/blocks").json_at("names") }

test "a block ends a friendship for good, and hides what they send until it's lifted"
    with scenarios {
  with_server(() => {
    Circle { ann, bo, .. } = circle()
    expect write_to(bo, "ann").status() == 201
    for _ in 0..2 { expect block(ann, "bo").status() == 204 }
    expect friend_list(ann, "friend") == "[]" and not friend_list(bo, "friend").contains("ann")

    sent = write_to(bo, "ann")
    expect sent.status() == 201 and sent.int_at("number") == 2
    expect folders_with(ann, "bo") == ["blocked"] and folders_with(bo, "ann") == ["inbox"]
    expect is_conflict(write_to(ann, "bo"), "blocked_by_you")

    asked = bo.put("/friends/ann", "")
    expect asked.status() == 200 and asked.text_at("relation") == "outgoing"
    expect friend_list(ann, "incoming") == "[]"
    expect is_conflict(ann.put("/friends/bo", ""), "blocked_by_you")
    expect blocked_by(ann) == `["bo"]` and blocked_by(bo) == "[]"

    kill()
    start([])
    expect blocked_by(ann) == `["bo"]` and folders_with(ann, "bo") == ["blocked"]
    for _ in 0..2 { expect unblock(ann, "bo").status() == 204 }
    expect blocked_by(ann) == "[]" and folders_with(ann, "bo") == ["inbox"]
    expect friend_list(ann, "incoming") == `["bo"]` and friend_list(ann, "friend") == "[]"
    expect ann.put("/friends/bo", "").text_at("relation") == "friend"
  })
}

test "a block withdraws my request, and leaves theirs looking the same to them" with scenarios {
  with_server(() => {
    Circle { ann, cy, di, .. } = circle()
    _ = ann.put("/friends/cy", "")
    _ = di.put("/friends/ann", "")
    for name in ["cy", "di"] { expect block(ann, name).status() == 204 }
    expect friend_list(cy, "incoming") == "[]" and friend_list(ann, "outgoing") == "[]"
    expect cy.put("/friends/ann", "").text_at("relation") == "outgoing"
    expect friend_list(di, "outgoing") == `["ann"]` and friend_list(ann, "incoming") == "[]"

    expect block(ann, "ann").status() == 400 and unblock(ann, "ann").status() == 400
    expect block(ann, "nobody").status() == 404 and unblock(ann, "nobody").status() == 404
    for name in ["ed", "bo"] { expect unblock(ann, name).status() == 204 }
    expect friend_list(ann, "friend") == `["bo"]`

    // A hidden request can still be withdrawn or turned down.
    expect cy.delete("/friends/ann").status() == 204 and ann.delete("/friends/di").status() == 204
    for name in ["cy", "di"] { _ = unblock(ann, name) }
    expect friend_list(ann, "incoming") == "[]" and friend_list(di, "outgoing") == "[]"
  })
}

test "if two members block each other, each block stands alone" with scenarios {
  with_server(() => {
    (ann, bo) = (sign_up("ann"), sign_up("bo"))
    _ = write_to(ann, "bo")
    expect block(ann, "bo").status() == 204 and block(bo, "ann").status() == 204
    expect folders_with(ann, "bo") == ["blocked"] and folders_with(bo, "ann") == ["blocked"]
    expect is_conflict(write_to(ann, "bo"), "blocked_by_you")

    expect unblock(ann, "bo").status() == 204
    expect folders_with(ann, "bo") == ["sent"] and folders_with(bo, "ann") == ["blocked"]
    expect blocked_by(ann) == "[]" and blocked_by(bo) == `["ann"]`
    expect ann.put("/friends/bo", "").text_at("relation") == "outgoing"
    expect friend_list(bo, "incoming") == "[]"
    expect is_conflict(bo.put("/friends/ann", ""), "blocked_by_you")
  })
}

test "blocks come a page at a time, and hidden requests take no room on a page" with scenarios {
  with_server(() => {
    Circle { ann, cy, di, ed, flo, gus, .. } = circle()
    for asker in [cy, di, ed, flo, gus] { _ = asker.put("/friends/ann", "") }
    for name in ["gus", "cy", "ed"] { _ = block(ann, name) }

    first = ann.get("/blocks?limit=2")
    expect first.json_at("names") == `["cy","ed"]`
    expect ann.get("/blocks?from={first.text_at("next")}").body == `{"names":["gus"],"next":null}`
    expect ann.get("/blocks?limit=201").status() == 400
    expect ann.get("/friends?relation=incoming&limit=2").body
      == `{"names":["di","flo"],"next":null}`
  })
}

test "a block leaves no friendship, even if a request is taken up at the same time" with scenarios {
  with_server(() => {
    (ann, bo) = (sign_up("ann"), sign_up("bo"))
    _ = ann.put("/friends/bo", "")
    (blocked, asked) =
      simulate(only: [], () => tasks.all(() => block(ann, "bo"), () => bo.put("/friends/ann", "")))
    expect blocked.status() == 204 and asked.status() == 200
    expect friend_list(ann, "friend") == "[]" and friend_list(bo, "friend") == "[]"
    expect friend_list(ann, "incoming") == "[]" and friend_list(bo, "incoming") == "[]"
  })
}

test "a blocked member's first message reserves its units as usual" with scenarios {
  (days, place) = each((0, "inbox"), (91, "requests"))
  with_server(() => {
    Circle { ann, cy, di, ed, flo, .. } = circle()
    expect block(cy, "ann").status() == 204
    expect write_to(ann, "cy").status() == 201
    expect field_in(ann, "sent", "cy", "is_declined") == "false"
    expect is_conflict(write_to(ann, "cy"), "not_accepted")

    expect folders_with(cy, "ann") == ["blocked"]
    expect cy.get("/conversations/ann/messages").text_at("messages.0.text") == "hello"
    for reply in [accept_from(cy, "ann"), decline(cy, "ann"), write_to(cy, "ann")] {
      expect is_conflict(reply, "blocked_by_you")
    }

    expect gets_through(ann, di) and gets_through(ann, ed) and not gets_through(ann, flo)
    expect counts_for_ann_and_bo() == (1, 3, 0)

    move_clock(day * days)
    wait(5s)
    again = log_in("cy")
    expect folders_with(again, "ann") == ["blocked"]
    expect unblock(again, "ann").status() == 204 and folders_with(again, "ann") == [place]
  })
}

test "a block comes before a report or a decline, and leaves them as they are" with scenarios {
  (is_declined, is_reported) = (each(false, true), each(false, true))
  with_server(() => {
    Circle { ann, cy, .. } = circle()
    _ = write_to(ann, "cy")
    if is_declined { _ = decline(cy, "ann") }
    _ = block(cy, "ann")
    expect report(cy, "ann").status() == 204
    if not is_reported {
      expect cy.delete("/conversations/ann/report").status() == 204
    }

    expect folders_with(cy, "ann") == ["blocked"]
    expect field_in(cy, "blocked", "ann", "is_declined") == "{is_declined}"
    expect is_conflict(write_to(ann, "cy"), if is_declined { "declined" } else { "not_accepted" })
    for reply in [accept_from(cy, "ann"), decline(cy, "ann"), write_to(cy, "ann")] {
      expect is_conflict(reply, "blocked_by_you")
    }

    _ = unblock(cy, "ann")
    place = if is_reported { "spam" } else if is_declined { "declined" } else { "inbox" }
    expect folders_with(cy, "ann") == [place]
  })
}

test "someone whom I block can still answer my first message, and I can't send one" with scenarios {
  with_server(() => {
    Circle { ann, cy, di, ed, flo, gus, .. } = circle()
    for recipient in [cy, di, ed] { expect gets_through(ann, recipient) }
    for name in ["cy", "gus"] { _ = block(ann, name) }
    expect folders_with(ann, "cy") == ["blocked"] and folders_with(cy, "ann") == ["inbox"]
    for reply in [accept_from(ann, "cy"), decline(ann, "cy"), write_to(ann, "gus")] {
      expect is_conflict(reply, "blocked_by_you")
    }

    expect accept_from(ann, "gus").status() == 404 and decline(ann, "gus").status() == 404
    expect folders_with(gus, "ann").is_empty()
    expect write_to(cy, "ann").status() == 201 and folders_with(ann, "cy") == ["blocked"]
    expect gets_through(ann, flo)
  })
}

test "a message that arrives just as its sender is blocked is only in `blocked`" with scenarios {
  name = each("bo", "cy")  // a friend, and a stranger whose search is under way
  with_server(() => {
    Circle { ann, .. } = circle()
    sender = log_in(name)
    (sent, blocked) =
      simulate(only: [], () => tasks.all(() => write_to(sender, "ann"), () => block(ann, name)))
    expect sent.status() == 201 and blocked.status() == 204
    expect folders_with(ann, name) == ["blocked"]
  })
}
