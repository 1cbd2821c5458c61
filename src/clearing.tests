// Clearing requests, on the whole server. privacy.tests checks that senders can't tell.
import server/scenarios { TestClient, anonymous, day, kill, move_clock, start, wait }
import ./scenes {
  Circle, accept_from, block, clear, decline, field_in, folder, folders_with, friends_of,
  is_conflict, log_in, report, sign_up, unblock, with_server, write_to,
}

data Neighborhood {
  ann: TestClient,
  bo: TestClient,
  cy: TestClient,
  di: TestClient,
  ed: TestClient,
  flo: TestClient,
  gus: TestClient,
}

// Bo is friends with Ann and Cy, and the others have no friends.
fn neighborhood() -> Neighborhood {
  bo = sign_up("bo")
  [ann, cy] = friends_of(bo, ["ann", "cy"]) else panic("there are two")
  [di, ed, flo, gus] = ["di", "ed", "flo", "gus"].map(name => sign_up(name)) else panic("four")
  Neighborhood { ann, bo, cy, di, ed, flo, gus }
}

fn count_cleared(member: TestClient) -> Int {
  reply = clear(member)
  expect reply.status() == 200
  reply.int_at("cleared")
}

test "clearing moves each request to `declined`, with its count and time" with scenarios {
  with_server(() => {
    Neighborhood { cy, di, ed, flo, .. } = neighborhood()
    for sender in [di, ed, flo] {
      _ = write_to(sender, "cy", "from {sender.name}")
      wait(1s)
    }

    before = cy.get("/conversations?folder=requests").body
    expect count_cleared(cy) == 3
    expect folder(cy, "requests").is_empty() and folder(cy, "declined") == ["flo", "ed", "di"]
    expect cy.get("/conversations?folder=declined").body == before
    expect cy.get("/conversations/di/messages").text_at("messages.0.text") == "from di"
    expect count_cleared(cy) == 0
  })
}

test "clearing leaves other folders, other members and friend requests alone" with scenarios {
  with_server(() => {
    Neighborhood { bo, cy, di, ed, flo, gus, .. } = neighborhood()
    for (sender, name) in [(bo, "cy"), (di, "cy"), (cy, "gus"), (ed, "bo")] {
      _ = write_to(sender, name)
    }

    _ = flo.put("/friends/cy", "")
    expect count_cleared(cy) == 1
    expect folder(cy, "inbox") == ["bo"] and folder(cy, "sent") == ["gus"]
    expect cy.get("/friends?relation=incoming").json_at("names") == `["flo"]`
    expect folder(bo, "requests") == ["ed"] and folder(gus, "requests") == ["cy"]
  })
}

test "clearing frees no units, and leaves the moderators' counts alone" with scenarios {
  with_server(() => {
    Circle { ann, cy, di, ed, flo, gus, .. } = scenes.circle()
    for recipient in [cy, di, ed, flo] { _ = write_to(ann, recipient.name) }
    moderator = log_in("moderator")
    before = moderator.get("/moderation/shortages").body
    expect count_cleared(cy) == 0 and count_cleared(flo) == 1
    expect moderator.get("/moderation/shortages").body == before
    expect folders_with(cy, "ann") == ["inbox"] and not scenes.gets_through(ann, gus)
  })
}

test "a later request stays, even after a restart or a retry of the clear" with scenarios {
  with_server(() => {
    Neighborhood { cy, di, ed, .. } = neighborhood()
    retrying = cy.with_header("idempotency-key", "sweep")
    _ = write_to(di, "cy")
    expect count_cleared(retrying) == 1
    _ = write_to(ed, "cy")

    kill()
    start([])
    expect folders_with(cy, "ed") == ["requests"] and folders_with(cy, "di") == ["declined"]
    expect count_cleared(retrying) == 1 and folders_with(cy, "ed") == ["requests"]
  })
}

test "two members can clear under the same idempotency key" with scenarios {
  with_server(() => {
    (ann, bo, cy, di) = (sign_up("ann"), sign_up("bo"), sign_up("cy"), sign_up("di"))
    for (sender, name) in [(cy, "ann"), (di, "ann"), (cy, "bo")] {
      expect write_to(sender, name).status() == 201
    }

    expect count_cleared(ann.with_header("idempotency-key", "sweep")) == 2
    expect count_cleared(bo.with_header("idempotency-key", "sweep")) == 1
    expect folder(bo, "declined") == ["cy"]
  })
}

test "a cleared message can still be accepted, answered, reported, blocked or declined"
    with scenarios {
  with_server(() => {
    Neighborhood { cy, di, ed, flo, .. } = neighborhood()
    for sender in [di, ed, flo] { _ = write_to(sender, "cy") }
    expect count_cleared(cy) == 3

    expect accept_from(cy, "di").status() == 204
    answer = write_to(cy, "ed")
    expect answer.status() == 201 and answer.int_at("number") == 2
    for name in ["di", "ed"] {
      expect folders_with(cy, name) == ["inbox"]
      expect field_in(cy, "inbox", name, "is_open") == "true"
    }

    expect report(cy, "flo").status() == 204 and folders_with(cy, "flo") == ["spam"]
    expect cy.delete("/conversations/flo/report").status() == 204
    expect folders_with(cy, "flo") == ["declined"]
    expect block(cy, "flo").status() == 204 and folders_with(cy, "flo") == ["blocked"]
    expect unblock(cy, "flo").status() == 204 and folders_with(cy, "flo") == ["declined"]

    // Flo is only told once it's really declined.
    expect is_conflict(write_to(flo, "cy"), "not_accepted")
    expect decline(cy, "flo").status() == 204 and folders_with(cy, "flo") == ["declined"]
    expect is_conflict(write_to(flo, "cy"), "declined")
  })
}

test "clearing passes over a request that's reported or blocked" with scenarios {
  with_server(() => {
    Neighborhood { cy, di, ed, .. } = neighborhood()
    for sender in [di, ed] { _ = write_to(sender, "cy") }
    _ = report(cy, "di")
    _ = block(cy, "ed")
    expect count_cleared(cy) == 0

    _ = cy.delete("/conversations/di/report")
    _ = unblock(cy, "ed")
    expect folder(cy, "requests") == ["ed", "di"]
  })
}

test "a message whose 90 days have ended is cleared too, and time never brings it back"
    with scenarios {
  with_server(() => {
    Neighborhood { ann, cy, .. } = neighborhood()
    expect scenes.gets_through(ann, cy)
    move_clock(day * 91)
    wait(5s)
    later = log_in("cy")
    expect folders_with(later, "ann") == ["requests"] and count_cleared(later) == 1

    move_clock(day * 91)
    wait(5s)
    expect folders_with(log_in("cy"), "ann") == ["declined"]
  })
}

test "one call clears a crowd of 500, and needs a token" with scenarios {
  set_time_limit(5m)
  with_server(() => {
    cy = neighborhood().cy
    names = List.filled_by(500, at => "fake{at}")
    for name in names { _ = write_to(sign_up(name), "cy") }
    expect clear(anonymous()).status() == 401
    expect count_cleared(cy) == 500 and folder(cy, "requests").is_empty()
    expect folder(cy, "declined").sorted() == names.sorted()
  })
}
