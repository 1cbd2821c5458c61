import tasks
import server/scenarios { TestClient, kill, start }
import ./scenes { Circle, block, circle, is_conflict, sign_up, unblock, with_server }

fn names(client: TestClient, relation: Str) -> Text {
  client.get("/friends?relation={relation}").json_at("names")
}

fn blocked_by(client: TestClient) -> Text { client.get("/blocks").json_at("names") }

test "a block ends a friendship for good, and hides a later request until it's lifted"
    with scenarios {
  with_server(() => {
    Circle { ann, bo, .. } = circle()
    for _ in 0..2 { expect block(ann, "bo").status() == 204 }
    expect names(ann, "friend") == "[]" and not names(bo, "friend").contains("ann")

    asked = bo.put("/friends/ann", "")
    expect asked.status() == 200 and asked.text_at("relation") == "outgoing"
    expect names(ann, "incoming") == "[]"
    expect is_conflict(ann.put("/friends/bo", ""), "blocked_by_you")
    expect blocked_by(ann) == `["bo"]` and blocked_by(bo) == "[]"

    kill()
    start([])
    expect blocked_by(ann) == `["bo"]`
    for _ in 0..2 { expect unblock(ann, "bo").status() == 204 }
    expect blocked_by(ann) == "[]"
    expect names(ann, "incoming") == `["bo"]` and names(ann, "friend") == "[]"
    expect ann.put("/friends/bo", "").text_at("relation") == "friend"
  })
}

test "a block withdraws my request, and leaves theirs looking the same to them" with scenarios {
  with_server(() => {
    Circle { ann, cy, di, .. } = circle()
    _ = ann.put("/friends/cy", "")
    _ = di.put("/friends/ann", "")
    for name in ["cy", "di"] { expect block(ann, name).status() == 204 }
    expect names(cy, "incoming") == "[]" and names(ann, "outgoing") == "[]"
    expect cy.put("/friends/ann", "").text_at("relation") == "outgoing"
    expect names(di, "outgoing") == `["ann"]` and names(ann, "incoming") == "[]"

    expect block(ann, "ann").status() == 400 and unblock(ann, "ann").status() == 400
    expect block(ann, "nobody").status() == 404 and unblock(ann, "nobody").status() == 404
    for name in ["ed", "bo"] { expect unblock(ann, name).status() == 204 }
    expect names(ann, "friend") == `["bo"]`

    // A hidden request can still be withdrawn or turned down.
    expect cy.delete("/friends/ann").status() == 204 and ann.delete("/friends/di").status() == 204
    for name in ["cy", "di"] { _ = unblock(ann, name) }
    expect names(ann, "incoming") == "[]" and names(di, "outgoing") == "[]"
  })
}

test "if two members block each other, each block stands alone" with scenarios {
  with_server(() => {
    (ann, bo) = (sign_up("ann"), sign_up("bo"))
    expect block(ann, "bo").status() == 204 and block(bo, "ann").status() == 204
    expect unblock(ann, "bo").status() == 204
    expect blocked_by(ann) == "[]" and blocked_by(bo) == `["ann"]`
    expect ann.put("/friends/bo", "").text_at("relation") == "outgoing"
    expect names(bo, "incoming") == "[]"
    expect is_conflict(bo.put("/friends/ann", ""), "blocked_by_you")
  })
}

test "blocks come a page at a time, and hidden requests take no room on a page" with scenarios {
  with_server(() => {
    Circle { ann, cy, di, ed, flo, gus, .. } = circle()
    for asker in [cy, di, ed, flo, gus] { _ = asker.put("/friends/ann", "") }
    for name in ["gus", "cy", "ed"] { _ = block(ann, name) }

    first = ann.get("/blocks?limit=2")
    expect first.json_at("names") == `["cy","ed"]`
    expect ann.get("/blocks?from={first.text_at("next")}").body == `{"names":["gus"],"next":null}`
    expect ann.get("/blocks?limit=201").status() == 400
    expect ann.get("/friends?relation=incoming&limit=2").body
      == `{"names":["di","flo"],"next":null}`
  })
}

test "a block leaves no friendship, even if a request is taken up at the same time" with scenarios {
  with_server(() => {
    (ann, bo) = (sign_up("ann"), sign_up("bo"))
    _ = ann.put("/friends/bo", "")
    (blocked, asked) =
      simulate(only: [], () => tasks.all(() => block(ann, "bo"), () => bo.put("/friends/ann", "")))
    expect blocked.status() == 204 and asked.status() == 200
    expect names(ann, "friend") == "[]" and names(bo, "friend") == "[]"
    expect names(ann, "incoming") == "[]" and names(bo, "incoming") == "[]"
  })
}
