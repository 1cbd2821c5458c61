import tasks
import server/scenarios
import ./scenes { befriend, friend_list, sign_up, with_server }

test "a member can ask anyone else to be their friend" with scenarios {
  with_server(() => {
    (ann, _) = (sign_up("ann"), sign_up("bo"))
    expect ann.put("/friends/bo", "").text_at("relation") == "outgoing"
    expect ann.put("/friends/ann", "").status() == 400
    expect ann.put("/friends/nobody", "").status() == 404
  })
}

test "a friendship begins when both have asked, and either can end it" with scenarios {
  with_server(() => {
    (ann, bo) = (sign_up("ann"), sign_up("bo"))
    for _ in 0..2 {
      expect ann.put("/friends/bo", "").text_at("relation") == "outgoing"
    }

    expect friend_list(ann, "outgoing") == `["bo"]` and friend_list(bo, "incoming") == `["ann"]`
    expect friend_list(ann, "friend") == "[]"

    expect bo.put("/friends/Ann", "").text_at("relation") == "friend"
    expect friend_list(ann, "friend") == `["bo"]` and friend_list(bo, "friend") == `["ann"]`
    expect friend_list(ann, "outgoing") == "[]" and friend_list(bo, "incoming") == "[]"

    expect ann.delete("/friends/bo").status() == 204
    expect ann.delete("/friends/bo").status() == 404
    expect friend_list(ann, "friend") == "[]" and friend_list(bo, "friend") == "[]"
    expect bo.put("/friends/ann", "").text_at("relation") == "outgoing"
  })
}

test "a request that's withdrawn or declined can't be taken up" with scenarios {
  with_server(() => {
    (ann, bo) = (sign_up("ann"), sign_up("bo"))
    _ = ann.put("/friends/bo", "")
    _ = if each(true, false) { ann.delete("/friends/bo") } else { bo.delete("/friends/ann") }
    expect bo.put("/friends/ann", "").text_at("relation") == "outgoing"
  })
}

test "two who ask at the same time become friends" with scenarios {
  with_server(() => {
    (ann, bo) = (sign_up("ann"), sign_up("bo"))
    _ = simulate(
      only: [],
      () => tasks.all(() => ann.put("/friends/bo", ""), () => bo.put("/friends/ann", "")),
    )
    expect friend_list(ann, "friend") == `["bo"]` and friend_list(bo, "outgoing") == "[]"
  })
}

test "friends are listed a page at a time" with scenarios {
  with_server(() => {
    ann = sign_up("ann")
    for name in ["bo", "cy", "di"] { befriend(ann, sign_up(name)) }
    first = ann.get("/friends?limit=2")
    second = ann.get("/friends?limit=2&from={first.text_at("next")}")
    expect first.json_at("names") == `["bo","cy"]` and second.json_at("names") == `["di"]`
    expect second.json_at("next") == "null"
  })
}
