// Tests of the whole server. The last two find each route by themselves, including new ones.
import tasks
import server/access_test { Customer }
import server/request_search
import server/scenarios { Reply, TestClient, power_loss, start }
import ./scenes {
  accept_from, befriend, block, change_password, clear, decline, folder, friends_of, gets_through,
  log_in, report, sign_up, used_up_town, with_server, write_to,
}

test "reservations, reports and shortages outlast a power failure" with scenarios {
  with_server(() => {
    town = used_up_town()
    _ = report(town.neighbors[0], "mal")
    expect not gets_through(town.mal, town.neighbors[3])
    power_loss()
    start([])
    expect not gets_through(town.mal, town.neighbors[4])
    expect folder(town.neighbors[0], "spam") == ["mal"]
    expect log_in("moderator").get("/moderation/shortages").int_at("shortages.0.held_back") == 2
  })
}

fn write_once(sender: TestClient) -> Reply {
  write_to(sender.with_header("idempotency-key", "first"), "ann")
}

test "whatever fails, an acknowledged message is kept, and a retry takes no more units"
    with scenarios {
  set_time_limit(5m)
  with_server(() => {
    ann = sign_up("ann")
    senders = friends_of(friends_of(ann, ["hub"])[0], ["a", "b", "c", "d"])
    replies = simulate(() => tasks.map_index(4, at => write_once(senders[at])))

    saved = folder(ann, "inbox") + folder(ann, "requests")
    for at, reply in replies {
      if reply.end is :status(201) { expect saved.has(senders[at].name) }
    }

    for sender in senders { expect write_once(sender).int_at("number") == 1 }
    expect folder(ann, "inbox").size == 3 and folder(ann, "requests").size == 1
  })
}

test "when a report races with an acceptance or a decline, the unit is freed only if it loses"
    with scenarios {
  is_decline = each(false, true)
  with_server(() => {
    town = used_up_town()
    ann = town.neighbors[0]
    (answered, _) = simulate(only: [], () => {
      tasks.all(
        () => if is_decline { decline(ann, "mal") } else { accept_from(ann, "mal") },
        () => report(ann, "mal"),
      )
    })

    expect gets_through(town.mal, town.neighbors[3]) == (answered.status() == 204)
    expect folder(ann, "spam") == ["mal"]
  })
}

// A customer is a member whose own friends and conversations are in every state.
fn set_up_customer(name: Str) -> Customer {
  _ = change_password(sign_up(name), "{name} password", "{name} password")
  (owner, spare) = (log_in(name), log_in(name))
  hub = friends_of(owner, ["{name}hub"])[0]
  strangers = friends_of(hub, ["{name}0", "{name}1", "{name}2", "{name}3"])
  for stranger in strangers { _ = write_to(stranger, name, "{name} secret") }
  _ = accept_from(owner, "{name}0")
  _ = write_to(owner, "{name}0", "{name} answer")
  _ = report(owner, "{name}1")
  _ = report(owner, "{name}2")
  _ = owner.delete("/conversations/{name}2/report")
  _ = decline(owner, "{name}2")
  _ = write_to(sign_up("{name}4"), name, "{name} secret")
  _ = clear(owner)
  _ = write_to(sign_up("{name}5"), name, "{name} secret")
  _ = strangers[3].put("/friends/{name}", "")
  _ = sign_up("{name}pest").post("/logout-all", "")
  _ = block(owner, "{name}pest")
  Customer {
    people: [owner],
    staff: [log_in("moderator")],
    staff_only: ["/moderation/*"],
    leavers: [(spare, spare.new_request("POST", "/logout", ""))],
  }
}

test "each route keeps members apart" with scenarios {
  set_time_limit(5m)
  access_test.run(with_server, set_up_customer, [
    // Anyone may ask for anyone's friendship, send them a first message, or block or unblock them.
    :shared_input("PUT /friends/:name", "name"),
    :shared_input("POST /conversations/:name/messages", "name"),
    :shared_input("PUT /blocks/:name", "name"),
    :shared_input("DELETE /blocks/:name", "name"),
  ])
}

test "no sequence of requests breaks a rule" (seed: request_search.Seed) with scenarios {
  request_search.run(with_server, seed, set_up_customer)
}
