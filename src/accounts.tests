import json
import tasks
import server/scenarios {
  Reply, TestClient, anonymous, as_user, day, move_clock, power_loss, run_command, send_sigterm,
  start, wait,
}
import ./scenes {
  change_password, folder, friends_of, gets_through, sign_up, with_server, write_to,
}

test "a member can log out and in again" with scenarios {
  with_server(() => {
    ann = sign_up("ann")
    expect ann.post("/logout", "").status() == 204
    expect ann.put("/friends/bo", "").status() == 401
    expect scenes.log_in("ann").put("/friends/bo", "").status() == 404
  })
}

test "a token ends 30 days after its login, even if it's used every day" with scenarios {
  with_server(() => {
    ann = sign_up("ann")
    for _ in 0..29 {
      move_clock(day)
      expect ann.get("/friends").status() == 200
    }

    move_clock(day - 1m)
    expect ann.get("/friends").status() == 200
    move_clock(2m)
    expect ann.get("/friends").status() == 401
    expect scenes.log_in("ann").get("/friends").status() == 200
  })
}

test "a name that nobody could write to is refused" with scenarios {
  with_server(() => {
    expect anonymous().post("/join", `{"name":"a@b.org","password":"a long one"}`).status() == 400
  })
}

fn post_login(path: Str, name: Str, password: Str, client: TestClient = anonymous()) -> Reply {
  client.post(path, json.object().put("name", name).put("password", password).finish())
}

fn inbox_status(client: TestClient) -> Int { client.get("/conversations").status() }

test "a new password ends the old one and every earlier token, for good" with scenarios {
  (name, is_form) = (each("ann", "moderator"), each(true, false))
  with_server(() => {
    (_, bo) = (sign_up("ann"), sign_up("bo"))
    (first, second) = (scenes.log_in(name), scenes.log_in(name))
    reply = if is_form {
      first.post("/password", "old_password={name}+password&new_password=a+new+secret", :form)
    } else {
      change_password(first, "{name} password", "a new secret")
    }

    expect reply.status() == 200
    for is_restarted in [false, true] {
      if is_restarted {
        power_loss()
        start([])  // MODERATOR_PASSWORD still has the moderator's old password.
      }

      expect inbox_status(first) == 401 and inbox_status(second) == 401
      expect inbox_status(as_user(name).with_login(reply)) == 200 and inbox_status(bo) == 200
      expect post_login("/login", name, "{name} password").status() == 401
      expect post_login("/login", name, "a new secret").status() == 200
    }
  })
}

test "a retry of a saved change of password gets 401, and the new password logs in" with scenarios {
  with_server(() => {
    retrying = sign_up("ann").with_header("idempotency-key", "once")
    expect change_password(retrying, "ann password", "a new secret").status() == 200
    expect change_password(retrying, "ann password", "a new secret").status() == 401
    expect post_login("/login", "ann", "ann password").status() == 401
    expect post_login("/login", "ann", "a new secret").status() == 200
  })
}

test "a refused change of password changes nothing" with scenarios {
  with_server(() => {
    bo = sign_up("bo")
    expect change_password(anonymous(), "bo password", "a new secret").status() == 401
    expect change_password(bo, "a wrong guess", "a new secret").status() == 403
    expect change_password(bo, "bo password", "short").status() == 400
    expect bo.post("/password", `{"new_password":"a new secret"}`).status() == 400
    expect inbox_status(bo) == 200
    expect post_login("/login", "bo", "bo password").status() == 200
  })
}

test "a new password is refused if joining would refuse it" with scenarios {
  name = "Bartholomew Émile"
  password =
    each<Text>("", "seven 7", "iloveyou", "x".repeat(4_097), name, " bARTHOLOMEW e\u{301}mile")
  with_server(() => {
    expect post_login("/join", name, password).status() == 400
    member = as_user(name).with_login(post_login("/join", name, "an old secret"))
    expect change_password(member, "an old secret", password).status() == 400
    expect inbox_status(member) == 200
    expect post_login("/login", name, "an old secret").status() == 200
  })
}

test "a new password is accepted if joining would accept it" with scenarios {
  password = each<Text>("eight 88", "x".repeat(4_096), "with a \u{0} in it", "bartholomew!")
  with_server(() => {
    expect post_login("/join", "ann", password).status() == 201
    expect change_password(sign_up("bartholomew"), "bartholomew password", password).status() == 200
    expect post_login("/login", "bartholomew", password).status() == 200
  })
}

fn time_guesses(count: Int, status: Int, guess: fn() -> Reply) -> Duration {
  began = Clock.monotonic()
  for _ in 0..count { expect guess().status() == status }
  Clock.monotonic() - began
}

test "after five wrong guesses, an old password can be tried no faster than a login"
    with scenarios {
  is_login = each(true, false)
  with_server(() => {
    bo = sign_up("bo")
    times = [5, 4].map(count => {
      if is_login {
        return time_guesses(count, 401, () => post_login("/login", "bo", "a guess"))
      }

      time_guesses(count, 403, () => change_password(bo, "a guess", "a new secret"))
    })

    expect times[0] < 1s and times[1] > 5s
  })
}

test "repeating an earlier sign-up or login gives no way back in" with scenarios {
  path = each("/join", "/login")
  with_server(() => {
    if path == "/login" { _ = sign_up("ann") }
    thief = anonymous().with_header("idempotency-key", "once")
    ann = as_user("ann").with_login(post_login(path, "ann", "ann password", thief))
    expect change_password(ann, "ann password", "a new secret").status() == 200
    repeat = post_login(path, "ann", "ann password", thief)
    expect repeat.status() == if path == "/join" { 409 } else { 401 }
  })
}

test "whatever fails, a token from a login that races with a new password ends with the old one"
    with scenarios {
  set_time_limit(5m)
  with_server(() => {
    ann = sign_up("ann")
    (changed, stolen) = simulate(
      () => tasks.all(
        () => change_password(ann, "ann password", "a new secret"),
        () => post_login("/login", "ann", "ann password"),
      )
    )

    power_loss()
    start([])
    is_changed = post_login("/login", "ann", "a new secret").status() == 200
    if changed.end is :status(200) { expect is_changed }

    earlier = if is_changed { 401 } else { 200 }
    expect inbox_status(ann) == earlier
    expect post_login("/login", "ann", "ann password").status() == earlier
    if stolen.end is :status(200) {
      expect inbox_status(as_user("thief").with_login(stolen)) == earlier
    }
  })
}

test "of two changes of password at once, just one is made" with scenarios {
  with_server(() => {
    clients = [sign_up("ann"), scenes.log_in("ann")]
    replies = simulate(only: [], () => {
      tasks.map_index(2, at => change_password(clients[at], "ann password", "new secret {at}"))
    })

    expect replies.count(reply => reply.status() == 200) == 1
    for at, reply in replies {
      is_password = post_login("/login", "ann", "new secret {at}").status() == 200
      expect is_password == (reply.status() == 200)
    }
  })
}

fn log_out_all(client: TestClient) -> Reply { client.post("/logout-all", "") }

test "logging out everywhere shuts out a thief who's guessing at the password" with scenarios {
  with_server(() => {
    (thief, bo) = (sign_up("ann"), sign_up("bo"))
    expect any _ in 0..20 {
      change_password(thief, "a guess", "a new secret").status() == 429
    }

    ann = scenes.log_in("ann")
    began = Clock.monotonic()
    expect log_out_all(ann).status() == 204 and Clock.monotonic() - began < 100ms
    expect inbox_status(thief) == 401 and inbox_status(ann) == 401 and inbox_status(bo) == 200
    expect change_password(thief, "a guess", "a new secret").status() == 401
    expect log_out_all(ann).status() == 401 and log_out_all(anonymous()).status() == 401

    again = scenes.log_in("ann")
    wait(1m)
    expect change_password(again, "ann password", "a new secret").status() == 200
  })
}

test "guesses that are still waiting don't hold up logging out everywhere" with scenarios {
  with_server(() => {
    (thief, ann) = (sign_up("ann"), scenes.log_in("ann"))
    _ = tasks.all(
      () => tasks.map_index(30, max_tasks: 30, _ => change_password(thief, "a guess", "a secret")),
      () => {
        _ = tasks.sleep(500ms)
        began = Clock.monotonic()
        expect log_out_all(ann).status() == 204 and Clock.monotonic() - began < 100ms
      },
    )

    expect inbox_status(thief) == 401
  })
}

test "a used idempotency key doesn't skip logging out everywhere" with scenarios {
  name = each("ann", "moderator")
  with_server(() => {
    _ = sign_up("ann")
    for _ in 0..2 {
      (first, second) = (scenes.log_in(name), scenes.log_in(name))
      expect log_out_all(first.with_header("idempotency-key", "once")).status() == 204
      expect inbox_status(first) == 401 and inbox_status(second) == 401
    }
  })
}

test "whatever fails, logging out everywhere ends every session or none" with scenarios {
  set_time_limit(5m)
  with_server(() => {
    (ann, thief) = (sign_up("ann"), scenes.log_in("ann"))
    reply = simulate(() => log_out_all(ann))
    power_loss()
    start([])
    expect inbox_status(thief) == inbox_status(ann)
    if reply.end is :status(204) { expect inbox_status(thief) == 401 }
    expect inbox_status(scenes.log_in("ann")) == 200
  })
}

fn list_status(client: TestClient) -> Int { client.get("/moderation/shortages").status() }

fn expect_shut_out(moderator: TestClient) {
  expect list_status(moderator) == 401 and inbox_status(moderator) == 401
  expect post_login("/login", moderator.name, "{moderator.name} password").status() == 403
  expect post_login("/join", moderator.name, "a new secret").status() == 409
}

test "a moderator who's been replaced is shut out for good" with scenarios {
  with_server(() => {
    moderator = scenes.log_in("moderator")
    start(["MODERATOR_NAME=mod2", "MODERATOR_PASSWORD=mod2 password", "REMOVE_MODERATOR=moderator"])
    expect_shut_out(moderator)
    expect list_status(scenes.log_in("mod2")) == 200

    power_loss()
    start(["MODERATOR_NAME=moderator", "REMOVE_MODERATOR="])
    expect_shut_out(moderator)
    expect post_login("/login", "moderator", "mod2 password").status() == 401
    expect list_status(scenes.log_in("mod2")) == 200
  })
}

test "a removal wins over MODERATOR_NAME, and is harmless to repeat" with scenarios {
  (name, removed) = each(("mod", "mod"), ("mod", "MOD"), ("mod@example.com", "mod@example.com"))
  with_server(() => {
    start(["MODERATOR_NAME={name}", "MODERATOR_PASSWORD={name} password"])
    moderator = scenes.log_in(name)
    for _ in 0..2 {
      start(["REMOVE_MODERATOR={removed}"])
      expect_shut_out(moderator)
    }
  })
}

test "the server doesn't start if it's told to remove someone who isn't a moderator"
    with scenarios {
  (name, reason) =
    each(("ann", "an ordinary member"), ("nobody", "nobody has"), ("mod2", "nobody has"))
  with_server(() => {
    ann = sign_up("ann")
    send_sigterm()
    refused = run_command("MODERATOR_NAME=mod2 REMOVE_MODERATOR={name}")
    expect refused.exit_code == 2
    expect refused.stderr.contains("REMOVE_MODERATOR") and refused.stderr.contains(reason)

    start([])
    expect inbox_status(ann) == 200
    expect post_login("/login", "mod2", "moderator password").status() == 401
  })
}

test "a removed moderator's friendships, conversations and units stay as they are" with scenarios {
  with_server(() => {
    [ann, bo, cy, di, ed] = friends_of(scenes.log_in("moderator"), ["ann", "bo", "cy", "di", "ed"])
      else panic("there are five")
    expect write_to(ann, "moderator", "a complaint").status() == 201
    expect gets_through(ann, bo) and gets_through(ann, cy)

    start(["MODERATOR_NAME=mod2", "MODERATOR_PASSWORD=mod2 password", "REMOVE_MODERATOR=moderator"])
    expect ann.get("/friends").json_at("names") == `["moderator"]`
    expect ann.get("/conversations/moderator/messages").text_at("messages.0.text") == "a complaint"
    expect folder(bo, "inbox") == ["ann"]
    expect gets_through(ann, di) and not gets_through(ann, ed)
    expect scenes.log_in("mod2").get("/moderation/shortages").json_at("shortages.0.between")
      == `["ann","moderator"]`
  })
}

test "whatever fails, a removal has been saved by the time that the server is up" with scenarios {
  set_time_limit(5m)
  with_server(() => {
    moderator = scenes.log_in("moderator")
    simulate(() => start(["REMOVE_MODERATOR=moderator"]))
    power_loss()
    start(["REMOVE_MODERATOR="])
    expect_shut_out(moderator)
  })
}
