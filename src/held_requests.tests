// Requests that a thief begins while a token works, and finishes once it has ended.
import tasks
import server/scenarios { TestClient, anonymous, fill_in_path, served_routes }
import ./scenes { befriend, change_password, log_in, sign_up, with_server, write_to }

type Ending = log_out | log_out_all | new_password

// Its owner ends the token half a second into the requests, whose bodies take two seconds to
// arrive.
fn hold_past<T: Owned>(
  name: Str,
  ending: Ending,
  requests: fn(TestClient) -> T,
  meanwhile: concurrent fn(),
) -> T {
  owner = log_in(name)
  (replies, _) = tasks.all(
    () => requests(owner.with_slow_body(2s)),
    () => {
      _ = tasks.sleep(500ms)
      match ending {
        :log_out => expect owner.post("/logout", "").status() == 204
        :log_out_all => expect owner.post("/logout-all", "").status() == 204
        :new_password =>
          expect change_password(owner, "{name} password", "{name} password").status() == 200
      }

      _ = tasks.sleep(1s)
      meanwhile()
    },
  )

  replies
}

test "a read that's held until its token has ended is refused" with scenarios {
  ending = each(Ending.all)
  path = each("/conversations/bo/messages", "/conversations", "/friends", "/blocks")
  with_server(() => {
    (ann, bo) = (sign_up("ann"), sign_up("bo"))
    befriend(ann, bo)
    held = hold_past(
      "ann",
      ending,
      thief => thief.call("GET", path, "\{\}"),
      () => { expect write_to(bo, "ann", "a secret").status() == 201 },
    )

    expect held.status() == 401 and not held.contains("a secret")
    again = log_in("ann")
    expect again.get(path).status() == 200
    expect again.with_header("content-length", "0").get(path).status() == 200
  })
}

fn body_for(path: Str) -> Text {
  if path.ends_with("/messages") { return `{"text":"hello"}` }
  if path == "/password" { `{"old_password":"a guess","new_password":"a secret"}` } else { `{}` }
}

// It finds the routes by itself, including new ones. Even a 404 would show that there's no such
// conversation yet.
test "every route that needs a token refuses one that ended while the request was held"
    with scenarios {
  (name, ending) = (each("ann", "moderator"), each(Ending.all))
  with_server(() => {
    (_, bo, _) = (sign_up("ann"), sign_up("bo"), sign_up("cy"))
    expect write_to(bo, name).status() == 201
    calls = served_routes()
      .flat_map(((method, route)) => fill_in_path(route, ["bo", "cy"]).map(path => (method, path)))
      .filter(((method, path)) => anonymous().call(method, path, "").status() == 401)
      .filter(((_, path)) => name == "moderator" or not path.starts_with("/moderation/"))
    expect calls.size > 20

    replies = hold_past(
      name,
      ending,
      thief => tasks.map(calls, ((method, path)) => thief.call(method, path, body_for(path))),
      () => {},
    )

    statuses = List.filled_by(calls.size, at => (calls[at], replies[at].status()))
    expect statuses.filter(((_, status)) => status != 401) == []
  })
}

test "sends that are held until their token has ended use none of its owner's limits"
    with scenarios {
  (count, text) = each<(Int, Text)>((600, "hi"), (62, "😀".repeat(4_000)))
  with_server(() => {
    befriend(sign_up("ann"), sign_up("bo"))
    statuses = hold_past(
      "ann",
      :log_out_all,
      thief => tasks.map_index(count, _ => write_to(thief, "bo", text).status()),
      () => {},
    )

    expect statuses.all(status => status == 401)
    ann = log_in("ann")
    for _ in 0..count { expect write_to(ann, "bo", text).status() == 201 }
  })
}
