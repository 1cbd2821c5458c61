// Requests that a thief begins while a token works, and finishes once it has ended.
import tasks
import server/scenarios { Reply, TestClient }
import ./scenes { befriend, change_password, log_in, sign_up, with_server, write_to }

type Ending = log_out | log_out_all | new_password

// Ann ends the token half a second into the requests, whose bodies take two seconds to arrive.
fn hold_past<T: Owned>(
  ending: Ending,
  requests: fn(TestClient) -> T,
  meanwhile: concurrent fn(),
) -> T {
  ann = log_in("ann")
  (replies, _) = tasks.all(
    () => requests(ann.with_slow_body(2s)),
    () => {
      _ = tasks.sleep(500ms)
      match ending {
        :log_out => expect ann.post("/logout", "").status() == 204
        :log_out_all => expect ann.post("/logout-all", "").status() == 204
        :new_password => expect change_password(ann, "ann password", "ann password").status() == 200
      }

      _ = tasks.sleep(1s)
      meanwhile()
    },
  )

  replies
}

test "a read that's held until its token has ended is refused" with scenarios {
  ending = each(Ending.all)
  path = each("/conversations/bo/messages", "/conversations", "/friends", "/blocks")
  with_server(() => {
    (ann, bo) = (sign_up("ann"), sign_up("bo"))
    befriend(ann, bo)
    held = hold_past(
      ending,
      thief => thief.call("GET", path, "\{\}"),
      () => { expect write_to(bo, "ann", "a secret").status() == 201 },
    )

    expect held.status() == 401 and not held.contains("a secret")
    again = log_in("ann")
    expect again.get(path).status() == 200
    expect again.with_header("content-length", "0").get(path).status() == 200
  })
}
