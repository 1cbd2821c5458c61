import server/scenarios { anonymous }
import ./scenes { sign_up, with_server }

test "a member can log out and in again" with scenarios {
  with_server(() => {
    ann = sign_up("ann")
    expect ann.post("/logout", "").status() == 204
    expect ann.put("/friends/bo", "").status() == 401
    expect scenes.log_in("ann").put("/friends/bo", "").status() == 404
  })
}

test "a name that nobody could write to is refused" with scenarios {
  with_server(() => {
    expect anonymous().post("/join", `{"name":"a@b.org","password":"a long one"}`).status() == 400
  })
}
