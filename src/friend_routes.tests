import server/scenarios
import ./scenes { sign_up, with_server }

test "a member can ask anyone else to be their friend" with scenarios {
  with_server(() => {
    (ann, _) = (sign_up("ann"), sign_up("bo"))
    expect ann.put("/friends/bo", "").status() == 204
    expect ann.put("/friends/ann", "").status() == 400
    expect ann.put("/friends/nobody", "").status() == 404
  })
}
