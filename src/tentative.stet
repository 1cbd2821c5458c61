// A request's write that can back out, so that the request can do something else and try again.
import error
import server/http { Request, Response, SignedIn }
import server/saved_state
import ./state { State, database }

const backed_out = "backed_out"

// Like `database.write`, but if `change` returns none, so does this. Nothing is saved then, and the
// request's idempotency key stays unused.
//
// The library only lets a request write again if its first write rolled back and then rejected it,
// and a write can only fail with an `error.Error`. So this rejects it with a code of its own, and
// catches that before any client sees it.
pub fn write(
  request: Request,
  caller: SignedIn<Text>,
  change: saved_state.Edit<State, Response?>,
) -> Response? {
  database.write(request, caller, (state, tx) => {
    change(edit state, edit tx) else {
      tx.rollback()
      fail error.conflict(code: backed_out)
    }
  }) catch e {
    if e.client_code() != backed_out { fail e }
    return none
  }
}
