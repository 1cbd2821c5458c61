// The route that clears a member's requests, a batch at a time.
import error
import json { Json }
import system
import server/http { Request, Response, SignedIn }
import server/slots
import ./state { database }
import ./tentative

// Other writers wait for each change, and one of this size takes about 50 ms.
const batch_size = 5_000

data Cleared is Json { cleared: Int }

pub fn clear_requests(caller: SignedIn<Text>, request: Request) -> Response {
  clear_in_batches(caller, request, batch_size)
}

// A member's clears run one at a time, or a retry could take some of its own clear's batches, and
// neither would count them all.
pub fn clear_in_batches(caller: SignedIn<Text>, request: Request, batch: Size) -> Response {
  require batch > 0

  slots.run_when_free(
    "clear {caller.id}",
    () => 1,
    forever,
    () => run_batches(caller, request, batch),
  ) else fail error.unavailable()
}

// The last batch is the request's one write. That's tried before each of the others, so that a
// repeat of a clear that was saved gets its first reply, and moves nothing.
fn run_batches(caller: SignedIn<Text>, request: Request, batch: Size) -> Response {
  require batch > 0

  var earlier = 0
  loop {
    finished = tentative.write(request, caller, (state, tx) => {
      if state.conversations.count_requests(tx.user_id) > batch { return none }
      last = state.conversations.clear_requests(tx, system.no_limit)
      http.json_of(200, Cleared { cleared: earlier + last })
    })

    if finished is some(reply) { return reply }
    earlier += database.change(caller, (state, tx) => state.conversations.clear_requests(tx, batch))
  }
}
