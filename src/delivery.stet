// Saves a message that its sender has been charged for, with the plan that planning.stet makes.
import error
import json { Json }
import tasks
import server/http { Request, Response, SignedIn }
import server/saved_state { Tx }
import ./conversations { MessageText }
import ./messaging { Plan, StalePlan }
import ./planning
import ./state { State }
import ./tentative

// The change has as long as any other route's, however long its search took.
const saving_time = 30s

pub fn deliver(
  caller: SignedIn<Text>,
  request: Request,
  recipient: Str,
  text: MessageText,
) -> Response {
  claim before reply_to_send(_, _, _, saved, _) { saved == text }

  // Only the change can refuse a message, and privacy.stet proves that its refusals hide the path.
  claim if fails error.Error(refusal) {
    any saved_state.Database<State>.write failed reason { identical(reason, refusal) }
  }

  planning.plan_and_save(caller.id, recipient, source => {
    tasks.limit_waits(saving_time, () => {
      tentative.write(request, caller, (state, tx) => {
        plan = source.plan(state, caller.id, recipient)
        reply_to_send(edit state, tx, recipient, text, plan) catch StalePlan {} { return none }
      })
    })
  })
}

data Sent is Json { number: Int, sent_at: Moment }

// privacy.stet proves that this reply gives nothing away, so all of it has to be made here.
pub fn reply_to_send(
  edit state: State,
  tx: Tx,
  recipient: Str,
  text: MessageText,
  plan: Plan,
) -> Response {
  number = messaging.send(edit state, tx, recipient, text, plan)
  http.json_of(201, Sent { number, sent_at: tx.now })
}
