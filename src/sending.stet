// The route that sends a message, and the limits that it charges its sender to. delivery.stet saves
// what they let through.
import error
import json { Json }
import system
import server/http { Request, Response, SignedIn }
import server/rate
import server/rules
import ./accounts { id_of, moderator_role }
import ./conversations { MessageText }
import ./delivery { deliver, reply_to_send }
import ./state { database }

// These two only limit how fast one account can fill the disk. It's trust that holds back spam.
const hourly_limit = rate.Rate {
  name: "messages",
  n: 600,
  per: 1h,
  burst: 600,
  max_keys: system.no_limit,
}

const allowance = rate.Rate {
  name: "message bytes",
  n: 1_000_000,
  per: 24h,
  burst: 1_000_000,
  max_keys: system.no_limit,
}

pub data NewMessage { text: MessageText }
pub NewMessage is Json

pub fn send(caller: SignedIn<Text>, request: Request, name: Str, new: NewMessage) -> Response {
  claim if caller.role >= moderator_role { reply_to_send never called }

  // A message is searched for and saved only once its sender has been charged for all of its bytes.
  claim deliver.calls.size <= 1
  claim before deliver(sender, _, _, text) {
    rate.try_charge(allowance, sender.id, text.size) returned some(_)
  }

  // What then becomes of it can't alter that charge, unless it turns out to be a repeat.
  claim rate.try_charge.calls.size <= 1
  claim before rate.enforce(charged, _, _) { charged.name != allowance.name }
  claim before rate.refund(_, _) {
    any deliver returned response { response.is_repeat }
  }

  // Each limit that it's charged to is counted for its sender alone.
  claim before rate.enforce(limit, key, _) { is_own_count(limit, key, caller.id) }
  claim before rate.try_charge(limit, key, _) { is_own_count(limit, key, caller.id) }

  claim never uses rate.Rates except [
    rate.enforce,
    rate.try_charge,
    rate.over_limit_error,
    rate.refund,
  ]

  // A token that has ended mustn't use up its owner's limits.
  accounts.refuse_if_token_ended(rules.caller(caller))

  // A moderator's counts would show them their own message's path, and whether it was reported.
  if caller.role >= moderator_role {
    fail error.forbidden("moderators can't send messages", code: "moderator")
  }

  rate.enforce(hourly_limit, caller.id)
  recipient = id_of(database.members(), name)

  receipt = rate.try_charge(allowance, caller.id, new.text.size) else {
    // A repeat of a message that was saved skips this refusal, and gets its first reply.
    refusal = rate.over_limit_error(allowance, caller.id, new.text.size)
    return database.write(request, caller, (_, _) => fail refusal)
  }

  response = deliver(caller, request, recipient, new.text) catch e {
    rate.commit(receipt)
    fail e
  }

  if response.is_repeat { rate.refund(allowance, receipt) } else { rate.commit(receipt) }
  response
}

// ## For proofs

// Past any maximum, members would share counts, and a crowd could use up someone else's.
spec fn is_own_count(limit: rate.Rate, key: Str, member: Str) -> Bool {
  key == member and limit.max_keys == system.no_limit
}
