// The routes for a member's own conversations. `:name` is the other member's.
import error
import json { Json }
import system
import tasks
import server/http { Request, Response, SignedIn }
import server/jobs
import server/rate
import server/rules
import server/saved_state { Tx }
import server/verbs { Verbs }
import ./accounts { id_of, moderator_role, name_of, read_as }
import ./clearing
import ./conversations { Conversations, Folder, MessageText }
import ./messaging { Plan, StalePlan }
import ./paging { PageQuery, PageSize }
import ./planning
import ./state { State, database }
import ./tentative

pub fn add_routes(edit router: http.Router<Text>) {
  router.read("GET /conversations", list_folder)
  router.read("GET /conversations/:name/messages", list_messages)
  router.write("POST /conversations/:name/accept", accept)
  router.write("POST /conversations/:name/decline", decline)
  router.write("PUT /conversations/:name/report", report)
  router.write("DELETE /conversations/:name/report", withdraw_report)

  // With a time limit of their own, these don't take up a quick request's slot while they wait.
  router.with(planning.limits, group => group.write("POST /conversations/:name/messages", send))
  router.with(http.Options { time_limit: 30s }, group => {
    group.write("POST /requests/clear", clearing.clear_requests)
  })

  router.background(() => {
    jobs.when_due(database, state => state.trust.end_times(), messaging.expire)
  })
}

data FolderQuery is http.Query {
  folder: Folder = :inbox,
  from: Text = "",
  limit: PageSize = paging.usual_size,
}

data ConversationView {
  name: Text,
  is_open: Bool,
  is_declined: Bool,
  message_count: Int,
  last_at: Moment,
}

data FolderView { conversations: List<ConversationView>, next: Text? }
FolderView is Json { writes_null = true }

fn list_folder(caller: SignedIn<Text>, request: Request, query: FolderQuery) -> FolderView {
  claim before Conversations.in_folder(_, member, _, _, _) { member == caller.id }

  page = read_as(rules.caller(caller), request, state => {
    state.conversations.in_folder(caller.id, query.folder, query.from, query.limit)
  })

  everyone = database.members()
  views = page.items.map(summary => ConversationView {
    name: name_of(everyone, summary.other),
    is_open: summary.is_open,
    is_declined: summary.is_declined,
    message_count: summary.message_count,
    last_at: summary.last_at,
  })

  FolderView { conversations: views, next: page.next }
}

data MessageView { number: Int, is_mine: Bool, text: Text, sent_at: Moment }
data Messages { messages: List<MessageView>, next: Text? }
Messages is Json { writes_null = true }

fn list_messages(
  caller: SignedIn<Text>,
  request: Request,
  name: Str,
  query: PageQuery,
) -> Messages {
  claim before Conversations.messages_between(_, member, _, _, _) { member == caller.id }

  other = id_of(database.members(), name)
  page = read_as(rules.caller(caller), request, state => {
    state.conversations.messages_between(caller.id, other, query.from, query.limit)
  })

  messages = page.items.map(((number, message)) => MessageView {
    number,
    is_mine: message.author == caller.id,
    text: message.text,
    sent_at: message.sent_at,
  })

  Messages { messages, next: page.next }
}

// These two only limit how fast one account can fill the disk. It's trust that holds back spam.
const sending = rate.Rate {
  name: "messages",
  n: 600,
  per: 1h,
  burst: 600,
  max_keys: system.no_limit,
}

const allowance = rate.Rate {
  name: "message bytes",
  n: 1_000_000,
  per: 24h,
  burst: 1_000_000,
  max_keys: system.no_limit,
}

// Past any maximum, members would share counts, and a crowd could use up someone else's.
spec fn is_own_count(limit: rate.Rate, key: Str, member: Str) -> Bool {
  key == member and limit.max_keys == system.no_limit
}

data NewMessage is Json { text: MessageText }
data Sent is Json { number: Int, sent_at: Moment }

// privacy.stet proves that this reply gives nothing away, so all of it has to be made here.
pub fn reply_to_send(
  edit state: State,
  tx: Tx,
  recipient: Str,
  text: MessageText,
  plan: Plan,
) -> Response {
  number = messaging.send(edit state, tx, recipient, text, plan)
  http.json_of(201, Sent { number, sent_at: tx.now })
}

fn send(caller: SignedIn<Text>, request: Request, name: Str, new: NewMessage) -> Response {
  claim if caller.role >= moderator_role { reply_to_send never called }

  // A message is searched for and saved only once its sender has been charged for all of its bytes.
  claim deliver.calls.size <= 1
  claim before deliver(sender, _, _, text) {
    rate.try_charge(allowance, sender.id, text.size) returned some(_)
  }

  // What then becomes of it can't alter that charge, unless it turns out to be a repeat.
  claim rate.try_charge.calls.size <= 1
  claim before rate.enforce(charged, _, _) { charged.name != allowance.name }
  claim before rate.refund(_, _) {
    any deliver returned response { response.is_repeat }
  }

  // Each limit that it's charged to is counted for its sender alone.
  claim before rate.enforce(limit, key, _) { is_own_count(limit, key, caller.id) }
  claim before rate.try_charge(limit, key, _) { is_own_count(limit, key, caller.id) }

  claim never uses rate.Rates except [
    rate.enforce,
    rate.try_charge,
    rate.over_limit_error,
    rate.refund,
  ]

  // A token that has ended mustn't use up its owner's limits.
  accounts.refuse_if_token_ended(rules.caller(caller))

  // A moderator's counts would show them their own message's path, and whether it was reported.
  if caller.role >= moderator_role {
    fail error.forbidden("moderators can't send messages", code: "moderator")
  }

  rate.enforce(sending, caller.id)
  recipient = id_of(database.members(), name)

  receipt = rate.try_charge(allowance, caller.id, new.text.size) else {
    // A repeat of a message that was saved skips this refusal, and gets its first reply.
    refusal = rate.over_limit_error(allowance, caller.id, new.text.size)
    return database.write(request, caller, (_, _) => fail refusal)
  }

  response = deliver(caller, request, recipient, new.text) catch e {
    rate.commit(receipt)
    fail e
  }

  if response.is_repeat { rate.refund(allowance, receipt) } else { rate.commit(receipt) }
  response
}

fn deliver(
  caller: SignedIn<Text>,
  request: Request,
  recipient: Str,
  text: MessageText,
) -> Response {
  claim before reply_to_send(_, _, _, saved, _) { saved == text }

  // Only the change can refuse a message, and privacy.stet proves that its refusals hide the path.
  claim if fails error.Error(refusal) {
    any saved_state.Database<State>.write failed reason { identical(reason, refusal) }
  }

  planning.plan_and_save(caller.id, recipient, source => {
    tasks.limit_waits(saving_time, () => {
      tentative.write(request, caller, (state, tx) => {
        plan = source.plan(state, caller.id, recipient)
        reply_to_send(edit state, tx, recipient, text, plan) catch StalePlan {} { return none }
      })
    })
  })
}

// The change has as long as any other route's, however long its search took.
const saving_time = 30s

fn accept(caller: SignedIn<Text>, request: Request, name: Str) -> Response {
  database.write(request, caller, (state, tx) => {
    messaging.accept(edit state, tx, id_of(tx.members, name))
    http.empty(204)
  })
}

fn decline(caller: SignedIn<Text>, request: Request, name: Str) -> Response {
  database.write(request, caller, (state, tx) => {
    messaging.decline(edit state, tx, id_of(tx.members, name))
    http.empty(204)
  })
}

fn report(caller: SignedIn<Text>, request: Request, name: Str) -> Response {
  set_reported(caller, request, name, true)
}

fn withdraw_report(caller: SignedIn<Text>, request: Request, name: Str) -> Response {
  set_reported(caller, request, name, false)
}

fn set_reported(
  caller: SignedIn<Text>,
  request: Request,
  name: Str,
  is_reported: Bool,
) -> Response {
  database.write(request, caller, (state, tx) => {
    state.conversations.set_reported(tx, id_of(tx.members, name), is_reported)
    http.empty(204)
  })
}
