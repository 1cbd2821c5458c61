// The routes for a member's own conversations. `:name` is the other member's. The two that take
// several steps have their handlers in sending.stet and clearing.stet.
import json { Json }
import server/http { Request, Response, SignedIn }
import server/jobs
import server/rules
import server/verbs { Verbs }
import ./accounts { id_of, name_of, read_as }
import ./clearing
import ./conversations { Conversations, Folder }
import ./messaging
import ./paging { PageQuery, PageSize }
import ./planning
import ./sending
import ./state { database }

pub fn add_routes(edit router: http.Router<Text>) {
  router.read("GET /conversations", list_folder)
  router.read("GET /conversations/:name/messages", list_messages)
  router.write("POST /conversations/:name/accept", accept)
  router.write("POST /conversations/:name/decline", decline)
  router.write("PUT /conversations/:name/report", report)
  router.write("DELETE /conversations/:name/report", withdraw_report)

  // With a time limit of their own, these don't take up a quick request's slot while they wait.
  router.with(planning.limits, group => {
    group.write("POST /conversations/:name/messages", sending.send)
  })

  router.with(http.Options { time_limit: 30s }, group => {
    group.write("POST /requests/clear", clearing.clear_requests)
  })

  router.background(() => {
    jobs.when_due(database, state => state.trust.end_times(), messaging.expire)
  })
}

// ## Lists

data FolderQuery is http.Query {
  folder: Folder = :inbox,
  from: Text = "",
  limit: PageSize = paging.usual_size,
}

data ConversationView {
  name: Text,
  is_open: Bool,
  is_declined: Bool,
  message_count: Int,
  last_at: Moment,
}

data FolderView { conversations: List<ConversationView>, next: Text? }
FolderView is Json { writes_null = true }

fn list_folder(caller: SignedIn<Text>, request: Request, query: FolderQuery) -> FolderView {
  claim before Conversations.in_folder(_, member, _, _, _) { member == caller.id }

  page = read_as(rules.caller(caller), request, state => {
    state.conversations.in_folder(caller.id, query.folder, query.from, query.limit)
  })

  everyone = database.members()
  views = page.items.map(summary => ConversationView {
    name: name_of(everyone, summary.other),
    is_open: summary.is_open,
    is_declined: summary.is_declined,
    message_count: summary.message_count,
    last_at: summary.last_at,
  })

  FolderView { conversations: views, next: page.next }
}

data MessageView { number: Int, is_mine: Bool, text: Text, sent_at: Moment }
data Messages { messages: List<MessageView>, next: Text? }
Messages is Json { writes_null = true }

fn list_messages(
  caller: SignedIn<Text>,
  request: Request,
  name: Str,
  query: PageQuery,
) -> Messages {
  claim before Conversations.messages_between(_, member, _, _, _) { member == caller.id }

  other = id_of(database.members(), name)
  page = read_as(rules.caller(caller), request, state => {
    state.conversations.messages_between(caller.id, other, query.from, query.limit)
  })

  messages = page.items.map(((number, message)) => MessageView {
    number,
    is_mine: message.author == caller.id,
    text: message.text,
    sent_at: message.sent_at,
  })

  Messages { messages, next: page.next }
}

// ## Changes

fn accept(caller: SignedIn<Text>, request: Request, name: Str) -> Response {
  database.write(request, caller, (state, tx) => {
    messaging.accept(edit state, tx, id_of(tx.members, name))
    http.empty(204)
  })
}

fn decline(caller: SignedIn<Text>, request: Request, name: Str) -> Response {
  database.write(request, caller, (state, tx) => {
    messaging.decline(edit state, tx, id_of(tx.members, name))
    http.empty(204)
  })
}

fn report(caller: SignedIn<Text>, request: Request, name: Str) -> Response {
  set_reported(caller, request, name, true)
}

fn withdraw_report(caller: SignedIn<Text>, request: Request, name: Str) -> Response {
  set_reported(caller, request, name, false)
}

fn set_reported(
  caller: SignedIn<Text>,
  request: Request,
  name: Str,
  is_reported: Bool,
) -> Response {
  database.write(request, caller, (state, tx) => {
    state.conversations.set_reported(tx, id_of(tx.members, name), is_reported)
    http.empty(204)
  })
}
