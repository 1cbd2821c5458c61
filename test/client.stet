// Steps for the scripts that run the built server.
import exec
import json { Json }
import settings
import tasks
import web

data Login is Json { name: Text, password: Text }
data Joined is Json { token: Text }

pub type Member { pub name: Text, token: Text, api: web.Client }

pub fn join(api: web.Client, name: Str) -> Member {
  joined = api.post_json<Joined>("/join", json.encode(Login { name, password: "a long password" }))
  Member { name, token: joined.token, api }
}

fn Member.request(self, method: Str, path: Url, body: web.Body) -> web.Response {
  @api.request(path, web.Request {
    method,
    body,
    headers: [("authorization", "Bearer {@token}")],
    credential_headers: web.allow_credential_headers(),
    timeout: 35s,  // The server's own limit comes first.
  })
}

pub fn Member.call(self, method: Str, path: Url, body: web.Body = :empty) -> json.Doc {
  json.parse(@request(method, path, body).body)
}

// For a route whose reply has no body.
pub fn Member.act(self, method: Str, path: Url) { _ = @request(method, path, :empty) }

pub fn Member.befriend(self, other: Member) {
  _ = @call("PUT", "/friends/{other.name}")
  _ = other.call("PUT", "/friends/{@name}")
}

pub fn Member.write_to(self, name: Str, text: Str) {
  _ = @call(
    "POST",
    "/conversations/{name}/messages",
    :json(json.object().put("text", text).finish()),
  )
}

// Counts the items on every page of a list. A page of long messages ends before its limit.
pub fn expect_count(member: Member, path: Url, field: Str, expected: Int) {
  var found = 0, cursor: Text? = ""
  while cursor is some(from) {
    page = member.call("GET", "{path}&from={from}")
    found += page.at(field).items().list().size
    cursor = page.at("next").opt_text()
  }

  if found != expected { panic("{path} has {found} {field}, and not {expected}") }
}

pub fn expect_prompt<E>(what: Str, request: fn() fails E) fails E {
  began = Clock.monotonic()
  request()
  taken = Clock.monotonic() - began
  if taken > 500ms { panic("{what} took {taken}") }
}

// Signs up members who are all friends of each other.
pub fn make_group(api: web.Client, name: Str, size: Size) -> List<Member> {
  members = tasks.map_index(size, max_tasks: 4, at => join(api, "{name}{at}"))
  tasks.each_index(size, max_tasks: 32, at => {
    for other in members[..at] { members[at].befriend(other) }
  })

  members
}

// Starts the server, and waits until it says that it's ready.
pub fn start() -> exec.Child {
  program = settings.program("PROGRAM") else panic("PROGRAM isn't set")
  options = exec.Start { output: :pipe, error: :inherit, overrides: exec.any_environment() }
  :started(server) = exec.start(program, options) else panic("the server didn't start")
  if Exec.stream(server, :output)?.next() is none { panic("the server didn't start") }
  server
}
