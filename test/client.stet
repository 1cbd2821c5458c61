// Steps for the scripts that run the built server. A script is given the program's path in PROGRAM,
// a free port in PORT, and its address in URL.
import exec
import json { Json }
import settings
import tasks
import unix
import web

// ## The server

pub type Server { api: web.Client, process: exec.Child }

pub fn Server.start() -> Server {
  url = settings.url("URL") else panic("URL isn't set")
  Server { api: web.Client { site: web.site(url) }, process: start_process() }
}

// Returns once the server says that it's ready.
fn start_process() -> exec.Child {
  program = settings.program("PROGRAM") else panic("PROGRAM isn't set")
  options = exec.Start { output: :pipe, error: :inherit, overrides: exec.any_environment() }
  :started(process) = exec.start(program, options) else panic("the server didn't start")
  if Exec.stream(process, :output)?.next() is none { panic("the server didn't start") }
  process
}

pub fn Server.kill(self) { _ = exec.stop(@process, :kill, 0s) }

pub fn Server.kill_and_restart(edit self) {
  @kill()
  @process = start_process()
}

pub fn Server.expect_clean_stop(self) {
  // On Windows, :term is a kill.
  stopped = exec.stop(@process, :term, 10s)
  if stopped is not :exited(0) and Process.system() is not :windows {
    panic("the server didn't stop cleanly")
  }
}

// ## Signing up

data Login is Json { name: Text, password: Text }
data Joined is Json { token: Text }

pub fn Server.join(self, name: Str) -> Member {
  joined = @api.post_json<Joined>("/join", json.encode(Login { name, password: "a long password" }))
  Member { name, token: joined.token, api: @api }
}

// Signs up members who are all friends of each other.
pub fn Server.join_group(self, name: Str, size: Size) -> List<Member> {
  members = tasks.map_index(size, max_tasks: 4, at => @join("{name}{at}"))
  tasks.each_index(size, max_tasks: 32, at => {
    for other in members[..at] { members[at].befriend(other) }
  })

  members
}

// One address may only sign up 600 members, but that count starts afresh at a restart.
const round_size = 560

// Signs up any number of members, and restarts the server after each round of them.
pub fn Server.join_crowd(edit self, name: Str, size: Size) -> List<Member> {
  var crowd = List<Member>()
  while crowd.size < size {
    count = min(round_size, size - crowd.size)
    crowd += tasks.map_index(count, max_tasks: 4, at => @join("{name}{crowd.size + at}"))
    @kill_and_restart()
  }

  crowd
}

// ## Members

pub type Member { pub name: Text, token: Text, api: web.Client }

// Most routes give up after 30 seconds. A send may queue for nine minutes, but in these scripts
// it's a failure if one takes this long.
const reply_timeout = 35s

fn Member.request(self, method: Str, path: Url, body: web.Body) -> web.Response {
  @api.request(path, web.Request {
    method,
    body,
    headers: [("authorization", "Bearer {@token}")],
    credential_headers: web.allow_credential_headers(),
    timeout: reply_timeout,
  })
}

pub fn Member.call(self, method: Str, path: Url, body: web.Body = :empty) -> json.Doc {
  json.parse(@request(method, path, body).body)
}

// For a route whose reply has no body.
pub fn Member.act(self, method: Str, path: Url) { _ = @request(method, path, :empty) }

pub fn Member.befriend(self, other: Member) {
  _ = @call("PUT", "/friends/{other.name}")
  _ = other.call("PUT", "/friends/{@name}")
}

pub fn Member.write_to(self, name: Str, text: Str) {
  _ = @call(
    "POST",
    "/conversations/{name}/messages",
    :json(json.object().put("text", text).finish()),
  )
}

// Counts the items on every page of a list. A page of long messages ends before its limit.
pub fn expect_count(member: Member, path: Url, field: Str, expected: Int) {
  var found = 0, cursor: Text? = ""
  while cursor is some(from) {
    page = member.call("GET", "{path}&from={from}")
    found += page.at(field).items().list().size
    cursor = page.at("next").opt_text()
  }

  if found != expected { panic("{path} has {found} {field}, and not {expected}") }
}

pub fn expect_prompt<E>(what: Str, request: fn() fails E) fails E {
  began = Clock.monotonic()
  request()
  taken = Clock.monotonic() - began
  if taken > 500ms { panic("{what} took {taken}") }
}
