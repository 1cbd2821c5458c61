// A check of the built server, on real sockets and files, with the largest messages and pages. It's
// run in an empty folder, with the program's path in PROGRAM, a free port in PORT, and its address
// in URL.
import exec
import json { Json }
import settings
import tasks
import unix
import web

const largest_page = 200

data Login is Json { name: Text, password: Text }
data Joined is Json { token: Text }

type Member { name: Text, token: Text, api: web.Client }

fn join(api: web.Client, name: Str) -> Member {
  joined = api.post_json<Joined>("/join", json.encode(Login { name, password: "a long password" }))
  Member { name, token: joined.token, api }
}

fn Member.call(self, method: Str, path: Url, body: web.Body = :empty) -> json.Doc {
  response = @api.request(path, web.Request {
    method,
    body,
    headers: [("authorization", "Bearer {@token}")],
    credential_headers: web.allow_credential_headers(),
  })

  json.parse(response.body)
}

fn Member.befriend(self, other: Member) {
  _ = @call("PUT", "/friends/{other.name}")
  _ = other.call("PUT", "/friends/{@name}")
}

fn Member.write_to(self, name: Str, text: Str) {
  _ = @call(
    "POST",
    "/conversations/{name}/messages",
    :json(json.object().put("text", text).finish()),
  )
}

// Counts the items on every page of a list. A page of long messages ends before its limit.
fn Member.expect_count(self, path: Url, field: Str, expected: Int) {
  var found = 0, cursor: Text? = ""
  while cursor is some(from) {
    page = @call("GET", "{path}&from={from}")
    found += page.at(field).items().list().size
    cursor = page.at("next").opt_text()
  }

  if found != expected { panic("{path} has {found} {field}, and not {expected}") }
}

// Starts the server, and waits until it says that it's ready.
fn start() -> exec.Child {
  program = settings.program("PROGRAM") else panic("PROGRAM isn't set")
  options = exec.Start { output: :pipe, error: :inherit, overrides: exec.any_environment() }
  :started(server) = exec.start(program, options) else panic("the server didn't start")
  if Exec.stream(server, :output)?.next() is none { panic("the server didn't start") }
  server
}

fn main() {
  url = settings.url("URL") else panic("URL isn't set")
  var api = web.Client { site: web.site(url) }, server = start()
  (ann, mal) = (join(api, "ann"), join(api, "mal"))
  ann.befriend(mal)

  // A crowd behind one friendship writes to Ann all at once, and Mal fills a page too.
  fakes = List.filled_by(largest_page + 3, at => join(api, "fake{at}"))
  for fake in fakes { mal.befriend(fake) }
  longest = "😀".repeat(4_000)
  _ = tasks.map_index(fakes.size, at => fakes[at].write_to("ann", longest))
  for _ in 0..largest_page { mal.write_to("ann", longest) }

  // It's all really on the disk.
  _ = exec.stop(server, :kill, 0s)
  server = start()
  ann.expect_count("/conversations?folder=inbox", "conversations", 4)  // Mal and three fakes
  ann.expect_count("/conversations?folder=requests&limit=200", "conversations", largest_page)
  ann.expect_count("/conversations/mal/messages?limit=200", "messages", largest_page)
  mal.expect_count("/friends?limit=200", "names", fakes.size + 1)

  // On Windows, :term is a kill.
  stopped = exec.stop(server, :term, 10s)
  if stopped is not :exited(0) and Process.system() is not :windows {
    panic("the server didn't stop cleanly")
  }
}
