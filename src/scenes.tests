// Steps for the tests that run the real server on a simulated network, disk and clock.
import json
import server/http
import server/marks
import server/scenarios { Reply, TestClient, anonymous, as_user }
import ./accounts
import ./main
import ./state { database }

pub fn with_server(scene: fn()) {
  settings = ["MODERATOR_NAME=moderator", "MODERATOR_PASSWORD=moderator password"]
  scenarios.run(main.main, settings: settings, scene)
}

// For a test's own `main`, which has opened the store. It serves the real routes and the test's.
pub fn serve_with(add_routes: scope readonly fn(edit http.Router<Text>) allowing marks.Routing) {
  config = http.Config { staff_role: accounts.moderator_role }
  http.serve("127.0.0.1", 8090, config, accounts.sign_in, http.coded_errors, router => {
    main.add_routes(edit router)
    add_routes(edit router)
  }, store: database.upkeep())
}

pub fn sign_up(name: Str) -> TestClient {
  as_user(name).with_login(anonymous().post("/join", "name={name}&password={name}+password", :form))
}

pub fn log_in(name: Str) -> TestClient {
  as_user(name)
    .with_login(anonymous().post("/login", "name={name}&password={name}+password", :form))
}

pub fn change_password(client: TestClient, before: Str, after: Str) -> Reply {
  body = json.object().put("old_password", before).put("new_password", after)
  client.post("/password", body.finish())
}

pub fn befriend(one: TestClient, other: TestClient) {
  expect one.put("/friends/{other.name}", "").status() == 200
  expect other.put("/friends/{one.name}", "").text_at("relation") == "friend"
}

// Returns the names, as JSON, on the first page of the client's friends or friend requests.
pub fn friend_list(client: TestClient, relation: Str) -> Text {
  client.get("/friends?relation={relation}").json_at("names")
}

pub fn write_to(sender: TestClient, name: Str, text: Str = "hello") -> Reply {
  sender.post("/conversations/{name}/messages", json.object().put("text", text).finish())
}

pub fn accept_from(recipient: TestClient, name: Str) -> Reply {
  recipient.post("/conversations/{name}/accept", "")
}

pub fn decline(recipient: TestClient, name: Str) -> Reply {
  recipient.post("/conversations/{name}/decline", "")
}

pub fn clear(recipient: TestClient) -> Reply { recipient.post("/requests/clear", "") }

pub fn report(reporter: TestClient, name: Str) -> Reply {
  reporter.put("/conversations/{name}/report", "")
}

pub fn block(blocker: TestClient, name: Str) -> Reply { blocker.put("/blocks/{name}", "") }

pub fn unblock(blocker: TestClient, name: Str) -> Reply { blocker.delete("/blocks/{name}") }

// Returns every page of a list. `path` has to have a query already.
pub fn pages(client: TestClient, path: Str) -> List<Reply> {
  var replies = List<Reply>(), cursor = ""
  loop {
    page = client.get("{path}&from={cursor}")
    replies.push(page)
    if page.json_at("next") == "null" { return replies }
    cursor = page.text_at("next")
  }
}

// Returns whom the conversations on one page of a folder are with.
pub fn names_on(page: Reply) -> List<Text> {
  List.filled_by(page.int_at("conversations.size"), at => page.text_at("conversations.{at}.name"))
}

// Returns whom the conversations in one of the client's folders are with, from all of its pages.
pub fn folder(client: TestClient, name: Str) -> List<Text> {
  pages(client, "/conversations?folder={name}").flat_map(page => names_on(page))
}

pub const folder_names: List<Text> = ["inbox", "requests", "sent", "spam", "declined", "blocked"]

// Returns the names of the client's folders that list their conversation with `name`.
pub fn folders_with(client: TestClient, name: Str) -> List<Text> {
  folder_names.filter(wanted => folder(client, wanted).has(name))
}

// Returns a field, as JSON, of the row for `name` in one of the client's folders.
pub fn field_in(client: TestClient, wanted: Str, name: Str, field: Str) -> Text {
  for page in pages(client, "/conversations?folder={wanted}") {
    if names_on(page).find(name) is some(at) { return page.json_at("conversations.{at}.{field}") }
  }

  panic("{name} isn't in {wanted}")
}

pub fn is_conflict(reply: Reply, code: Str) -> Bool {
  reply.status() == 409 and reply.text_at("error") == code
}

// Signs up members who are all friends of `hub`.
pub fn friends_of(hub: TestClient, names: [Str]) -> List<TestClient> {
  members = names.map(name => sign_up(name))
  for member in members { befriend(hub, member) }
  members
}

// Signs up members who stand in a line, each a friend of the next.
pub fn line_of(count: Size) -> List<TestClient> {
  members = List.filled_by(count, at => sign_up("link{at}"))
  for at in 1..count { befriend(members[at - 1], members[at]) }
  members
}

// Sends a first message, and returns whether it reached the inbox.
pub fn gets_through(sender: TestClient, recipient: TestClient) -> Bool {
  expect write_to(sender, recipient.name).status() == 201
  is_in_inbox = folder(recipient, "inbox").has(sender.name)
  expect folder(recipient, "requests").has(sender.name) != is_in_inbox
  is_in_inbox
}

pub data Town { hub: TestClient, mal: TestClient, neighbors: List<TestClient> }

// Mal's only friend is Hub, and Mal has used up that friendship on the first three neighbors.
pub fn used_up_town() -> Town {
  (hub, mal) = (sign_up("hub"), sign_up("mal"))
  befriend(hub, mal)
  neighbors = friends_of(hub, ["n0", "n1", "n2", "n3", "n4", "n5"])
  for neighbor in neighbors[..3] { expect gets_through(mal, neighbor) }
  Town { hub, mal, neighbors }
}

pub data Circle {
  ann: TestClient,
  bo: TestClient,
  cy: TestClient,
  di: TestClient,
  ed: TestClient,
  flo: TestClient,
  gus: TestClient,
}

// Bo is friends with each of the others, and there are no other friendships.
pub fn circle() -> Circle {
  bo = sign_up("bo")
  [ann, cy, di, ed, flo, gus] =
    friends_of(bo, ["ann", "cy", "di", "ed", "flo", "gus"]) else panic("there are six")
  Circle { ann, bo, cy, di, ed, flo, gus }
}

// Returns `held_back`, `reserved` and `reported` from the moderators' row for Ann and Bo.
pub fn counts_for_ann_and_bo() -> (Int, Int, Int) {
  reply = log_in("moderator").get("/moderation/shortages")
  expect reply.json_at("shortages.0.between") == `["ann","bo"]`
  (
    reply.int_at("shortages.0.held_back"),
    reply.int_at("shortages.0.units.reserved"),
    reply.int_at("shortages.0.units.reported"),
  )
}
