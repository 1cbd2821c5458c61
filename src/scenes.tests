// Steps for the tests that run the real server on a simulated network, disk and clock.
import json
import server/scenarios { Reply, TestClient, anonymous, as_user }
import ./main

pub fn with_server(scene: fn()) { scenarios.run(main.main, scene) }

pub fn sign_up(name: Str) -> TestClient {
  as_user(name).with_login(anonymous().post("/join", "name={name}&password={name}+password", :form))
}

pub fn log_in(name: Str) -> TestClient {
  as_user(name)
    .with_login(anonymous().post("/login", "name={name}&password={name}+password", :form))
}

pub fn befriend(one: TestClient, other: TestClient) {
  expect one.put("/friends/{other.name}", "").status() == 200
  expect other.put("/friends/{one.name}", "").text_at("relation") == "friend"
}

pub fn write_to(sender: TestClient, name: Str, text: Str = "hello") -> Reply {
  sender.post("/conversations/{name}/messages", json.object().put("text", text).finish())
}

pub fn accept_from(recipient: TestClient, name: Str) -> Reply {
  recipient.post("/conversations/{name}/accept", "")
}

pub fn report(reporter: TestClient, name: Str) -> Reply {
  reporter.put("/conversations/{name}/report", "")
}

// Returns whom the conversations in one of the client's folders are with.
pub fn folder(client: TestClient, name: Str) -> List<Text> {
  reply = client.get("/conversations?folder={name}")
  List.filled_by(reply.int_at("conversations.size"), at => reply.text_at("conversations.{at}.name"))
}

// Signs up members who are all friends of `hub`.
pub fn friends_of(hub: TestClient, names: [Str]) -> List<TestClient> {
  members = names.map(name => sign_up(name))
  for member in members { befriend(hub, member) }
  members
}

// Sends a first message, and returns whether it reached the inbox.
pub fn gets_through(sender: TestClient, recipient: TestClient) -> Bool {
  expect write_to(sender, recipient.name).status() == 201
  is_in_inbox = folder(recipient, "inbox").has(sender.name)
  expect folder(recipient, "requests").has(sender.name) != is_in_inbox
  is_in_inbox
}
