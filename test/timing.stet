// Checks on a real clock that the time a first message takes doesn't show how far its search went.
import ./client { Member, Server }

const tries = 7

// The quickest of several is the one that other work on this machine has disturbed the least.
fn quickest(sender: Member, recipients: [Member]) -> Duration {
  times = recipients.map(recipient => {
    began = Clock.monotonic()
    sender.write_to(recipient.name, "hello")
    Clock.monotonic() - began
  })

  times.min() else panic("there are several")
}

fn main() {
  server = Server.start()

  // No path leads from one group to the other, and a search has to read a whole one to find that
  // out.
  (near, far) = (server.join_group("near", 150), server.join_group("far", 150))
  mal = server.join("mal")
  mal.befriend(near[0])
  (to_near, to_far) = (quickest(mal, near[1..=tries]), quickest(mal, far[1..=tries]))

  // A search as long as that still finds a path, once there is one.
  line = List.filled_by(4, at => server.join("link{at}"))
  for at in 1..line.size { line[at - 1].befriend(line[at]) }
  near[20].befriend(line[0])
  far[20].befriend(line[3])
  near[30].write_to(far[30].name, "hello")
  inbox = far[30].call("GET", "/conversations").at("conversations").items().list().size
  if inbox != 1 { panic("a message with a long search missed the inbox") }
  server.kill()

  if max(to_near, to_far) > min(to_near, to_far) * 5 / 4 {
    panic("a message to a friend's friend took {to_near}, and one with no path took {to_far}")
  }
}
