// Checks that a crowd's long searches don't hold up other members. It needs the machine to itself,
// so it isn't in test/. README.md says how to run it.
import tasks
import /test/client { Member, Server, expect_prompt }

const group_size = 280

// Every sender writes to every recipient, and none may be turned away.
fn flood(senders: [Member], recipients: [Member]) {
  tasks.each_index(
    senders.size,
    at => for recipient in recipients {
      if tasks.is_canceled() { return }
      senders[at].write_to(recipient.name, "hello") catch e {
        if not tasks.is_canceled() { panic("a fake's message was refused: {e}") }
      }
    },
  )
}

fn main() {
  server = Server.start()
  (ann, bo, _) = (server.join("ann"), server.join("bo"), server.join("loner"))
  strangers = List.filled_by(10, at => server.join("stranger{at}"))
  ann.befriend(bo)
  for stranger in strangers { stranger.befriend(bo) }

  // No path leads from one group to the other, and a search has to read a whole one to find that
  // out.
  (left, right) = (server.join_group("left", group_size), server.join_group("right", group_size))
  tasks.cancel_when(
    () => for stranger in strangers {
      _ = tasks.sleep(500ms)
      expect_prompt("a message to a friend's friend", () => stranger.write_to("ann", "hello"))
      expect_prompt("a message with no path", () => stranger.write_to("loner", "hello"))
      expect_prompt("a message to a friend", () => stranger.write_to("bo", "hello"))
      expect_prompt("an answer", () => ann.write_to(stranger.name, "hello"))
      expect_prompt("a new friendship", () => ann.befriend(stranger))
      expect_prompt("a folder", () => { _ = ann.call("GET", "/conversations") })
    },
    () => {
      _ = tasks.all(() => flood(left, right), () => flood(right, left))
    },
  )

  server.kill()
}
