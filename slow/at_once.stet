// Checks that first messages which compete for the same paths all get in, and don't hold up other
// members. It needs the machine to itself, so it isn't in test/. Run it like crowd.stet.
import tasks
import /test/client { Server, expect_count, expect_prompt }

const in_common = 500
const sender_count = 1_600

fn main() {
  var server = Server.start()
  (star, hub, ann, bo) =
    (server.join("star"), server.join("hub"), server.join("ann"), server.join("bo"))
  ann.befriend(bo)

  friends = server.join_crowd("m", in_common + sender_count)
  for friend in friends { friend.befriend(hub) }
  for friend in friends[..in_common] { friend.befriend(star) }

  senders = friends[in_common..]
  tasks.cancel_when(
    () => tasks.each_index(sender_count, at => senders[at].write_to("star", "hello")),
    () => while tasks.sleep(100ms) is :woke {
      expect_prompt("a message to a friend", () => ann.write_to("bo", "hello")) catch e {
        if not tasks.is_canceled() { panic("a message to a friend was refused: {e}") }
      }
    },
  )

  expect_count(star, "/conversations?folder=inbox&limit=200", "conversations", 1_500)
  expect_count(star, "/conversations?folder=requests&limit=200", "conversations", 100)
  server.kill()
}
