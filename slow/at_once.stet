// Checks that first messages which compete for the same paths all get in, and don't hold up other
// members. It needs the machine to itself, so it isn't in test/. Run it like crowd.stet.
import exec
import settings
import tasks
import web
import /test/client { Member, expect_count, expect_prompt, join, start }

const in_common = 500
const sender_count = 1_600

// One address may only sign up 600 members, but that count starts afresh at a restart.
const round_size = 525

fn main() {
  url = settings.url("URL") else panic("URL isn't set")
  var api = web.Client { site: web.site(url) }, server = start()
  (star, hub, ann, bo) = (join(api, "star"), join(api, "hub"), join(api, "ann"), join(api, "bo"))
  ann.befriend(bo)

  var friends = List<Member>()
  while friends.size < in_common + sender_count {
    friends += tasks.map_index(round_size, max_tasks: 4, at => join(api, "m{friends.size + at}"))
    _ = exec.stop(server, :kill, 0s)
    server = start()
  }

  for friend in friends { friend.befriend(hub) }
  for friend in friends[..in_common] { friend.befriend(star) }

  senders = friends[in_common..]
  tasks.cancel_when(
    () => tasks.each_index(sender_count, at => senders[at].write_to("star", "hello")),
    () => while tasks.sleep(100ms) is :woke {
      expect_prompt("a message to a friend", () => ann.write_to("bo", "hello")) catch e {
        if not tasks.is_canceled() { panic("a message to a friend was refused: {e}") }
      }
    },
  )

  expect_count(star, "/conversations?folder=inbox&limit=200", "conversations", 1_500)
  expect_count(star, "/conversations?folder=requests&limit=200", "conversations", 100)
  _ = exec.stop(server, :kill, 0s)
}
