// A check of the built server, on real sockets and files, with the largest messages and pages.
import tasks
import ./client { Server, expect_count }

const largest_page = 200

fn main() {
  var server = Server.start()
  (ann, mal) = (server.join("ann"), server.join("mal"))
  ann.befriend(mal)

  // A crowd behind one friendship writes to Ann all at once, and Mal fills a page too.
  fakes = List.filled_by(largest_page + 3, at => server.join("fake{at}"))
  for fake in fakes { mal.befriend(fake) }
  longest = "😀".repeat(4_000)
  _ = tasks.map_index(fakes.size, at => fakes[at].write_to("ann", longest))

  // Each restart gives Mal a new allowance, and the last shows that it's all really on the disk.
  for _ in 0..4 {
    for _ in 0..largest_page / 4 { mal.write_to("ann", longest) }
    server.kill_and_restart()
  }

  expect_count(ann, "/conversations?folder=inbox", "conversations", 4)  // Mal and three fakes
  expect_count(ann, "/conversations?folder=requests&limit=200", "conversations", largest_page)
  expect_count(ann, "/conversations/mal/messages?limit=200", "messages", largest_page)
  expect_count(mal, "/friends?limit=200", "names", fakes.size + 1)

  // Ann declines the whole crowd, and then blocks it.
  for fake in fakes { ann.act("POST", "/conversations/{fake.name}/decline") }
  expect_count(ann, "/conversations?folder=declined&limit=200", "conversations", fakes.size)
  for fake in fakes { ann.act("PUT", "/blocks/{fake.name}") }
  server.kill_and_restart()

  expect_count(ann, "/blocks?limit=200", "names", fakes.size)
  expect_count(ann, "/conversations?folder=blocked&limit=200", "conversations", fakes.size)
  expect_count(ann, "/conversations?folder=declined", "conversations", 0)

  server.expect_clean_stop()
}
