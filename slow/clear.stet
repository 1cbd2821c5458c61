// Checks on the built server that one call clears more than a whole batch of requests, for good.
// Its sign-ups take about a minute in the gate's build, so it isn't in test/. Run it like
// crowd.stet.
import tasks
import /test/client { Server, expect_count }

const crowd_size = 5_040

fn main() {
  var server = Server.start()
  ann = server.join("ann")
  fakes = server.join_crowd("fake", crowd_size)
  tasks.each_index(crowd_size, max_tasks: 200, at => fakes[at].write_to("ann", "hello"))
  server.kill_and_restart()

  cleared = ann.call("POST", "/requests/clear").at("cleared").int()
  if cleared != crowd_size { panic("{cleared} were cleared, and not {crowd_size}") }
  server.kill_and_restart()

  expect_count(ann, "/conversations?folder=requests", "conversations", 0)
  expect_count(ann, "/conversations?folder=declined&limit=200", "conversations", crowd_size)
  server.kill()
}
