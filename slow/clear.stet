// Checks on the built server that one call clears more than a whole batch of requests, for good.
// Its sign-ups take about a minute in the gate's build, so it isn't in test/. Run it like
// crowd.stet.
import exec
import settings
import tasks
import web
import /test/client { expect_count, join, start }

// One address may only sign up 600 members, but that count starts afresh at a restart.
const rounds = 9
const round_size = 560
const crowd_size = rounds * round_size

fn main() {
  url = settings.url("URL") else panic("URL isn't set")
  var api = web.Client { site: web.site(url) }, server = start()
  ann = join(api, "ann")
  for round in 0..rounds {
    fakes = tasks.map_index(round_size, max_tasks: 4, at => join(api, "fake{round}x{at}"))
    tasks.each_index(round_size, max_tasks: 200, at => fakes[at].write_to("ann", "hello"))
    _ = exec.stop(server, :kill, 0s)
    server = start()
  }

  cleared = ann.call("POST", "/requests/clear").at("cleared").int()
  if cleared != crowd_size { panic("{cleared} were cleared, and not {crowd_size}") }
  _ = exec.stop(server, :kill, 0s)
  server = start()

  expect_count(ann, "/conversations?folder=requests", "conversations", 0)
  expect_count(ann, "/conversations?folder=declined&limit=200", "conversations", crowd_size)
  _ = exec.stop(server, :kill, 0s)
}
