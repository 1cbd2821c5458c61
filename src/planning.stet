// Runs the search for a send's path, so that a long one neither changes the reply, nor shows in its
// time, nor holds up other members.
import tasks
import server/http
import server/slots
import ./messaging { Plan }
import ./state { database }

// How long a send may take in all. Its searches give up in time to leave some for saving it.
pub const time_limit = 30s

// Far longer than a search usually takes.
const planning_time = 250ms

// A search that reads this many names takes a millisecond or two.
const quick_search_names = 10_000

// Just under a request's own limit, which would end the request and not just its search.
const long_search_limits = tasks.Limits { memory: 240 << 20 }

// Each long search that's waiting is an open request, and the server only has room for so many.
const queue = slots.Limit { name: "queued searches", max_per_key: 64 }

// A stranger's first message takes `planning_time`, whatever its search finds. The wait comes
// before the change, since the sender can see when that's made.
pub fn first_plan(sender: Str, recipient: Str) -> Plan {
  if not messaging.needs_path(database.state(), sender, recipient) { return Plan.without_search() }
  in_planning_time(() => new_plan(sender, recipient))
}

// The sleep starts before the work. `tasks.sleep` won't do, since its rounding to a millisecond
// would show a short search.
fn in_planning_time<T: Owned>(work: fn() -> T) -> T {
  tasks.all(work, () => Timer.sleep(planning_time)).0
}

// Plans without the wait, as when a plan has gone stale. A second wait would tell the sender that
// they'd had a path and lost it.
pub fn new_plan(sender: Str, recipient: Str) -> Plan {
  quick = messaging.quick_plan_for(database.state(), sender, recipient, quick_search_names)
  if quick is some(plan) { return plan }
  in_turn(() => long_plan(sender, recipient)) else Plan.given_up()
}

// `database.read` won't do, since it fails the request if the server is busy or time runs out.
fn long_plan(sender: Str, recipient: Str) -> Plan {
  (state, time) = (database.state(), wait_left() + 4s)
  tasks.limit_waits(time, () => {
    tasks.isolated_yielding(
      long_search_limits,
      time,
      () => messaging.plan_for(state, sender, recipient),
    )
  }) catch why {
    Log.line("a search for a path was stopped: {why}")
    Plan.given_up()
  }
}

// Fake accounts can make their own searches as long as they like, so long ones run one at a time.
// Returns none if the turn doesn't come.
fn in_turn<T>(search: fn() -> T) -> T? {
  try slots.try_run(queue, "", () => {
    slots.run_when_free(
      "long searches",
      () => if wait_left() > 0s { 1 } else { none },
      wait_left(),
      search,
    )
  })
}

// How much longer this send may wait for a turn. A shutdown cancels it after about 8 seconds.
fn wait_left() -> Duration {
  max_wait = if http.is_draining() { 3s } else { 20s }
  max_wait - (time_limit - tasks.deadline_left())
}
