// Runs the search for a send's path, so that it neither changes the reply, nor shows in its time,
// nor holds up other members.
import error
import tasks
import server/http { Response }
import server/slots
import ./messaging { Plan }
import ./state { State, database }

// A send's searches give up in time to leave enough of this for saving it.
const time_limit = 10m

// For the route that sends. A request may use 40 times its `cpu` in all, which outlasts any search.
pub const limits = http.Options { time_limit, cpu: 1s }

// Far longer than a search usually takes.
const planning_time = 250ms

// A search that reads this many names takes well under a millisecond, and needs no turn.
const tiny_search_names = 1_000

// One that reads this many takes a few milliseconds. Any more, and it's long.
const quick_search_names = 10_000

// Just under a request's own limit, which would end the request and not just its search.
const long_search_limits = tasks.Limits { memory: 240 << 20 }

// The searches that take turns. Other writers wait for those that are made in a change, and it
// takes several of those at once to share a sync of the disk.
table Queue | key: Literal          | at_once: Int | max_wait: Duration {
  quick     | "quick searches"      | 4            | 9m
  in_change | "searches in changes" | 8            | 9m
  long      | "long searches"       | 1            | 20s
}

// Each long search that's waiting is an open request, and the server only has room for so many.
const long_queue_room = slots.Limit { name: "queued searches", max_per_key: 64 }

// Gives a change the plan that was made beforehand, or with none, makes a quick one on the spot.
pub type Planner { made: Plan? }

pub fn Planner.plan(self, state: State, sender: Str, recipient: Str) -> Plan {
  @made
    else messaging.quick_plan_for(state, sender, recipient, quick_search_names)
    else Plan.without_search()
}

// Plans a message, and has `save` make its change, which returns none if the plan was stale.
//
// Messages that are sent at once plan the same path, and would all lose the next one together too.
// So each later search is made where the others can't overtake it. It has no `planning_time`, since
// a second wait would tell the sender that they'd had a path and lost it.
pub fn plan_and_save(
  sender: Str,
  recipient: Str,
  save: fn(Planner) -> Response? fails error.Error,
) -> Response {
  if save(Planner { made: first_plan(sender, recipient) }) is some(reply) { return reply }
  if in_turn(:in_change, () => save(Planner { made: none })) is some(some(reply)) { return reply }

  // The search is too long for a change, so it keeps its turn until the message is saved.
  while in_long_turn(() => save(Planner { made: long_plan(sender, recipient) })) is some(outcome) {
    if outcome is some(reply) { return reply }
  }

  save(Planner { made: Plan.given_up() }) else panic("a plan with no path is never stale")
}

// A stranger's first message takes `planning_time`, whatever its search finds. The wait comes
// before the change, since the sender can see when that's made.
fn first_plan(sender: Str, recipient: Str) -> Plan {
  if not messaging.needs_path(database.state(), sender, recipient) { return Plan.without_search() }
  in_planning_time(() => new_plan(sender, recipient))
}

// The sleep starts before the work. `tasks.sleep` won't do, since its rounding to a millisecond
// would show a short search.
fn in_planning_time<T: Owned>(work: fn() -> T) -> T {
  tasks.all(work, () => Timer.sleep(planning_time)).0
}

fn new_plan(sender: Str, recipient: Str) -> Plan {
  tiny = messaging.quick_plan_for(database.state(), sender, recipient, tiny_search_names)
  if tiny is some(plan) { return plan }

  quick = in_turn(:quick, () => {
    // This lets the core's other requests go first, and its other searches join the queue.
    _ = tasks.sleep(0s)
    messaging.quick_plan_for(database.state(), sender, recipient, quick_search_names)
  })

  if quick is some(some(plan)) { return plan }
  in_long_turn(() => long_plan(sender, recipient)) else Plan.given_up()
}

// `database.read` won't do, since it fails the request if the server is busy or time runs out.
fn long_plan(sender: Str, recipient: Str) -> Plan {
  (state, time) = (database.state(), Queue.long.wait_left() + 4s)
  tasks.limit_waits(time, () => {
    tasks.isolated_yielding(
      long_search_limits,
      time,
      () => messaging.plan_for(state, sender, recipient),
    )
  }) catch why {
    Log.line("a search for a path was stopped: {why}")
    Plan.given_up()
  }
}

// Fake accounts can make their own searches as long as they like, so long ones run one at a time.
fn in_long_turn<T, E>(work: fn() -> T fails E) -> T? {
  try slots.try_run(long_queue_room, "", () => in_turn(:long, work))
}

// Returns none if the turn doesn't come.
fn in_turn<T, E>(queue: Queue, work: fn() -> T fails E) -> T? {
  slots.run_when_free(
    queue.key,
    () => if queue.wait_left() > 0s { queue.at_once } else { none },
    queue.wait_left(),
    work,
  )
}

// How much longer this send may wait for a turn. A shutdown cancels it after about 8 seconds.
fn Queue.wait_left(self) -> Duration {
  max_wait = if http.is_draining() { 3s } else { @max_wait }
  max_wait - (time_limit - tasks.deadline_left())
}
