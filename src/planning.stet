// Runs the search for a send's path, so that it neither changes the reply, nor shows in its time,
// nor holds up other members.
//
// A search is short if it reads at most `short_search_names` names from lists of friends, and
// otherwise long. The only way to tell is to try it with that limit.
import error
import tasks
import server/http { Response }
import server/slots
import ./messaging { Plan }
import ./state { State, database }

// A send's searches give up in time to leave enough of this for saving it.
const time_limit = 10m

// For the route that sends. A request may use 40 times its `cpu` in all, which outlasts any search.
pub const limits = http.Options { time_limit, cpu: 1s }

// Where the change that saves a message gets its plan.
pub type PlanSource = made_earlier(Plan) | short_search_in_change

pub fn PlanSource.plan(self, state: State, sender: Str, recipient: Str) -> Plan {
  match self {
    :made_earlier(plan) => plan
    :short_search_in_change =>
      messaging.limited_plan_for(state, sender, recipient, short_search_names) else Plan.postponed()
  }
}

// Makes the change that saves a message, and returns none if its plan was stale.
pub type Save = fn(PlanSource) -> Response? fails error.Error

// ## Saving

// Plans a message and saves it. Each step is only taken if those before it saved nothing.
//
// Only the first has a `planning_time`, since a second wait would tell the sender that they'd had a
// path and lost it.
pub fn plan_and_save(sender: Str, recipient: Str, save: Save) -> Response {
  // 1. Search before the change, so that other writers needn't wait. This is nearly always enough.
  if save(:made_earlier(first_plan(sender, recipient))) is some(reply) { return reply }

  // 2. That plan went stale. Messages that are sent at once plan the same path, and would all lose
  // the next one together too. So search in the change, where the others can't overtake it.
  if save_with_short_search(save) is some(reply) { return reply }

  // 3. That search was too long for a change, or got no turn.
  if save_with_long_search(sender, recipient, save) is some(reply) { return reply }

  // 4. The long one got no turn. A refusal would show that, so the message waits in requests.
  save(:made_earlier(Plan.given_up())) else panic("a plan with no path is never stale")
}

fn save_with_short_search(save: Save) -> Response? {
  try in_turn(:in_change, () => save(:short_search_in_change))
}

// The search keeps its turn until the message is saved, so no other long one can take its path. A
// short one still can, so this goes on for as long as it gets a turn.
fn save_with_long_search(sender: Str, recipient: Str, save: Save) -> Response? {
  loop {
    saved = try in_long_turn(() => save(:made_earlier(long_plan(sender, recipient))))
    if saved is some(reply) { return reply }
  }
}

// ## Searching

// Far longer than a search usually takes.
const planning_time = 250ms

// Reading this many names takes a few milliseconds.
const short_search_names = 10_000

// Reading this many takes well under a millisecond, and so needs no turn.
const names_without_turn = 1_000

// A long search is stopped this long after its message came, including any wait for its turn.
const long_search_deadline = Deadline { usual: 24s, at_shutdown: 7s }

// Just under a request's own limit, which would end the request and not just its search.
const long_search_limits = tasks.Limits { memory: 240 << 20 }

// A stranger's first message takes `planning_time`, whatever its search finds. The wait comes
// before the change, since the sender can see when that's made.
fn first_plan(sender: Str, recipient: Str) -> Plan {
  if not messaging.needs_path(database.state(), sender, recipient) { return Plan.no_path_needed() }

  // Each search starts afresh, and may read more than the one before, but has longer to wait.
  in_planning_time(() => {
    plan_without_turn(sender, recipient)
      else short_plan_in_turn(sender, recipient)
      else in_long_turn(() => long_plan(sender, recipient))
      else Plan.given_up()
  })
}

// The sleep starts before the work. `tasks.sleep` won't do, since its rounding to a millisecond
// would show a short search.
fn in_planning_time<T: Owned>(work: fn() -> T) -> T {
  tasks.all(work, () => Timer.sleep(planning_time)).0
}

// Returns none if the search has to read more than `names_without_turn`.
fn plan_without_turn(sender: Str, recipient: Str) -> Plan? {
  messaging.limited_plan_for(database.state(), sender, recipient, names_without_turn)
}

// Returns none if the search is long, or gets no turn. Even short ones have to take turns, since
// hundreds in a row would hold up every core.
fn short_plan_in_turn(sender: Str, recipient: Str) -> Plan? {
  try in_turn(:short, () => {
    // This lets the core's other requests go first, and its other searches join the queue.
    _ = tasks.sleep(0s)
    messaging.limited_plan_for(database.state(), sender, recipient, short_search_names)
  })
}

// Call this in a long turn. `database.read` won't do, since it fails the request if the server is
// busy or time runs out.
fn long_plan(sender: Str, recipient: Str) -> Plan {
  (state, time) = (database.state(), long_search_deadline.time_left())
  tasks.limit_waits(time, () => {
    tasks.isolated_yielding(
      long_search_limits,
      time,
      () => messaging.plan_for(state, sender, recipient),
    )
  }) catch why {
    Log.line("a search for a path was stopped: {why}")
    Plan.given_up()
  }
}

// ## Taking turns

// The searches that take turns. Other writers wait for those that are made in a change, and it
// takes several of those at once to share a sync of the disk.
table Queue | key: Literal          | at_once: Int | max_wait: Duration {
  short     | "short searches"      | 4            | 9m
  in_change | "searches in changes" | 8            | 9m
  long      | "long searches"       | 1            | 20s
}

// Each long search that's waiting is an open request, and the server only has room for so many.
const long_queue_room = slots.Limit { name: "queued searches", max_per_key: 64 }

// Fake accounts can make their own searches as long as they like, so long ones run one at a time.
// Returns none if the queue is full, or the turn doesn't come.
fn in_long_turn<T, E>(work: fn() -> T fails E) -> T? {
  try slots.try_run(long_queue_room, "", () => in_turn(:long, work))
}

// Returns none if the turn doesn't come.
fn in_turn<T, E>(queue: Queue, work: fn() -> T fails E) -> T? {
  deadline = Deadline { usual: queue.max_wait, at_shutdown: 3s }
  slots.run_when_free(
    queue.key,
    () => if deadline.time_left() > 0s { queue.at_once } else { none },
    deadline.time_left(),
    work,
  )
}

// Both are counted from when the message came. A shutdown cancels a send after about 8 seconds, and
// it has to be saved by then.
data Deadline { usual: Duration, at_shutdown: Duration }

fn Deadline.time_left(self) -> Duration {
  time_taken = time_limit - tasks.deadline_left()
  allowed = if http.is_draining() { @at_shutdown } else { @usual }
  allowed - time_taken
}
