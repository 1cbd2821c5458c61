// Runs the search for a send's path, so that a long one neither shows in the reply's time nor holds
// up other members.
import error
import tasks
import server/http { Request }
import server/slots
import ./messaging { Plan }
import ./state { database }

// Far longer than a search usually takes.
const planning_time = 250ms

// A search that reads this many names takes a millisecond or two.
const quick_search_names = 10_000

// Each long search that's waiting is an open request, and the server only has room for so many.
const queue = slots.Limit { name: "queued searches", max_per_key: 64 }

// A stranger's first message takes `planning_time`, whatever its search finds. The wait comes
// before the change, since the sender can see when that's made.
pub fn first_plan(request: Request, sender: Str, recipient: Str) -> Plan {
  if not messaging.needs_path(database.state(), sender, recipient) { return Plan.without_search() }
  in_planning_time(() => new_plan(request, sender, recipient))
}

// The sleep starts before the work, and a failure waits for it too. `tasks.sleep` won't do, since
// its rounding to a millisecond would show a short search.
fn in_planning_time<T: Owned>(work: fn() -> T fails error.Error) -> T {
  (outcome, _) = tasks.all(
    () => Outcome<T>.done(work() catch e { return :failed(e) }),
    () => Timer.sleep(planning_time),
  )

  match take outcome {
    :done(value) => value
    :failed(e) => fail e
  }
}

type Outcome<T> = done(T) | failed(error.Error)

// Plans without the wait, as when a plan has gone stale. A second wait would tell the sender that
// they'd had a path and lost it.
pub fn new_plan(request: Request, sender: Str, recipient: Str) -> Plan {
  quick = messaging.quick_plan_for(database.state(), sender, recipient, quick_search_names)
  if quick is some(plan) { return plan }
  in_turn(() => database.read(request, state => messaging.plan_for(state, sender, recipient)))
}

// Fake accounts can make their own searches as long as they like, so long ones run one at a time.
fn in_turn<T>(search: fn() -> T fails error.Error) -> T {
  slots.try_run(queue, "", () => {
    slots.run_when_free("long searches", () => 1, 20s, search) else fail busy()
  }) else fail busy()
}

fn busy() -> error.Error { error.with_retry_after(error.unavailable(code: "busy"), 5s) }
