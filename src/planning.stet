// Runs the search for a send's path, so that a long one neither shows in the reply's time nor holds
// up other members.
import error
import tasks
import server/http { Request }
import server/slots
import ./messaging { Plan }
import ./state { database }

// Far longer than a search usually takes.
const planning_time = 250ms

// A search that reads this many names takes a millisecond or two.
const quick_search_names = 10_000

// A stranger's first message takes `planning_time`, whatever its search finds. The wait comes
// before the change, since the sender can see when that's made.
pub fn first_plan(request: Request, sender: Str, recipient: Str) -> Plan {
  if not messaging.needs_path(database.state(), sender, recipient) { return Plan.without_search() }
  in_planning_time(() => new_plan(request, sender, recipient))
}

// The sleep starts first. One for just the time that's left would be rounded to a millisecond, and
// so show the rest.
fn in_planning_time<T: Owned, E>(work: fn() -> T fails E) -> T fails E {
  (done, _) = tasks.all(() => work(), () => tasks.sleep(planning_time))
  done
}

// This replaces a stale plan. It doesn't wait again, which would tell the sender that they'd had a
// path and lost it.
pub fn new_plan(request: Request, sender: Str, recipient: Str) -> Plan {
  messaging.quick_plan_for(database.state(), sender, recipient, quick_search_names)
    else slow_plan(request, sender, recipient)
}

// Fake accounts can make their own searches as long as they like, so long ones run one at a time.
fn slow_plan(request: Request, sender: Str, recipient: Str) -> Plan {
  slots.run_when_free("long searches", () => 1, 20s, () => {
    database.read(request, state => messaging.plan_for(state, sender, recipient))
  }) else fail error.with_retry_after(error.unavailable(code: "busy"), 20s)
}
