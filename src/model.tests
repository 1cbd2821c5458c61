// Runs generated histories through the code, and through a plain model of the spec's words. The
// model calls nothing of the code's. Where several paths would do, it checks the code's choice.
import error
import server/saved_state { Tx }
import ./blocking
import ./conversations { Folder }
import ./friends { Relation }
import ./messaging
import ./pair { Pair }
import ./state { State }

const member_count = 8

type Member = Int where 0 <= it < member_count
type Days = Int where 1 <= it <= 60

type Step =
  | befriend(Member, Member)
  | ask(Member, Member)
  | unfriend(Member, Member)
  | write(Member, Member)
  | write_to_all(Member)
  | accept(Member, Member)
  | decline(Member, Member)
  | clear(Member)
  | report(Member, Member)
  | withdraw(Member, Member)
  | block(Member, Member)
  | unblock(Member, Member)
  | pass(Days)

data Hold { from: Int, to: Int, path: List<Int>, last_day: Int }

// Friendships and open conversations are listed in both directions, and the other sets have (who
// did it, to whom).
type Model {
  today: Int = 0,
  friends: Set<(Int, Int)> = Set(),
  ever_friends: Set<(Int, Int)> = Set(),
  asked: Set<(Int, Int)> = Set(),
  blocked: Set<(Int, Int)> = Set(),
  started: Set<(Int, Int)> = Set(),
  open: Set<(Int, Int)> = Set(),
  declined: Set<(Int, Int)> = Set(),
  cleared: Set<(Int, Int)> = Set(),
  reported: Set<(Int, Int)> = Set(),
  holds: List<Hold> = [],
}

fn links_of(path: [Int]) -> List<(Int, Int)> {
  List.filled_by(path.size - 1, at => (path[at], path[at + 1]))
}

fn Model.load(self, one: Int, other: Int) -> Int {
  @holds.sum(
    hold => links_of(hold.path).count(link => link == (one, other) or link == (other, one))
  )
}

fn Model.can_cross(self, one: Int, other: Int) -> Bool {
  @friends.has((one, other)) and @load(one, other) < 3
}

// The fewest friendships on a path that has room.
fn Model.distance(self, from: Int, to: Int) -> Int? {
  var reached: List<Int> = [from]
  for distance in 0..member_count {
    if reached.has(to) { return distance }
    nearer = copy reached
    for next in 0..member_count {
      if nearer.any(one => @can_cross(one, next)) { reached.push_unique(next) }
    }
  }

  none
}

fn Model.open_both_ways(edit self, one: Int, other: Int) {
  for link in [(one, other), (other, one)] {
    @open.add(link)
    @declined.swap_remove(link)
    @cleared.swap_remove(link)
  }
}

// Whether `member` has a conversation with `other` that isn't just a first message of their own.
fn Model.has_heard_from(self, member: Int, other: Int) -> Bool {
  @started.has((other, member)) or @open.has((member, other))
}

fn Model.may_accept(self, member: Int, sender: Int) -> Bool {
  @has_heard_from(member, sender)
    and not @reported.has((member, sender))
    and not @blocked.has((member, sender))
}

fn Model.may_decline(self, member: Int, sender: Int) -> Bool {
  @may_accept(member, sender) and not @open.has((member, sender))
}

fn Model.may_write(self, from: Int, to: Int) -> Bool {
  if from == to or @reported.has((from, to)) or @blocked.has((from, to)) { return false }
  not @started.has((from, to)) or @open.has((from, to)) or @friends.has((from, to))
}

fn Model.accept(edit self, member: Int, sender: Int) {
  @open_both_ways(member, sender)
  @holds.retain(hold => (hold.from, hold.to) != (sender, member))
}

fn Model.decline(edit self, member: Int, sender: Int) {
  @declined.add((member, sender))
  @holds.retain(hold => (hold.from, hold.to) != (sender, member))
}

fn Model.folder_of(self, member: Int, other: Int) -> Folder? {
  if not @started.has((member, other)) and not @started.has((other, member)) { return none }
  if @blocked.has((member, other)) { return :blocked }
  if @reported.has((member, other)) { return :spam }
  if @declined.has((member, other)) or @cleared.has((member, other)) { return :declined }
  if @open.has((member, other)) { return :inbox }
  if @started.has((member, other)) { return :sent }
  if @holds.any(hold => (hold.from, hold.to) == (other, member)) { return :inbox }
  :requests
}

// Returns how many it moved.
fn Model.clear(edit self, member: Int) -> Int {
  senders = List
    .filled_by(member_count, other => other)
    .filter(other => @folder_of(member, other) == :requests)
  for sender in senders { @cleared.add((member, sender)) }
  senders.size
}

fn Model.lists(self, member: Int, relation: Relation, other: Int) -> Bool {
  match relation {
    :friend => @friends.has((member, other))
    :outgoing => @asked.has((member, other))
    :incoming => @asked.has((other, member)) and not @blocked.has((member, other))
  }
}

type World { state: State = State {}, model: Model = Model {} }

fn World.tx(self, member: Int) -> Tx {
  saved_state.fake_tx("{member}", Moment.epoch() + 24h * @model.today)
}

// Makes a change as the store does, so one that fails leaves nothing. Returns whether it was saved.
fn World.change(
  edit self,
  member: Int,
  make_edit: fn(edit State, edit Tx) fails error.Error,
) -> Bool {
  var tx = @tx(member), after = copy @state
  make_edit(edit after, edit tx) catch _ { return false }
  saved_state.run_rules(@state, after, edit tx)
  expect tx.broken_rule is none
  @state = after
  true
}

fn World.write(edit self, from: Int, to: Int) {
  plan = messaging.plan_for(@state, "{from}", "{to}")
  expect messaging.limited_plan_for(@state, "{from}", "{to}", 1_000) == plan
  for max_names in [0, 3, 10] {
    expect (messaging.limited_plan_for(@state, "{from}", "{to}", max_names) else plan) == plan
  }

  before = copy @state
  is_sent = @change(from, (state, tx) => {
    _ = messaging.send(edit state, tx, "{to}", "hi", plan) catch messaging.StalePlan {} {
      panic("the plan is new")
    }
  })

  expect is_sent == @model.may_write(from, to)
  if not is_sent { return }
  if @model.started.has((to, from)) { return @model.accept(from, to) }

  @model.started.add((from, to))
  if @model.friends.has((from, to)) { @model.open_both_ways(from, to) }
  if @model.open.has((from, to)) { return }

  search = before.trust.search("{from}", "{to}", member => before.friends.of(member))
  distance = @model.distance(from, to)
  expect (search is :free(_)) == (distance is not none)
  expect @state.conversations.is_admitted(Pair.of("{from}", "{to}")) == (distance is not none)
  :free(names) = search else return
  path = names.map(name => name.to_int() else panic("a member's name is a number"))
  expect path.first() == from and path.last() == to and distance == path.size - 1
  expect links_of(path).all(((one, other)) => @model.can_cross(one, other))
  @model.holds.push(Hold { from, to, path, last_day: @model.today + 89 })
}

fn World.set_reported(edit self, member: Int, other: Int, is_reported: Bool) {
  is_saved =
    @change(member, (state, tx) => { state.conversations.set_reported(tx, "{other}", is_reported) })

  expect is_saved == @model.has_heard_from(member, other)
  @model.reported.swap_remove((member, other))
  if is_saved and is_reported { @model.reported.add((member, other)) }
}

fn World.ask(edit self, member: Int, other: Int) {
  is_saved = @change(member, (state, tx) => { _ = blocking.ask(edit state, tx, "{other}") })
  expect is_saved == (member != other and not @model.blocked.has((member, other)))
  if not is_saved or @model.friends.has((member, other)) { return }

  @model.asked.add((member, other))
  if not @model.asked.has((other, member)) { return }
  for link in [(member, other), (other, member)] {
    @model.asked.swap_remove(link)
    @model.friends.add(link)
    @model.ever_friends.add(link)
  }
}

fn World.set_blocked(edit self, member: Int, other: Int, is_blocked: Bool) {
  is_saved =
    @change(member, (state, tx) => blocking.set_blocked(edit state, tx, "{other}", is_blocked))
  expect is_saved == (member != other)
  @model.blocked.swap_remove((member, other))
  if not is_saved or not is_blocked { return }

  @model.blocked.add((member, other))
  @model.asked.swap_remove((member, other))
  for link in [(member, other), (other, member)] { @model.friends.swap_remove(link) }
}

fn World.take_step(edit self, step: Step) {
  match step {
    :befriend(one, other) => {
      @ask(one, other)
      @ask(other, one)
    }
    :ask(member, other) => @ask(member, other)
    :unfriend(one, other) => {
      _ = @change(one, (state, tx) => state.friends.end(tx, "{other}"))
      for link in [(one, other), (other, one)] {
        @model.friends.swap_remove(link)
        @model.asked.swap_remove(link)
      }
    }
    :write(from, to) => @write(from, to)
    :write_to_all(from) => for to in 0..member_count { @write(from, to) }
    :accept(member, sender) => {
      is_saved = @change(member, (state, tx) => messaging.accept(edit state, tx, "{sender}"))
      expect is_saved == @model.may_accept(member, sender)
      if is_saved { @model.accept(member, sender) }
    }
    :decline(member, sender) => {
      is_saved = @change(member, (state, tx) => messaging.decline(edit state, tx, "{sender}"))
      expect is_saved == @model.may_decline(member, sender)
      if is_saved { @model.decline(member, sender) }
    }
    :clear(member) => {
      expected = @model.clear(member)
      expect @change(member, (state, tx) => {
        expect state.conversations.count_requests("{member}") == expected
        first = state.conversations.clear_requests(tx, 2)
        expect first == min(expected, 2)
        expect first + state.conversations.clear_requests(tx, member_count) == expected
      })
    }
    :report(member, other) => @set_reported(member, other, true)
    :withdraw(member, other) => @set_reported(member, other, false)
    :block(member, other) => @set_blocked(member, other, true)
    :unblock(member, other) => @set_blocked(member, other, false)
    :pass(days) => {
      @model.today += days
      for hold in copy @model.holds {
        pair = Pair.of("{hold.from}", "{hold.to}")
        expect @change(-1, (state, tx) => messaging.expire(edit state, edit tx, pair))
      }

      today = @model.today
      @model.holds.retain(hold => today <= hold.last_day)
    }
  }
}

// Member i + 1 starts as a friend of one earlier member, so there are many narrow places.
fn world_of(parents: [Member; 7]) -> World {
  var world = World {}
  for at, parent in parents { world.take_step(:befriend(at + 1, parent % (at + 1))) }
  world
}

test "each friendship carries what the model says, and never more than three" (
  parents: [Member; 7],
  steps: List<Step>,
) {
  var world = world_of(parents)
  for step in steps {
    world.take_step(step)
    for one in 0..member_count {
      for other in 0..one {
        load = world.model.load(one, other)
        expect load <= 3 and world.state.trust.carried_by(Pair.of("{one}", "{other}")).size == load
      }
    }
  }
}

test "each folder has what the model says" (parents: [Member; 7], steps: List<Step>) {
  var world = world_of(parents)
  for member in [0, member_count - 1] { world.take_step(:write_to_all(member)) }
  for step in steps { world.take_step(step) }

  everyone = List.filled_by(member_count, member => member)
  for member in everyone {
    for folder in Folder.all {
      listed = world.state.conversations.in_folder("{member}", folder, "", 50).items
      expected = everyone.filter(other => world.model.folder_of(member, other) == folder)
      expect listed.map(summary => summary.other).sorted() == expected.map(other => "{other}")
      for summary in listed {
        other = summary.other.to_int() else panic("a member's name is a number")
        expect summary.is_declined
          == [(member, other), (other, member)].any(link => world.model.declined.has(link))
      }
    }
  }
}

test "each list of friends, requests or blocks has what the model says" (
  parents: [Member; 7],
  steps: List<Step>,
) {
  var world = world_of(parents)
  for member in 0..member_count { world.take_step(:ask(member, 0)) }
  for step in steps { world.take_step(step) }

  World { state, model } = world
  everyone = List.filled_by(member_count, member => member)
  for member in everyone {
    blocked = everyone.filter(other => model.blocked.has((member, other)))
    expect state.blocks.page("{member}", "", 50).items == blocked.map(other => "{other}")
    for relation in Relation.all {
      listed = state.friends.page("{member}", relation, state.blocks, "", 50).items
      expected = everyone.filter(other => model.lists(member, relation, other))
      expect listed == expected.map(other => "{other}")
    }
  }
}

// This looks only at inboxes, and not at reservations.
test "a crowd has at most three unanswered messages for each friendship that leads out of it" (
  parents: [Member; 7],
  steps: List<Step>,
) {
  var world = world_of(parents)
  for step in steps { world.take_step(step) }
  for member in 0..member_count { world.take_step(:write_to_all(member)) }

  var waiting = List<(Int, Int)>()
  for member in 0..member_count {
    for summary in world.state.conversations.in_folder("{member}", :inbox, "", 50).items {
      sender = summary.other.to_int() else panic("a member's name is a number")
      if not summary.is_open { waiting.push((sender, member)) }
    }
  }

  for crowd in 0..1 << member_count {
    ways_out = world.model.ever_friends.count(link => leads_out(crowd, link))
    expect waiting.count(message => leads_out(crowd, message)) <= 3 * ways_out
  }
}

// `crowd` has a bit for each member who is in it.
fn leads_out(crowd: Int, link: (Int, Int)) -> Bool {
  ((crowd >> link.0) & 1) == 1 and ((crowd >> link.1) & 1) == 0
}
