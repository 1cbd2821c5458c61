// The units of trust that are reserved on each friendship.
//
// They're kept by the pair of members, apart from the friendship itself, so ending a friendship and
// making it again frees nothing.
import server/saved_state { Tx }
import server/store
import ./friends { Friends }
import ./pair { Pair }
import ./paths

// The units that one friendship has, for both directions together.
pub const capacity = 3

// How long a message keeps its units unless it's answered. It's the same whether it's ignored or
// reported, or a sender could tell which by testing when the units come free.
pub const hold_time = 2_160h  // 90 days

// The most friendships that a path may have. Each is a row to write while other writers wait, and
// fake accounts can line up as many as they like. Real people are seldom more than six apart.
pub const max_hops = 32

// The ids of the members that a first message passes, from its sender to its recipient.
pub type TrustPath = List<Text> where it.size >= 2

// What a new reservation needs. One that was saved before there was a limit may be longer.
pub type ShortPath = TrustPath where it.size - 1 <= max_hops

// One unit on each friendship of a path.
pub data Reservation { path: TrustPath, ends_at: Moment }

fn Reservation.sender(self) -> Str { @path[0] }
fn Reservation.recipient(self) -> Str { @path[@path.size - 1] }

// Returns the friendships that a path crosses.
pub fn hops(path: TrustPath) -> List<Pair> {
  claim result.size == path.size - 1
  claim every at, hop in result { hop == Pair.of(path[at], path[at + 1]) }

  List.filled_by(path.size - 1, at => Pair.of(path[at], path[at + 1]))
}

data ReservationIndexes { ends: store.Due }

ReservationIndexes is store.Indexes<Pair, Reservation> {
  fn add_keys(edit self, _ends: Pair, reservation: Reservation) { @ends.add(reservation.ends_at) }
}

// The keys of the reservations that one friendship carries. A row with too many can't be made.
data Carried { holders: List<Pair> } where holders.size <= capacity

pub type Trust {
  // By the two ends of the path, which is the key of their conversation too.
  reservations: store.Table<Pair, Reservation, store.InMemory, ReservationIndexes> = store.Table(),
  // By friendship. One that carries nothing has no row.
  carried: store.Table<Pair, Carried> = store.Table(),
}

pub Trust is store.Tables

pub fn Trust.new() -> Trust { Trust {} }

pub fn Trust.is_reserved_for(self, ends: Pair) -> Bool { @reservations.has(ends) }

// Returns the ends of each reservation that a friendship carries.
pub fn Trust.carried_by(self, friendship: Pair) -> List<Pair> {
  @carried.get(friendship)?.holders else []
}

pub fn Trust.has_room(self, friendship: Pair) -> Bool { @carried_by(friendship).size < capacity }

// `no_path` has the full friendships on a shortest path, which are none if there's no ShortPath.
pub type Search = free(ShortPath) | no_path(bottlenecks: List<Pair>)

// Looks for a shortest path on which every friendship has a unit to spare. It ignores the
// reservations at first, since that's quicker and usually settles it.
pub fn Trust.search<E>(
  self,
  sender: Str,
  recipient: Str,
  friends_of: fn(Str) -> List<Text> fails E,
) -> Search {
  direct =
    paths.shortest(sender, recipient, max_hops, friends_of, (_, _) => true) else return :no_path([])
  bottlenecks = hops(direct).filter(hop => not @has_room(hop))
  if bottlenecks.is_empty() { return :free(direct) }

  detour = paths.shortest(
    sender,
    recipient,
    max_hops,
    friends_of,
    (one, other) => @has_room(Pair.of(one, other)),
  )

  :free(detour else return :no_path(bottlenecks))
}

// Reserves a unit on each friendship of the path. Returns false, and reserves none, unless it's a
// path of friendships from the sender to `recipient` that all have room.
pub fn Trust.reserve(edit self, tx: Tx, friends: Friends, recipient: Str, path: ShortPath) -> Bool {
  claim if (old self).is_valid() { @is_valid() }
  claim if (old self).wastes_nothing() { @wastes_nothing() }
  claim result == (old self).can_carry(friends, tx.user_id, recipient, path)
  claim if result { @path_between(Pair.of(tx.user_id, recipient)) == path }

  sender = tx.user_id
  reservation = Reservation { path, ends_at: tx.now + hold_time }
  if reservation.sender() != sender or reservation.recipient() != recipient { return false }
  if not hops(path).all(hop => friends.are_friends(hop.low, hop.high) and @has_room(hop)) {
    return false
  }

  ends = Pair.of(sender, recipient)
  @reservations.insert(ends, reservation)
  for done, hop in hops(path) {
    invariant @keeps_places(old self, except: none)
    invariant every at in 0..done { @holders(Pair.of(path[at], path[at + 1])).has(ends) }
    invariant if (old self).wastes_nothing() { @wastes_nothing() }

    @take_place(hop, ends)
  }

  true
}

fn Trust.take_place(edit self, friendship: Pair, ends: Pair) {
  holders = @carried_by(friendship)
  if not holders.has(ends) {
    @carried.put(friendship, Carried { holders: holders + [ends] })
  }
}

fn Trust.give_up_place(edit self, friendship: Pair, ends: Pair) {
  holders = @carried_by(friendship).filter(holder => holder != ends)
  if holders.is_empty() {
    @carried.remove(friendship)
  } else {
    @carried.put(friendship, Carried { holders })
  }
}

fn Trust.free(edit self, ends: Pair, path: TrustPath) {
  proved require @path_between(ends) == path
  claim if (old self).is_valid() { @is_valid() }
  claim if (old self).wastes_nothing() { @wastes_nothing() }
  claim @has_freed(old self, ends)

  @reservations.remove(ends)
  for done, hop in hops(path) {
    invariant @keeps_places(old self, except: ends)
    invariant (old self).keeps_places(self, except: none)
    invariant every at in 0..done { not @holders(Pair.of(path[at], path[at + 1])).has(ends) }
    invariant if (old self).is_valid() {
      every friendship: Pair {
        @holders(friendship).size < capacity
          or not (old self).holders(friendship).has(ends)
          or @holders(friendship).has(ends)
      }
    }

    @give_up_place(hop, ends)
  }
}

// Frees the units of a message from `sender` to `recipient`, if it holds any.
pub fn Trust.release(edit self, sender: Str, recipient: Str) {
  ends = Pair.of(sender, recipient)
  reservation = @reservations.get(ends) else return
  if reservation.sender() == sender and reservation.recipient() == recipient {
    @free(ends, reservation.path)
  }
}

pub fn Trust.end_times(self) -> store.Times<Pair> { @reservations.times(it => it.ends) }

// Frees a reservation if its time is up, and returns whether it did.
pub fn Trust.expire(edit self, now: Moment, ends: Pair) -> Bool {
  reservation = @reservations.get(ends) else return false
  is_due = reservation.ends_at <= now
  if is_due { @free(ends, reservation.path) }
  is_due
}

// ## Rules

// Every reservation takes up one of the places on each friendship of its path, until it's freed.
pub fn Trust.is_counted(self, before: Trust) -> Bool {
  takes_places = @reservations.all_changes(before.reservations, (ends, _, new_row) => {
    reservation = new_row else return true
    hops(reservation.path).all(hop => @carried_by(hop).has(ends))
  })

  keeps_places = @carried.all_changes(before.carried, (friendship, _, _) => {
    before.carried_by(friendship)
      .all(ends => @carried_by(friendship).has(ends) or not @is_reserved_for(ends))
  })

  takes_places and keeps_places
}

// A reservation is made by its sender, along friendships that lead to its recipient. It's made
// for the whole of `hold_time`, and is never edited.
pub fn Trust.follows_friendships(self, before: Trust, friends: Friends, tx: Tx) -> Bool {
  @reservations.all_changes(before.reservations, (ends, old_row, new_row) => {
    reservation = new_row else return true
    old_row is none
      and reservation.sender() == tx.user_id
      and ends == Pair.of(tx.user_id, reservation.recipient())
      and reservation.ends_at == tx.now + hold_time
      and hops(reservation.path).all(hop => friends.are_friends(hop.low, hop.high))
  })
}

// A new reservation crosses at most `max_hops` friendships.
pub fn Trust.has_short_paths(self, before: Trust) -> Bool {
  @reservations.all_changes(before.reservations, (_, _, new_row) => {
    reservation = new_row else return true
    reservation.path.size - 1 <= max_hops
  })
}

// A reservation is freed before its time only by its recipient, once `has_answered` is true of its
// sender.
pub fn Trust.is_freed_rightly(self, before: Trust, tx: Tx, has_answered: fn(Str) -> Bool) -> Bool {
  @reservations.all_old_rows(before.reservations, reservation => {
    reservation.ends_at <= tx.now
      or (reservation.recipient() == tx.user_id and has_answered(reservation.sender()))
  })
}

// Whether `rule` is true of the ends of each reservation that has been made or freed.
pub fn Trust.all_changed(self, before: Trust, rule: fn(Pair) -> Bool) -> Bool {
  @reservations.all_changes(before.reservations, (ends, _, _) => rule(ends))
}

// ## For proofs

// `is_reserved_for`, for claims.
pub spec fn Trust.reserves_for(self, ends: Pair) -> Bool { @reservations.row(ends) is not none }

// `carried_by`, for claims.
pub spec fn Trust.holders(self, friendship: Pair) -> [Pair] {
  claim result.size <= capacity

  if @carried.row(friendship) is some(row) { row.holders } else { [] }
}

spec fn Trust.keeps_places(self, before: Trust, except: Pair?) -> Bool {
  every friendship: Pair {
    every ends in before.holders(friendship) {
      some(ends) == except or @holders(friendship).has(ends)
    }
  }
}

// The path of the reservation between two members, which is empty if they have none.
pub spec fn Trust.path_between(self, ends: Pair) -> [Text] {
  if @reservations.row(ends) is some(row) { row.path } else { [] }
}

pub spec fn Trust.end_of(self, ends: Pair) -> Moment? { @reservations.row(ends)?.ends_at }

// Whether the path of the reservation between `ends` crosses a friendship, in either direction.
pub spec fn Trust.crosses(self, ends: Pair, friendship: Pair) -> Bool {
  path = @path_between(ends)
  any at in 0..path.size - 1 { Pair.of(path[at], path[at + 1]) == friendship }
}

// Whether this is a path of friendships between the two, which all have a unit to spare.
pub spec fn Trust.can_carry(
  self,
  friends: Friends,
  sender: Str,
  recipient: Str,
  path: TrustPath,
) -> Bool {
  path[0] == sender and path[path.size - 1] == recipient and every at in 0..path.size - 1 {
    hop = Pair.of(path[at], path[at + 1])
    friends.are_friends(hop.low, hop.high) and @holders(hop).size < 3
  }
}

// A place on a friendship is only ever taken up by a reservation that crosses it. So no unit is
// lost, or stays tied up after its reservation has ended.
pub spec fn Trust.wastes_nothing(self) -> Bool {
  every friendship: Pair {
    every ends in @holders(friendship) { @crosses(ends, friendship) }
  }
}

// The reservation between `ends` is gone, and each friendship that it crossed has a unit to spare.
pub spec fn Trust.has_freed(self, before: Trust, ends: Pair) -> Bool {
  not @reserves_for(ends)
    and if before.is_valid() {
      every friendship: Pair {
        if before.crosses(ends, friendship) { @holders(friendship).size < capacity }
      }
    }
}

// Each reservation is kept under its two ends, and has a place on every friendship of its path.
pub spec fn Trust.is_valid(self) -> Bool {
  every ends: Pair {
    if @reservations.row(ends) is some(row) {
      ends == Pair.of(row.sender(), row.recipient()) and every at in 0..row.path.size - 1 {
        @holders(Pair.of(row.path[at], row.path[at + 1])).has(ends)
      }
    }
  }
}
