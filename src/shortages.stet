// The record, for moderators, of the friendships where trust has run out.
import server/store { Page }
import ./pair { Pair }

// A friendship is forgotten once it has held back nothing for this long.
const quiet_time = 720h  // 30 days

// How many first messages have gone to a requests folder because a friendship was full.
pub data Shortage { count: Int, first_at: Moment, last_at: Moment }

data ShortageIndexes { count: store.Index<Int>, member: store.Index<(Text, Int)>, quiet: store.Due }

ShortageIndexes is store.Indexes<Pair, Shortage> {
  fn add_keys(edit self, friendship: Pair, shortage: Shortage) {
    @count.add(shortage.count)
    @member.add((friendship.low, shortage.count))
    @member.add((friendship.high, shortage.count))
    @quiet.add(shortage.last_at + quiet_time)
  }
}

pub type Shortages {
  rows: store.Table<Pair, Shortage, store.InMemory, ShortageIndexes> = store.Table(),
}

pub Shortages is store.Tables

pub fn Shortages.new() -> Shortages { Shortages {} }

pub fn Shortages.record(edit self, now: Moment, friendship: Pair) {
  earlier = @rows.get(friendship) else Shortage { count: 0, first_at: now, last_at: now }
  @rows.put(friendship, Shortage { ..earlier, count: earlier.count + 1, last_at: now })
}

// Returns a page of friendships, starting with the one that has held back the most.
pub fn Shortages.worst(self, cursor: Str, limit: Int) -> Page<(Pair, Shortage)> {
  @rows
    .all_by(it => it.count)
    .reversed()
    .page(cursor, limit, (friendship, row) => (friendship, row))
}

// The same, of just the friendships that have `member` at one end.
pub fn Shortages.worst_of(self, member: Str, cursor: Str, limit: Int) -> Page<(Pair, Shortage)> {
  @rows
    .all_by(it => it.member)
    .under(member)
    .reversed()
    .page(cursor, limit, (friendship, row) => (friendship, row))
}

pub fn Shortages.quiet_times(self) -> store.Times<Pair> { @rows.times(it => it.quiet) }

pub fn Shortages.forget(edit self, friendship: Pair) { @rows.remove(friendship) }

// ## Rules

// Returns how much has been added to the counts of all the friendships together.
pub fn Shortages.counted_since(self, before: Shortages) -> i128 {
  @rows.total_change(before.rows, shortage => shortage.count)
}
