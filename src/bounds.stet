// Proofs of the spec's two bounds. Nothing calls this code. What they require of the State is true
// of a new server and is kept by every change, as state.stet proves.
import ./pair { Pair }
import ./state { State }
import ./trust { Trust }

// No friendship carries more than three reservations.
pub proof fn friendship_is_bounded(reserved: Trust, friendship: Pair, carried: [Pair]) {
  require reserved.is_valid()
  require carried.all_distinct(ends => ends)
  require every ends in carried { reserved.crosses(ends, friendship) }
  claim carried.size <= 3

  pigeonhole(carried, ends => ends, reserved.holders(friendship))
}

// Whether just one of the two is in the crowd.
spec fn leads_out(crowd: [Text], pair: Pair) -> Bool { crowd.has(pair.low) != crowd.has(pair.high) }

// However many accounts a crowd has, at most three of its first messages wait in inboxes for each
// friendship that leads out of it. `ways_out` has to list those that reservations cross, so it
// includes one that has ended until its units come free.
pub proof fn crowd_is_bounded(state: State, crowd: [Text], ways_out: [Pair], waiting: [Pair]) {
  require state.trust.is_valid(), state.is_all_backed()
  require waiting.all_distinct(ends => ends)
  require every ends in waiting { leads_out(crowd, ends) and state.conversations.admits(ends) }
  require every ends in waiting {
    every way: Pair {
      if leads_out(crowd, way) and state.trust.crosses(ends, way) { ways_out.has(way) }
    }
  }

  claim waiting.size <= 3 * ways_out.size

  // Each message has a place of its own on one of those friendships.
  places = all_holders(state.trust, ways_out)
  prove every ends in waiting { places.has(ends) } by {
    crosses_a_way_out(state.trust, crowd, ends)
  }

  pigeonhole(waiting, ends => ends, places)
}

spec fn all_holders(reserved: Trust, ways: [Pair]) -> [Pair] {
  claim result.size <= 3 * ways.size
  claim every way in ways {
    every ends in reserved.holders(way) { result.has(ends) }
  }

  last = ways.last() else return []
  all_holders(reserved, ways[..ways.size - 1]) + reserved.holders(last)
}

// A path that has one end in the crowd and the other outside has to cross its edge somewhere.
proof fn crosses_a_way_out(reserved: Trust, crowd: [Text], ends: Pair) {
  require reserved.is_valid(), reserved.reserves_for(ends), leads_out(crowd, ends)
  claim any way: Pair {
    leads_out(crowd, way) and reserved.crosses(ends, way) and reserved.holders(way).has(ends)
  }
}
