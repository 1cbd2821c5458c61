// The search for a path between two members.

// One end's half of the search. `came_from` has everyone it has reached, each with the neighbor who
// is one step nearer that end, and `frontier` has those who are farthest from it.
type Half { came_from: Map<Text, Text?>, frontier: List<Text> }

fn Half.new(end: Str) -> Half {
  var half = Half { came_from: Map(), frontier: [end] }
  half.came_from[end] = none
  half
}

// Goes one step farther, and stops at the first member whom the other half has reached too.
fn Half.advance<E>(
  edit self,
  other: Half,
  neighbors: fn(Str) -> List<Text> fails E,
  may_cross: fn(Str, Str) -> Bool,
) -> Text? {
  for member in replace(edit @frontier, []) {
    for neighbor in neighbors(member) {
      if @came_from.has(neighbor) or not may_cross(member, neighbor) { continue }
      @came_from[neighbor] = some(member)
      if other.came_from.has(neighbor) { return neighbor }
      @frontier.push(neighbor)
    }
  }

  none
}

// Returns the members after `member` on the way back to this half's end.
fn Half.way_back(self, member: Str) -> List<Text> {
  var way = List<Text>()
  while @came_from[way.last() else member] is some(previous) { way.push(previous) }
  way
}

// Returns a path with the fewest steps, including both ends, or none if there isn't one within
// `max_steps`. Both functions have to give the same answer in either direction.
//
// It searches from both ends, always on the side with fewer members to visit. So it sees little of
// a large network, and gives up quickly if either end is cut off.
pub fn shortest<E>(
  start: Str,
  goal: Str,
  max_steps: Size,
  neighbors: fn(Str) -> List<Text> fails E,
  may_cross: fn(Str, Str) -> Bool,
) -> List<Text>? {
  require start != goal

  var near = Half(start), far = Half(goal)
  for _ in 0..max_steps {
    if near.frontier.is_empty() or far.frontier.is_empty() { break }
    met = if near.frontier.size <= far.frontier.size {
      near.advance(far, neighbors, may_cross)
    } else {
      far.advance(near, neighbors, may_cross)
    }

    if met is some(middle) {
      return near.way_back(middle).reversed() + [middle] + far.way_back(middle)
    }
  }

  none
}
