// The ids of two members, in a fixed order, so that it's the same key whichever is named first.
pub data Pair { low: Text, high: Text }
pub Pair is Ordered

pub fn Pair.of(one: Str, other: Str) -> Pair {
  claim result.has(one) and result.has(other) and result.low <= result.high
  claim every member: Text {
    if result.has(member) { member == one or member == other }
  }

  if one <= other { Pair { low: one, high: other } } else { Pair { low: other, high: one } }
}

pub fn Pair.has(self, member: Str) -> Bool { @low == member or @high == member }

// Returns whichever of the two isn't `member`.
pub fn Pair.other(self, member: Str) -> Str {
  require @has(member)

  if @low == member { @high } else { @low }
}

expect Pair.of("bo", "ann") == Pair.of("ann", "bo")
expect Pair.of("bo", "ann").other("bo") == "ann" and Pair.of("bo", "ann").other("ann") == "bo"
