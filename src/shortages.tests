// There are few members, so that counts tie, and some ids begin with others.
const ids: List<Text> = ["a", "ab", "abc", "b", "c"]

type Who = Int where 0 <= it < 5
type Step = record(Who, Who) | forget(Who, Who)
type Limit = Int where 1 <= it <= 5

test "a member's pages have just their rows of the whole list, in its order" (
  steps: List<Step>,
  limit: Limit,
) {
  var shortages = Shortages()
  for step in steps {
    match step {
      :record(one, other) => if one != other {
        shortages.record(Moment.epoch(), Pair.of(ids[one], ids[other]))
      }
      :forget(one, other) => shortages.forget(Pair.of(ids[one], ids[other]))
    }
  }

  whole = shortages.worst("", 200).items
  for member in ids {
    var rows = List<(Pair, Shortage)>(), cursor: Text? = ""
    while cursor is some(from) {
      page = shortages.worst_of(member, from, limit)
      expect page.items.size == limit or (page.items.size < limit and page.next is none)
      rows.extend(page.items)
      cursor = page.next
    }

    expect rows == whole.filter(((friendship, _)) => friendship.has(member))
  }
}
