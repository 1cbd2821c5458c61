// What moderators see. It's counts for each friendship, and never a message or a path.
import json { Json }
import server/http { Request, Staff }
import server/jobs
import server/rules
import server/saved_state { Tx }
import server/verbs { Verbs }
import ./accounts { id_of, name_of, read_as }
import ./paging { PageSize }
import ./pair { Pair }
import ./shortages { Shortage }
import ./state { State, database }
import ./trust

pub fn add_routes(edit router: http.Router<Text>) {
  // This module may read the secrets, so all of its routes are for moderators.
  claim before http.Router.adds(_, route, _) { route.entry is :staff }

  router.read("GET /moderation/shortages", list_shortages)
  router.background(() => jobs.when_due(database, state => state.shortages.quiet_times(), forget))
}

fn forget(edit state: State, edit _tx: Tx, friendship: Pair) { state.shortages.forget(friendship) }

// A friendship's units that are reserved now, and how many of those are for reported messages.
data Units { capacity: Int, reserved: Int, reported: Int }

fn units_on(state: State, friendship: Pair) -> Units {
  carried = state.trust.carried_by(friendship)
  reported = carried.count(pair => state.conversations.is_reported_by_recipient(pair))
  Units { capacity: trust.capacity, reserved: carried.size, reported }
}

data ShortagesQuery is http.Query {
  member: Text?,
  from: Text = "",
  limit: PageSize = paging.usual_size,
}

data ShortageView {
  between: List<Text>,
  held_back: Int,
  first_at: Moment,
  last_at: Moment,
  units: Units,
}

data ShortageList { shortages: List<ShortageView>, next: Text? }
ShortageList is Json { writes_null = true }

fn list_shortages(caller: Staff<Text>, request: Request, query: ShortagesQuery) -> ShortageList {
  member = query.member.map(name => id_of(database.members(), name))
  (rows, next) = read_as(rules.staff(caller), request, state => {
    page = match member {
      some(id) => state.shortages.worst_of(id, query.from, query.limit)
      none => state.shortages.worst(query.from, query.limit)
    }

    (page.items.map(((pair, shortage)) => (pair, shortage, units_on(state, pair))), page.next)
  })

  everyone = database.members()
  views = rows.map(((pair, shortage, units)) => {
    names: List<Text> = [name_of(everyone, pair.low), name_of(everyone, pair.high)]
    Shortage { count, first_at, last_at } = shortage
    ShortageView { between: names.sorted(), held_back: count, first_at, last_at, units }
  })

  ShortageList { shortages: views, next }
}
