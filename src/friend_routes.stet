// The routes for making, listing and ending friendships.
import json { Json }
import server/http { Request, Response, SignedIn }
import server/verbs { Verbs }
import ./accounts { id_of, name_of }
import ./friends { Relation }
import ./paging { PageSize }
import ./state { database }

pub fn add_routes(edit router: http.Router<Text>) {
  router.read("GET /friends", list)
  router.write("PUT /friends/:name", ask)
  router.write("DELETE /friends/:name", end)
}

data Wanted is http.Query {
  relation: Relation = :friend,
  from: Text = "",
  limit: PageSize = paging.usual_size,
}

data Names { names: List<Text>, next: Text? }
Names is Json { writes_null = true }

fn list(caller: SignedIn<Text>, request: Request, wanted: Wanted) -> Names {
  page = database.read(request, state => {
    state.friends.page(caller.id, wanted.relation, wanted.from, wanted.limit)
  })

  everyone = database.members()
  Names { names: page.items.map(id => name_of(everyone, id)), next: page.next }
}

data Asked is Json { relation: Relation }

fn ask(caller: SignedIn<Text>, request: Request, name: Str) -> Response {
  database.write(request, caller, (state, tx) => {
    http.json_of(200, Asked { relation: state.friends.ask(tx, id_of(tx.members, name)) })
  })
}

fn end(caller: SignedIn<Text>, request: Request, name: Str) -> Response {
  database.write(request, caller, (state, tx) => {
    state.friends.end(tx, id_of(tx.members, name))
    http.empty(204)
  })
}
