// The routes for making, listing and ending friendships and blocks.
import json { Json }
import server/http { Request, Response, SignedIn }
import server/rules
import server/store { Page }
import server/verbs { Verbs }
import ./accounts { id_of, name_of, read_as }
import ./blocking
import ./blocks { Blocks }
import ./friends { Relation }
import ./paging { PageQuery, PageSize }
import ./state { database }

pub fn add_routes(edit router: http.Router<Text>) {
  router.read("GET /friends", list)
  router.write("PUT /friends/:name", ask)
  router.write("DELETE /friends/:name", end)
  router.read("GET /blocks", list_blocks)
  router.write("PUT /blocks/:name", block)
  router.write("DELETE /blocks/:name", unblock)
}

data FriendsQuery is http.Query {
  relation: Relation = :friend,
  from: Text = "",
  limit: PageSize = paging.usual_size,
}

data Names { names: List<Text>, next: Text? }
Names is Json { writes_null = true }

fn names_in(page: Page<Text>) -> Names {
  everyone = database.members()
  Names { names: page.items.map(id => name_of(everyone, id)), next: page.next }
}

fn list(caller: SignedIn<Text>, request: Request, query: FriendsQuery) -> Names {
  page = read_as(rules.caller(caller), request, state => {
    state.friends.page(caller.id, query.relation, state.blocks, query.from, query.limit)
  })

  names_in(page)
}

data Asked is Json { relation: Relation }

fn ask(caller: SignedIn<Text>, request: Request, name: Str) -> Response {
  database.write(request, caller, (state, tx) => {
    http.json_of(200, Asked { relation: blocking.ask(edit state, tx, id_of(tx.members, name)) })
  })
}

fn end(caller: SignedIn<Text>, request: Request, name: Str) -> Response {
  database.write(request, caller, (state, tx) => {
    state.friends.end(tx, id_of(tx.members, name))
    http.empty(204)
  })
}

fn list_blocks(caller: SignedIn<Text>, request: Request, query: PageQuery) -> Names {
  claim before Blocks.page(_, member, _, _) { member == caller.id }

  names_in(
    read_as(
      rules.caller(caller),
      request,
      state => state.blocks.page(caller.id, query.from, query.limit),
    )
  )
}

fn block(caller: SignedIn<Text>, request: Request, name: Str) -> Response {
  set_blocked(caller, request, name, true)
}

fn unblock(caller: SignedIn<Text>, request: Request, name: Str) -> Response {
  set_blocked(caller, request, name, false)
}

fn set_blocked(caller: SignedIn<Text>, request: Request, name: Str, is_blocked: Bool) -> Response {
  database.write(request, caller, (state, tx) => {
    blocking.set_blocked(edit state, tx, id_of(tx.members, name), is_blocked)
    http.empty(204)
  })
}
