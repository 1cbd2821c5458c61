// The routes for making friends.
import server/http { Request, Response, SignedIn }
import server/verbs { Verbs }
import ./accounts { id_of }
import ./state { database }

pub fn add_routes(edit router: http.Router<Text>) { router.write("PUT /friends/:name", ask) }

fn ask(caller: SignedIn<Text>, request: Request, name: Str) -> Response {
  database.write(request, caller, (state, tx) => {
    state.friends.ask(tx, id_of(tx.members, name))
    http.empty(204)
  })
}
