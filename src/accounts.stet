// Signing up and logging in.
import error
import json { Json }
import server/http { Anyone, NoLimit, Request, Response, SignedIn }
import server/members
import server/verbs { Verbs }
import ./state { database }

// Ordinary members have the role 0.
pub const moderator_role = 1

pub fn add_routes(edit router: http.Router<Text>) {
  router.write("POST /logout", log_out)

  // These hash a password, so they get a longer time limit. server/members limits their rate.
  router.with(members.slow, group => {
    group.write("POST /join", join)
    group.write("POST /login", log_in)
  })
}

// Routes name a member, and the stored data has their id. Fails with 404 if nobody has the name.
pub fn id_of(everyone: members.Members, name: Str) -> Text {
  error.found(everyone.by_name(name)).id
}

pub fn name_of(everyone: members.Members, id: Str) -> Text {
  everyone.get(id)?.name else panic("accounts are never removed")
}

data Joined is Json { name: Text }

fn join(_: Anyone<NoLimit>, request: Request) -> Response {
  members.sign_up_and_log_in(request, members.login_in(request, "name"), database, (_, member) => {
    // The library takes such a name for an unconfirmed address, which `id_of` would never find.
    error.check(not member.name.contains("@"), "a name can't contain @", code: "bad_name")
    http.json_of(201, Joined { name: member.name })
  })
}

fn log_in(_: Anyone<NoLimit>, request: Request) -> Response {
  members.log_in_by_name(request, database)
}

fn log_out(caller: SignedIn<Text>, request: Request) -> Response {
  members.log_out(request, caller, database)
}
