// Signing up, logging in and out, changing a password and removing a moderator.
import error
import json { Json }
import settings
import unicode
import server/account
import server/auth
import server/http { Anyone, NoLimit, Request, Response, SignedIn }
import server/marks
import server/members
import server/rules
import server/saved_state
import server/verbs { Verbs }
import ./state { State, database }

// Ordinary members have the role 0.
pub const moderator_role = 1

pub fn add_routes(edit router: http.Router<Text>) {
  router.write("POST /logout", log_out)
  router.write("POST /logout-all", log_out_everywhere)

  // These hash a password, so they get a longer time limit. server/members limits their rate.
  router.with(members.slow, group => {
    group.write("POST /join", join)
    group.write("POST /login", log_in)
    group.write("POST /password", replace_password)
  })
}

// Finds whose token a request has.
pub fn sign_in(request: http.SignInRequest) -> auth.SignIn<Text> {
  members.identify_caller(request, database.members())
}

// Routes name a member, and the stored data has their id. Fails with 404 if nobody has the name.
pub fn id_of(everyone: members.Members, name: Str) -> Text {
  error.found(everyone.by_name(name)).id
}

pub fn name_of(everyone: members.Members, id: Str) -> Text {
  everyone.get(id)?.name else panic("accounts are never removed")
}

// The library checks a token as a request's headers arrive, and again in each change. In between, a
// thief can hold the request open, so call this before using a token for anything but a change.
pub fn refuse_if_token_ended(caller: rules.Actor<Text>) {
  if not database.members().list_sessions(caller).any(session => session.is_current) {
    fail error.new(401, "sign in to do this", code: "bad_key")
  }
}

// Every route reads through this. It takes the State before it checks the token, so nothing that
// was saved after the token ended can show, even in a failure.
pub fn read_as<T: Copy + Owned>(
  caller: rules.Actor<Text>,
  request: Request,
  read: pure fn(State) -> T fails error.Error allowing marks.Rows,
) -> T {
  state = database.state()
  refuse_if_token_ended(caller)
  saved_state.read(request, state, read)
}

data Named is Json { name: Text }

fn join(_: Anyone<NoLimit>, request: Request) -> Response {
  members.sign_up_and_log_in(request, members.login_in(request, "name"), database, (_, member) => {
    // The library takes such a name for an unconfirmed address, which `id_of` would never find.
    error.check(not member.name.contains("@"), "a name can't contain @", code: "bad_name")
    http.json_of(201, Named { name: member.name })
  })
}

fn log_in(_: Anyone<NoLimit>, request: Request) -> Response {
  members.log_in_by_name(request, database)
}

fn log_out(caller: SignedIn<Text>, request: Request) -> Response {
  members.log_out(request, caller, database)
}

// This has to run each time, so it's a `change`, which a used idempotency key can't skip.
fn log_out_everywhere(caller: SignedIn<Text>) {
  database.change(caller, (_, tx) => {
    tx.allow_when_full()
    members.end_sessions(edit tx, caller.id, members.as_self(), database)
  })
}

fn replace_password(caller: SignedIn<Text>, request: Request) -> Response {
  old_password = account.password_in(request, "old_password")
  new_password = account.password_in(request, "new_password")
  members.new_password(request, caller, old_password, new_password, database, (_, member) => {
    refuse_name_as_password(request, member.name)
    http.json_of(200, Named { name: member.name })
  })
}

// The library only applies this rule to someone who's joining.
fn refuse_name_as_password(request: Request, name: Str) {
  // A password may have a NUL, which `text_in` refuses and no name has.
  typed = account.text_in(request, "new_password") catch error.Error { status: 400, .. } { return }
  is_name = unicode.name_key(typed) == unicode.name_key(name)
  error.check(not is_name, "the password can't be your name", code: "bad_password")
}

// Shuts out the moderator whom REMOVE_MODERATOR names. Their account stays, and so keeps the name
// taken. package.stet lets no code enable it again, or change its role.
pub fn remove_moderator(name: Str) {
  database.change(rules.no_caller(), (_, tx) => {
    member = tx.members.by_name(name)
      else fail settings.invalid("REMOVE_MODERATOR", "nobody has that name")
    if member.role < moderator_role {
      fail settings.invalid("REMOVE_MODERATOR", "that's an ordinary member, and not a moderator")
    }

    tx.allow_when_full()
    members.disable(edit tx, member.id, members.allowed_by_app(), database)
  })
}
