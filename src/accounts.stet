// Inviting, joining and logging in. An account can't be deleted or renamed, since other people's
// disputes name it.
import codec
import error
import json { Json }
import sha256
import server/account
import server/http { Anyone, Created, NoLimit, Reply, Request, Response, SignedIn }
import server/members
import server/saved_state { Draft, Tx }
import server/verbs { Verbs }
import ./names
import ./state { CodeHash, State, database, not_invited, operator_role }

pub fn add_routes(edit router: http.Router<Text>) {
  router.write("POST /invitations", invite)
  router.write("POST /logout", log_out)

  // These hash a password, so they get a longer time limit.
  router.with(members.slow, group => {
    group.write("POST /join", join)
    group.write("POST /login", log_in)
  })
}

data Invited is Json { name: Text, code: Text }

fn invite(caller: SignedIn<Text>, request: Request) -> Response {
  code = codec.hex(Random.bytes(32))
  database.write(request, caller, (state, tx) => {
    if tx.role < operator_role {
      fail error.new(403, "only the operator may invite", code: "not_operator")
    }

    name = sent(request, "name")
    check_could_join(tx, name)
    state.invite(tx, name, hash_of(code))
    tx.mark_response_secret()
    Created(Invited { name, code }).respond()
  })
}

fn hash_of(code: Str) -> CodeHash { sha256.sha256(code) }

// Fails with 400 `bad_name` or 409 `taken`, unless a new member could have this name.
// server/members only judges a name as it adds an account, so this adds one to a copy, which is
// thrown away.
fn check_could_join(tx: Tx, name: Str) {
  // A proposal finds a member by an address only once it's confirmed, and nothing here does that.
  if name.find_last('@') is some(at) and at > 0 {
    fail error.bad_request("a name can't have an @ after its first character", code: "bad_name")
  }

  var trial = copy tx

  // allow(lost-edit): Only the refusal matters.
  added = members.add_account(edit trial, name, members.no_password(), database)
  names.check_is_unshared(trial.members, added)
}

// server/members limits the rate of these two itself.
fn join(_: Anyone<NoLimit>, request: Request) -> Response {
  (typed_name, code) = (sent(request, "name"), hash_of(sent(request, "code")))

  // This comes before the sign-up, so that a stranger can't learn which names are taken, have a
  // password hashed, or use up the limit on sign-ups.
  name = database.state().invited_name(typed_name, code, Clock.now())

  // The name may since have gone to an operator, or to someone with a code for another spelling.
  if not names.fitting(database.members(), name).is_empty() { fail not_invited() }

  login = members.Login(name, account.password_in(request))
  members.sign_up_and_log_in(request, login, database, (Draft { state, tx }, member) => {
    claim if succeeds { State.use_invitation returned _ }

    names.check_is_unshared(tx.members, member)
    state.use_invitation(tx, code)
    member.to_member().to_response()
  }) catch e {
    // Another join has just taken the name.
    fail if e.server_kind() is :name_taken { not_invited() } else { e }
  }
}

// A field that's missing or can't be read as text is "", which is nobody's name or code.
fn sent(request: Request, field: Literal) -> Text {
  account.text_in(request, field) catch error.Error { status: 400 | 415, .. } { "" }
}

fn log_in(_: Anyone<NoLimit>, request: Request) -> Response {
  typed = members.login_in(request, "name")
  login = names.login_for(database.members(), typed)
  members.log_in(request, login, database, (_, member) => member.to_response())
}

fn log_out(caller: SignedIn<Text>, request: Request) -> Response {
  members.log_out(request, caller, database)
}
