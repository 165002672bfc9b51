// The routes for accounts. Each person has one, however many posts they hold. Nobody can sign up
// by themselves, since a second account would let one person pass for two.
import error
import json { Json }
import settings
import client/new_token
import server/account
import server/auth
import server/http { Anyone, Created, NoLimit, Reply, Request, Response, SignedIn, Staff }
import server/members
import server/password_reset
import server/saved_state { Tx }
import server/verbs { Verbs }
import ./access
import ./state { State, database, secretariat_role }

pub fn add_routes(edit router: http.Router<Text>) {
  router.read("GET /people", list_people)
  router.write("POST /people", invite)
  router.write("POST /people/:id/reset", reset)
  router.write("POST /logout", log_out)

  // These hash a password, so they get a longer time limit.
  router.with(members.slow, group => {
    group.write("POST /join", join)
    group.write("POST /login", log_in)
    group.write("POST /password", change_password)
  })
}

// Adds the account that the settings name, if it's new. That shuts the secretariat's earlier ones,
// which may be lost or stolen, and ends the unused codes that they gave out.
pub fn add_secretariat() {
  members.add_admin_from_env_with(
    "ADMIN_NAME",
    "ADMIN_PASSWORD",
    database,
    secretariat_role,
    (draft, added) => {
      for member in draft.tx.members.list().items {
        if member.role >= secretariat_role and member.id != added.id {
          members.disable(edit draft.tx, member.id, members.allowed_by_app(), database)
        } else if member.invited {
          // Someone who is invited or reset has no session, so this ends just their code.
          members.end_sessions(edit draft.tx, member.id, members.allowed_by_app(), database)
        }
      }
    },
  )

  check_named_account()
}

// The library only warns of an account that it can't add. To serve then would look as if a stolen
// one had been shut.
fn check_named_account() {
  name = settings.text("ADMIN_NAME") else return
  named = database.members().any_by_name(name) else fail settings.invalid(
    "ADMIN_NAME",
    "that account couldn't be added, as the warning above says",
  )

  if named.role < secretariat_role {
    fail settings.invalid(
      "ADMIN_NAME",
      "that name is taken by an account that isn't a secretariat's",
    )
  }

  if named.disabled {
    fail settings.invalid(
      "ADMIN_NAME",
      "that account has been shut, so give the current name or a new one",
    )
  }
}

data Person is Json { id: Text, name: Text, has_joined: Bool, resets: List<Moment> }
data People is Json { people: List<Person> }

fn person(state: State, member: members.Member) -> Person {
  Person {
    id: member.id,
    name: member.name,
    has_joined: not member.invited,
    resets: state.resets_of(member.id),
  }
}

fn list_people(caller: SignedIn<Text>, request: Request) -> People {
  // The accounts are read first, so that none is shown without a reset that it has had.
  everyone = database.members().list().items
  database.read(request, state => {
    _ = access.viewer_for(state.chart(), caller)
    People { people: everyone.map(member => person(state, member)) }
  })
}

data Invitee is Json { name: Text }

fn invite(caller: Staff<Text>, request: Request, invitee: Invitee) -> Response {
  database.write(request, caller, (state, tx) => {
    code = auth.new_token()
    permission = members.as_staff(caller)
    member = password_reset.invite_by_hand(edit tx, invitee.name, code, permission, database)

    // This code replaces that of a reset, so it may open an account that has been joined.
    if not state.resets_of(member.id).is_empty() { state.record_reset(member.id, tx.now) }
    invitation(state, edit tx, member, code)
  })
}

// The secretariat could use the code itself, so colleagues are shown that it was made. `as_staff`
// doesn't cover a secretariat's account, which gets 403.
fn reset(caller: Staff<Text>, request: Request, id: Str) -> Response {
  database.write(request, caller, (state, tx) => {
    claim before members.set_password(_, whose, _, _, _) {
      State.record_reset(_, whose, _) returned _
    }

    name = error.found(tx.members.get(id)).name
    code = auth.new_token()
    permission = members.as_staff(caller)
    state.record_reset(id, tx.now)
    members.set_password(edit tx, id, members.no_password(), permission, database)
    member = password_reset.invite_by_hand(edit tx, name, code, permission, database)
    invitation(state, edit tx, member, code)
  })
}

// The secretariat hands the code over, and never learns the password that's chosen with it.
fn invitation(
  state: State,
  edit tx: Tx,
  member: members.Member,
  take code: new_token.NewToken,
) -> Response {
  tx.mark_response_secret()
  Created(person(state, member)).respond().with_token("code", code)
}

data Acceptance is Json { code: Text, password: account.Password }

// The library limits the rate of this route and the next.
fn join(_: Anyone<NoLimit>, request: Request, form: Acceptance) -> Response {
  password_reset.finish(request, form.code, form.password, database, (_, _) => http.empty(204))
}

fn log_in(_: Anyone<NoLimit>, request: Request) -> Response {
  members.log_in_by_name(request, database)
}

data PasswordChange is Json { old_password: account.Password, new_password: account.Password }

fn change_password(caller: SignedIn<Text>, request: Request, form: PasswordChange) -> Response {
  members.new_password(
    request,
    caller,
    form.old_password,
    form.new_password,
    database,
    (_, member) => { member.to_response() },
  )
}

fn log_out(caller: SignedIn<Text>, request: Request) -> Response {
  members.log_out(request, caller, database)
}
