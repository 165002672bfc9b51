// The routes for accounts. Each person has one, however many posts they hold. Nobody can sign up
// by themselves, since a second account would let one person pass for two.
import json { Json }
import server/account
import server/auth
import server/http { Anyone, Created, NoLimit, Reply, Request, Response, SignedIn, Staff }
import server/members
import server/password_reset
import server/verbs { Verbs }
import ./access
import ./state { database }

pub fn add_routes(edit router: http.Router<Text>) {
  router.read("GET /people", list_people)
  router.write("POST /people", invite)
  router.write("POST /logout", log_out)

  // These hash a password, so they get a longer time limit.
  router.with(members.slow, group => {
    group.write("POST /join", join)
    group.write("POST /login", log_in)
    group.write("POST /password", change_password)
  })
}

data Person is Json { id: Text, name: Text, has_joined: Bool }
data People is Json { people: List<Person> }

fn person(member: members.Member) -> Person {
  Person { id: member.id, name: member.name, has_joined: not member.invited }
}

fn list_people(caller: SignedIn<Text>, request: Request) -> People {
  _ = database.read(request, state => access.viewer_for(state.chart(), caller).id)
  People { people: database.members().list().items.map(person) }
}

data Invitee is Json { name: Text }

// The secretariat hands the code over, and never learns the password that's chosen with it.
fn invite(caller: Staff<Text>, request: Request, invitee: Invitee) -> Response {
  database.write(request, caller, (_, tx) => {
    code = auth.new_token()
    permission = members.as_staff(caller)
    member = password_reset.invite_by_hand(edit tx, invitee.name, code, permission, database)
    tx.mark_response_secret()
    Created(person(member)).respond().with_token("code", code)
  })
}

data Acceptance is Json { code: Text, password: account.Password }

// The library limits the rate of this route and the next.
fn join(_: Anyone<NoLimit>, request: Request, form: Acceptance) -> Response {
  password_reset.finish(request, form.code, form.password, database, (_, _) => http.empty(204))
}

fn log_in(_: Anyone<NoLimit>, request: Request) -> Response {
  members.log_in_by_name(request, database)
}

data PasswordChange is Json { old_password: account.Password, new_password: account.Password }

fn change_password(caller: SignedIn<Text>, request: Request, form: PasswordChange) -> Response {
  members.new_password(
    request,
    caller,
    form.old_password,
    form.new_password,
    database,
    (_, member) => { member.to_response() },
  )
}

fn log_out(caller: SignedIn<Text>, request: Request) -> Response {
  members.log_out(request, caller, database)
}
