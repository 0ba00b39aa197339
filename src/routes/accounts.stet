// Accounts and their passwords, appointing officials and admitting buyers. An account can't be
// deleted, since the register has to go on saying who declared, inspected and certified what.
import error
import json { Json }
import server/account
import server/http { Anyone, NoLimit, Request, Response, SignedIn, Staff }
import server/members
import server/verbs { Verbs }
import /src/state { database, Duties }

pub fn add_routes(edit router: http.Router<Text>) {
  router.write("POST /logout", log_out)
  router.write("PUT /officials/:name", appoint)
  router.write("PUT /buyers/:name", set_admitted)
  router.read("GET /members/:id", show_member)

  // These hash a password, so they get a longer time limit.
  router.with(members.slow, group => {
    group.write("POST /join", join)
    group.write("POST /login", log_in)
    group.write("POST /password", change_password)
  })
}

// server/members limits the rate of these two itself.
fn join(_: Anyone<NoLimit>, request: Request) -> Response {
  members.sign_up_by_name(request, database)
}

fn log_in(_: Anyone<NoLimit>, request: Request) -> Response {
  members.log_in_by_name(request, database)
}

fn log_out(caller: SignedIn<Text>, request: Request) -> Response {
  members.log_out(request, caller, database)
}

// This ends all of the caller's sessions, and the reply has a new token.
fn change_password(caller: SignedIn<Text>, request: Request) -> Response {
  old_password = account.password_in(request, "old_password")
  new_password = account.password_in(request, "new_password")
  members.new_password(request, caller, old_password, new_password, database, (_, member) => {
    member.to_response()
  })
}

data MemberView is Json { id: Text, name: Text }

// Records name people by ids that can't be guessed. This tells a seller who wants to buy, or a
// grower who gave an order.
fn show_member(_: SignedIn<Text>, id: Str) -> MemberView {
  MemberView { id, name: error.found(database.members().get(id)).name }
}

data Appointment is Json { inspector: Bool, certifier: Bool }

// No name is verified here, so one that looks like an email address is found like any other.
fn appoint(caller: Staff<Text>, request: Request, name: Str, wanted: Appointment) -> Response {
  database.write(request, caller, (state, tx) => {
    member = error.found(tx.members.any_by_name(name))
    duties = Duties { inspector: wanted.inspector, certifier: wanted.certifier }
    state.appoint(tx, member.id, duties)

    // Otherwise someone who is dismissed could repeat an old request to see its reply again.
    if not duties.inspector and not duties.certifier { tx.withhold_stored_responses(member.id) }

    http.json_of(200, wanted)
  })
}

data Admission is Json { admitted: Bool }

fn set_admitted(caller: Staff<Text>, request: Request, name: Str, wanted: Admission) -> Response {
  database.write(request, caller, (state, tx) => {
    member = error.found(tx.members.any_by_name(name))
    state.set_admitted(edit tx, member.id, wanted.admitted)
    http.json_of(200, wanted)
  })
}
