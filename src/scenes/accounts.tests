// Joining, appointing officials and changing a password.
import json
import tasks
import server/scenarios { Reply, anonymous, power_loss, start }
import /src/main { with_server }
import ./helpers {
  admit, appoint, ask_to_buy, change_password, created, log_in, open_office, refusal, sign_up,
}

with scenarios

test "only a registrar appoints officials" {
  with_server(() => {
    (registrar, ann) = (log_in("registrar"), sign_up("ann"))
    expect appoint(anonymous(), "ann", true, true).status() == 401
    expect appoint(ann, "ann", true, true).status() == 403
    expect appoint(registrar, "nobody", true, true).status() == 404
    expect appoint(registrar, "ann", true, false).body == `{"inspector":true,"certifier":false}`
  })
}

test "a member whose name is an email address can be appointed, and can own a plot" {
  with_server(() => {
    (office, ann) = (open_office(), sign_up("ann@example.fr"))
    expect appoint(office.registrar, ann.name, inspector: true, certifier: false).status() == 200
    id = created(office.register(ann.name, "A1"))
    expect ann.get("/plots").text_at("items.0.id") == id
  })
}

const name_pieces: List<Text> = ["a", "B", "é", "7", "@", ".", " ", "/", "%", "+", "?", "'"]

type NamePiece = Int where 0 <= it < 12
type Spelling = List<NamePiece> where it.size <= 6

test "the registrar can name anyone who was let in" (spelling: Spelling) {
  name = spelling.map(piece => name_pieces[piece]).join("")
  with_server(() => {
    office = open_office()
    joined = anonymous().post("/join", "name={name.percent_encode()}&password=long+password", :form)
    if joined.status() == 400 { return }

    member = scenarios.as_user("member").with_login(joined)
    expect office.register(name, "A1").text_at("owner") == joined.text_at("id")
    expect appoint(office.registrar, name.percent_encode(), true, false).status() == 200
    expect member.get("/appeals").status() == 200
    expect admit(office.registrar, name.percent_encode(), false).status() == 200
    expect refusal(ask_to_buy(member, "missing", 1)) == "403 not_admitted"
  })
}

// ## Passwords

// Joins or logs in.
fn enter(path: Str, name: Str, password: Str) -> Reply {
  anonymous().post(path, json.object().put("name", name).put("password", password).finish())
}

test "a new password ends every session, and the old one stops working" {
  with_server(() => {
    _ = sign_up("ann")
    name = each("ann", "registrar")
    sessions = [log_in(name), log_in(name)]
    expect change_password(anonymous(), "{name} password", "a new secret").status() == 401
    expect refusal(change_password(sessions[0], "a guess", "a new secret")) == "403 bad_password"
    expect sessions[0].post("/password", `{"new_password":"a new secret"}`).status() == 400
    for session in sessions { expect session.get("/lots").status() == 200 }

    changed = change_password(sessions[0], "{name} password", "a new secret")
    expect changed.status() == 200
    for _ in 0..2 {
      expect scenarios.as_user(name).with_login(changed).get("/lots").status() == 200
      for session in sessions { expect session.get("/lots").status() == 401 }
      expect enter("/login", name, "a new secret").status() == 200
      expect enter("/login", name, "{name} password").status() == 401
      power_loss()
      start([])
    }
  })
}

test "a new password has to meet the rules for joining, and a refusal changes nothing" {
  with_server(() => {
    (password, status) = each(
      ("", 400),
      ("password", 400),
      ("é7".repeat(3) + "x", 400),
      ("é7".repeat(3) + "xy", 200),
      ("e7".repeat(2048), 200),
      ("e7".repeat(2048) + "x", 400),
    )

    ann = sign_up("ann")
    expect enter("/join", "bo", password).status() == status
    expect change_password(ann, "ann password", password).status() == status
    old_status = if status == 200 { 401 } else { 200 }
    expect ann.get("/lots").status() == old_status
    expect enter("/login", "ann", "ann password").status() == old_status
  })
}

test "a thief who logs in while the password is changed keeps no session" {
  with_server(() => {
    ann = sign_up("ann")
    replies = simulate(only: [], () => tasks.map_index(2, i => {
      if i == 0 {
        change_password(ann, "ann password", "a new secret")
      } else {
        enter("/login", "ann", "ann password")
      }
    }))

    expect replies[0].status() == 200
    if replies[1].status() != 401 {
      expect scenarios.as_user("thief").with_login(replies[1]).get("/lots").status() == 401
    }
  })
}
