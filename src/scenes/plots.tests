// Registering, reading and removing mother plots.
import server/scenarios
import /src/main { with_server }
import ./helpers { Office, appoint, created, open_office, refusal, remove_plot, sign_up }

with scenarios

test "a plot is registered once, to a member" {
  with_server(() => {
    (office, ann) = (open_office(), sign_up("ann"))
    id = created(office.register("ann", "A1"))
    expect ann.get("/plots/{id}").text_at("registered_grade") == "base"
    expect refusal(office.register("ines", "A1")) == "409 reference_taken"
    for reference in ["a1", "A 1", "A-1", ""] {
      expect office.register("ann", reference).status() == 400
    }

    expect office.register("nobody", "A2").status() == 400
    expect Office { ..office, registrar: ann }.register("ann", "A2").status() == 403

    expect remove_plot(ann, id).status() == 403
    expect remove_plot(office.registrar, id).status() == 204
    expect remove_plot(office.registrar, id).status() == 404
    expect office.register("ines", "A1").status() == 201
  })
}

test "growers see their own plots, and officials see them all until they're dismissed" {
  with_server(() => {
    (office, ann, bo) = (open_office(), sign_up("ann"), sign_up("bo"))
    id = created(office.register("ann", "A1"))
    _ = created(office.register("bo", "B1"))
    expect ann.get("/plots").int_at("items.size") == 1
    expect bo.get("/plots/{id}").status() == 404
    expect bo.get("/plots?all=true").status() == 403

    first = office.inspector.get("/plots?all=true&limit=1")
    expect first.text_at("items.0.reference") == "A1"
    second = office.inspector.get("/plots?all=true&from={first.text_at("next")}")
    expect second.text_at("items.0.reference") == "B1"

    expect appoint(office.registrar, "ines", false, false).status() == 200
    expect office.inspector.get("/plots/{id}").status() == 404
  })
}
