// These tests run the real server on a simulated network, disk and clock.
import server/scenarios { anonymous }
import ./scene { Office, analyze, appoint, created, log_in, open_office, refusal, sign_up, visit }

with scenarios

fn with_server(steps: fn()) { scenarios.run(main, settings: scene.server_settings, steps) }

test "only a registrar appoints officials" {
  with_server(() => {
    (registrar, ann) = (log_in("registrar"), sign_up("ann"))
    expect appoint(anonymous(), "ann", true, true).status() == 401
    expect appoint(ann, "ann", true, true).status() == 403
    expect appoint(registrar, "nobody", true, true).status() == 404
    expect appoint(registrar, "ann", true, false).body == `{"inspector":true,"certifier":false}`
  })
}

// ## Plots

test "a plot is registered once, to a member" {
  with_server(() => {
    (office, ann) = (open_office(), sign_up("ann"))
    id = created(office.register("ann", "A1"))
    expect ann.get("/plots/{id}").text_at("registered_grade") == "base"
    expect refusal(office.register("ines", "A1")) == "409 reference_taken"
    for reference in ["a1", "A 1", "A-1", ""] {
      expect office.register("ann", reference).status() == 400
    }

    expect office.register("nobody", "A2").status() == 400
    expect Office { ..office, registrar: ann }.register("ann", "A2").status() == 403

    expect ann.delete("/plots/{id}").status() == 403
    expect office.registrar.delete("/plots/{id}").status() == 204
    expect office.registrar.delete("/plots/{id}").status() == 404
    expect office.register("ines", "A1").status() == 201
  })
}

test "growers see their own plots, and officials see them all until they're dismissed" {
  with_server(() => {
    (office, ann, bo) = (open_office(), sign_up("ann"), sign_up("bo"))
    id = created(office.register("ann", "A1"))
    _ = created(office.register("bo", "B1"))
    expect ann.get("/plots").int_at("items.size") == 1
    expect bo.get("/plots/{id}").status() == 404
    expect bo.get("/plots?all=true").status() == 403

    first = office.inspector.get("/plots?all=true&limit=1")
    expect first.text_at("items.0.reference") == "A1"
    second = office.inspector.get("/plots?all=true&from={first.text_at("next")}")
    expect second.text_at("items.0.reference") == "B1"

    expect appoint(office.registrar, "ines", false, false).status() == 200
    expect office.inspector.get("/plots/{id}").status() == 404
  })
}

test "an inspector records visits and tests on other people's plots" {
  with_server(() => {
    (office, ann) = (open_office(), sign_up("ann"))
    id = created(office.register("ann", "A1"))
    for other in [ann, office.certifier, office.registrar] {
      expect visit(other, id).status() == 403
    }

    expect visit(office.inspector, "missing").status() == 404
    expect visit(office.inspector, id, vines: -1).status() == 400
    own = created(office.register("ines", "I1"))
    expect refusal(visit(office.inspector, own)) == "403 conflict_of_interest"

    expect visit(office.inspector, id, "certified", 8).int_at("season") == 2026
    expect analyze(office.inspector, id, "leafroll", "positive").status() == 201
    findings = ann.get("/plots/{id}/findings")
    expect findings.json_at("items.0.visit") == `{"grade":"certified","vines":8}`
    expect findings.json_at("items.1.health_test") == `{"disease":"leafroll","outcome":"positive"}`
    expect sign_up("bo").get("/plots/{id}/findings").status() == 404
    expect refusal(office.registrar.delete("/plots/{id}")) == "409 inspected"
  })
}
