// Acts that can only be done whole take no body, and no other write ignores one.
import server/scenarios
import /src/main { with_server }
import ./helpers {
  Nursery, ask_to_buy, created, deliver, label_counts, label_status, log_in, open_office,
}

with scenarios

test "asking for part of a surrender, a return, a sale or a removal changes nothing" {
  with_server(() => {
    office = open_office()
    Nursery { grower: ann, scions, batch, .. } = office.open_labeled_nursery("ann")
    sent = "/deliveries/{created(deliver(ann, 1, 10))}"
    expect ann.post("/series/1/surrender", `{"first": 31, "last": 40}`).status() == 400
    expect label_status(31) == "valid"
    expect ann.post("{sent}/return", `{"first": 9, "last": 10}`).status() == 400
    expect label_counts(ann, batch) == (40, 10)

    bo = office.add_buyer("bo")
    purchase = created(ask_to_buy(bo, scions, 50))
    expect ann.post("/purchases/{purchase}/confirm", `{"count": 20}`).status() == 400
    expect bo.post("/purchases/{purchase}/cancel", `{"count": 20}`).status() == 400
    expect bo.get("/purchases/{purchase}").text_at("status") == "pending"

    plot = "/plots/{created(office.register("ann", "A3"))}"
    expect office.registrar.call("DELETE", plot, `{"vines": 5}`).status() == 400
    expect ann.get(plot).status() == 200

    nothing = each("", `{}`, "\{ }\n")
    for path in ["/purchases/{purchase}/confirm", "{sent}/return", "/series/1/surrender"] {
      expect ann.post(path, nothing).status() == 200
      expect ann.post(path, nothing).status() == 409
      expect ann.post(path, `{"count": 20}`).status() == 400
    }

    other = created(ask_to_buy(bo, scions, 1))

    // as curl -d sends it
    expect bo.post("/purchases/{other}/cancel", nothing, :form).status() == 200
    expect office.registrar.call("DELETE", plot, nothing).status() == 204
  })
}

// These leave nothing in the register.
const account_routes: List<Text> = ["/join", "/login", "/logout", "/password"]

test "no write to the register ignores a body, or looks for its record first" {
  with_server(() => {
    registrar = log_in("registrar")
    for (method, pattern) in scenarios.served_routes() {
      if method == "GET" or account_routes.has(pattern) { continue }
      for path in scenarios.fill_in_path(pattern, ["1"]) {
        for body in [`{"only": 1}`, `{"only": null}`, `{}{}`, "[]", "null", "20", `""`, " ", "\{"] {
          expect (path, registrar.call(method, path, body).status()) == (path, 400)
        }

        expect (path, registrar.call(method, path, "only=1", :form).status()) == (path, 400)
      }
    }

    expect registrar.post("/series/first/surrender", `{"only": 1}`).status() == 400
    expect registrar.post("/series/first/surrender", "").status() == 404
  })
}
