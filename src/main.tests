// These tests run the real server on a simulated network, disk and clock.
import server/scenarios { anonymous }
import ./scene { appoint, log_in, sign_up }

with scenarios

fn with_server(steps: fn()) { scenarios.run(main, settings: scene.server_settings, steps) }

test "only a registrar appoints officials" {
  with_server(() => {
    (registrar, ann) = (log_in("registrar"), sign_up("ann"))
    expect appoint(anonymous(), "ann", true, true).status() == 401
    expect appoint(ann, "ann", true, true).status() == 403
    expect appoint(registrar, "nobody", true, true).status() == 404
    expect appoint(registrar, "ann", true, false).body == `{"inspector":true,"certifier":false}`
  })
}
