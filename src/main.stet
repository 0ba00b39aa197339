// A service that certifies batches of grafted vines. NOTES.md lists what must never happen, and
// state/rules.stet stops it, whichever route tries.
//
// model/ has the rows and the decisions that need only those, state/ has the stored tables and the
// changes to them, and routes/ has the HTTP API.

import cores
import settings
import system
import server/auth
import server/config
import server/http
import server/members
import server/saved_state
import ./routes/accounts
import ./routes/plots
import ./routes/findings
import ./routes/lots
import ./routes/purchases
import ./routes/batches
import ./routes/labels
import ./routes/deliveries
import ./routes/orders
import ./state { database }

fn add_routes(edit router: http.Router<Text>) {
  accounts.add_routes(edit router)
  plots.add_routes(edit router)
  findings.add_routes(edit router)
  lots.add_routes(edit router)
  purchases.add_routes(edit router)
  batches.add_routes(edit router)
  labels.add_routes(edit router)
  deliveries.add_routes(edit router)
  orders.add_routes(edit router)
  router.health("/healthz", () => true)
}

fn sign_in(request: http.SignInRequest) -> auth.SignIn<Text> {
  members.identify_caller(request, database.members())
}

fn main() { serve(saved_state.Options {}) }

// The real server always has the store's default limits. They're a parameter so that a scene can
// lower them, and run out of room for idempotency keys in a few requests (main.tests).
fn serve(store_options: saved_state.Options) {
  system.private_file_modes()  // so that this machine's other users can't read what it saves
  host = settings.host("HOST") else "127.0.0.1"
  port = settings.port("PORT") else 8080
  numbering = labels.Numbering.from_settings()
  http_config = http.Config {
    max_body: 65_536,
    staff_role: state.registrar_role,
    logged_params: ["id"],
  }

  // Check the settings first, since opening the data may upgrade it, and that can't be undone.
  http_config.validate(host)
  with saved_state.Store = database.open(store_options), settings.Given = settings.give(numbering) {
    members.add_admin_from_env(
      "REGISTRAR_NAME",
      "REGISTRAR_PASSWORD",
      database,
      role: state.registrar_role,
    )

    cores.each(config.core_count(port), _ => {
      http.serve(
        host,
        port,
        http_config,
        sign_in,
        http.coded_errors,
        add_routes,
        store: database.upkeep(),
      )
    })
  }
}
