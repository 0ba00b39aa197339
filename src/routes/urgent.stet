// Saving an official's finding or order. Refusing one could leave sick vines with valid labels.
import server/http { Request, Response, SignedIn }
import server/saved_state
import /src/state { database, State }

// Like `database.write`, but if there's no room for the request's idempotency key, the act is saved
// without it. The store answers a repeat before it looks for room, so none is done again here.
pub fn write(
  request: Request,
  caller: SignedIn<Text>,
  act: saved_state.Edit<State, Response>,
) -> Response {
  database.write(request, caller, act) catch refusal {
    lacks_room = refusal.status is 413 | 429 | 507 and refusal.had_no_effect()
    if not lacks_room or request.header("idempotency-key") is none { fail refusal }
    database.change(caller, act)
  }
}
