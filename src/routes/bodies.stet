// The body of an act that's done whole and for good, where any field could only be asking for less.
import json { Json }
import server/http

data NoFields is Json {}

// A handler that takes this refuses anything but an empty body or {}. Taking `NoFields` itself
// would refuse an empty body too.
pub data NoBody {}

pub NoBody is http.Input {
  source = :body

  fn read(request: http.Request, _name: Str) -> NoBody {
    sent = request.any_sent()
    if not sent.body().is_empty() { _ = sent.read<NoFields>() }
    NoBody {}
  }
}
