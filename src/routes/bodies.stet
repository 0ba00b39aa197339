// The body of an act that's done whole and for good, where any field could only be asking for less.
import json { Json }
import server/http

// A handler takes this as well as the raw body, which also tells the tests of every route what to
// send it.
pub data NoFields is Json {}

// Refuses anything but an empty body or {}.
pub fn check_empty(body: http.Body, fields: http.Later<NoFields>) {
  if not body.bytes.is_empty() { _ = fields.read() }
}
