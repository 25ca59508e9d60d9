// Errors that name the field at fault.
import error
import json
import server/http { Request, Response }

// Returns a 400 about one field of a request.
pub fn invalid(field: Str, take reason: error.Sentence) -> error.Error {
  error.with_field(error.bad_request(reason), field)
}

// The response to any failure. It's the library's, with the `field` that some of its 400s leave
// out. `error.with_field` would put the field in the message too, and clients rely on these
// messages.
pub fn respond(request: Request, failure: error.Error) -> Response {
  usual = http.coded_errors(request, failure)
  field = unnamed_field(failure) else return usual
  body = usual.bytes()?.utf8() else panic("an error's body is text")
  var members = json.try_decode<Map<Text, Text>>(body) else panic("it has a code and a message")
  members["field"] = field
  http.json(400, json.encode(members))
}

// A failed login is a 401, so it never tells which field was wrong.
fn unnamed_field(failure: error.Error) -> Text? {
  if failure.status != 400 or not error.field_of(failure).is_empty() { return none }

  match failure.server_kind() {
    :bad_name | :name_size => "name"
    :bad_password | :weak_password => "password"
    _ if failure.client_code() == "bad_label" => "label"
    else => none
  }
}
