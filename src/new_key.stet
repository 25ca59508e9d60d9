// Which requests make a key. A field that's passed over could do harm, since a mistyped `for` would
// give a wall board a key that writes.
import error
import json
import multipart
import url
import server/account
import server/http { Request }
import ./errors { invalid }

pub type Purpose = generator | board
pub data NewKey { label: Text, purpose: Purpose, password: account.Password? }

// Fails with a 400 for the first fault, unless the request has:
// - a body that's a JSON object or a form,
// - no field in its query, and none in its body but `label`, `password` and `for`,
// - a `label`,
// - and a `for` that names a Purpose, or else none at all.
//
// server/account reads each value, so that a bad one is refused just as it is at sign-up. It can't
// say which fields were sent, so those are listed here.
pub fn read(request: Request, body: http.Body) -> NewKey {
  password = account.password_if_sent(request)  // This refuses a body that can't be read.

  sent = names_in_body(request, body)
  in_query = names_in_form(request.target().cut('?').1 else "")
  unknown = in_query + sent.filter(name => not name is "label" | "password" | "for")
  if unknown.first() is some(name) {
    fail error.with_field(error.bad_request("isn't a known field", code: "unknown_name"), name)
  }

  label = account.text_in(request, "label")
  purpose = match account.text_if_sent(request, "for") {
    some(name) => Purpose.from_name(name) else fail bad_purpose()
    none if sent.has("for") => fail bad_purpose()  // It's JSON that isn't text, such as null.
    none => Purpose.generator
  }

  NewKey { label, purpose, password }
}

fn bad_purpose() -> error.Error { invalid("for", "must be generator or board") }

// As in server/account, a JSON object is read as one whatever its content type. The two differ only
// after a byte-order mark, which is an open question in NOTES.md.
fn names_in_body(request: Request, body: http.Body) -> List<Text> {
  {
    sent = json.parse(body.bytes)
    sent.root().entries().map(member => copy member.name)
  } catch _ {
    content_type = request.header("content-type") else ""
    if not multipart.is_form(content_type) { return names_in_form(body.bytes.utf8_lossy()) }
    multipart.read_fields(content_type, body.bytes).map(((name, _)) => copy name)
  }
}

fn names_in_form(form: Str) -> List<Text> { url.parse_query(form).map(param => copy param.name) }
