// API keys. A traffic generator's can only feed its planner's runs, and a wall board's can only
// read them.
//
// A generator's is a member's key, and a board's is a key of the team whose id is the planner's. So
// the library tells them apart, and refuses each on any route that doesn't list its kind.
import error
import format
import json { Json }
import multipart
import url
import server/account
import server/api_keys
import server/http { Request, Response, SignedIn }
import server/members
import server/verbs { Verbs }
import ./errors { invalid }
import ./state { database }

pub fn add_routes(edit router: http.Router<Text>) {
  router.with(members.slow, group => group.write("POST /keys", create))
  router.read("GET /keys", list)
  router.write("DELETE /keys/:id", revoke)
}

type Purpose = generator | board
data KeyView { key: format.Flat<api_keys.Key>, purpose: Purpose }
KeyView is Json { purpose as "for" }

// The library calls a team's key's maker its `creator`. Here that's always the planner who's
// asking.
fn view_of(key: api_keys.Key, purpose: Purpose) -> KeyView {
  KeyView { key: format.Flat(api_keys.Key { ..key, creator: none }), purpose }
}

// This needs the password, so that a stolen session can't make a key that outlasts it.
fn create(caller: SignedIn<Text>, request: Request, body: http.Body) -> Response {
  password = account.password_if_sent(request)  // This refuses a body that can't be read.
  check_fields(request, body)
  label = account.text_in(request, "label")
  purpose = purpose_in(request, body) else fail invalid("for", "must be generator or board")
  rights: api_keys.Rights = match purpose {
    :generator => :member
    :board => :team(caller.id)
  }

  api_keys.create(
    request,
    caller,
    password,
    label,
    database,
    password_grace: 0s,
    rights: rights,
    (_, _, key) => { http.json_of(201, view_of(key, purpose)) },
  )
}

// Fails with a 400 that names any field which would be passed over, since a mistyped `for` would
// give a board a key that writes. Nothing is read from the query.
fn check_fields(request: Request, body: http.Body) {
  query = request.target().cut('?').1 else ""
  unknown = names_in_form(query)
    + names_in_body(request, body).filter(name => not name is "label" | "password" | "for")
  if unknown.first() is some(name) {
    fail error.with_field(error.bad_request("isn't a known field", code: "unknown_name"), name)
  }
}

// As in server/account, a JSON object is read as one whatever its content type.
fn names_in_body(request: Request, body: http.Body) -> List<Text> {
  {
    sent = json.parse(body.bytes)
    sent.root().entries().map(member => copy member.name)
  } catch _ {
    content_type = request.header("content-type") else ""
    if not multipart.is_form(content_type) { return names_in_form(body.bytes.utf8_lossy()) }
    multipart.read_fields(content_type, body.bytes).map(((name, _)) => copy name)
  }
}

fn names_in_form(form: Str) -> List<Text> { url.parse_query(form).map(param => copy param.name) }

// The body may be JSON or a form. Returns none if its `for` is anything but a Purpose.
fn purpose_in(request: Request, body: http.Body) -> Purpose? {
  if account.text_if_sent(request, "for") is some(name) { return Purpose.from_name(name) }

  // That passes over a JSON value that isn't text, as if it had been left out.
  sent = json.parse(body.bytes) catch _ { return :generator }
  if sent.member("for") is :missing { :generator } else { none }
}

data KeyList is Json { keys: List<KeyView> }

fn list(caller: SignedIn<Text>) -> KeyList {
  accounts = database.members()
  generators = api_keys.list(accounts, :member(caller.id)).map(key => view_of(key, :generator))
  boards = api_keys.list(accounts, :team(caller.id)).map(key => view_of(key, :board))

  // Later ids sort after earlier ones.
  KeyList { keys: (generators + boards).sorted_by(view => view.key.value.id[..]) }
}

fn revoke(caller: SignedIn<Text>, request: Request, id: Str) -> Response {
  database.write(request, caller, (_, tx) => {
    is_boards = api_keys.list(tx.members, :team(caller.id)).any(key => key.id == id)
    api_keys.revoke(edit tx, if is_boards { :team(caller.id) } else { :member(caller.id) }, id)
    http.empty(204)
  })
}
