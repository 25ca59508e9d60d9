// API keys. A traffic generator's can only feed its planner's runs, and a wall board's can only
// read them.
//
// A generator's is a member's key, and a board's is a key of the team whose id is the planner's. So
// the library tells them apart, and refuses each on any route that doesn't list its kind.
import format
import json { Json }
import server/api_keys
import server/http { Request, Response, SignedIn }
import server/members
import server/verbs { Verbs }
import ./new_key { NewKey, Purpose }
import ./state { database }

pub fn add_routes(edit router: http.Router<Text>) {
  router.with(members.slow, group => group.write("POST /keys", create))
  router.read("GET /keys", list)
  router.write("DELETE /keys/:id", revoke)
}

data KeyView { key: format.Flat<api_keys.Key>, purpose: Purpose }
KeyView is Json { purpose as "for" }

// The library calls a team's key's maker its `creator`. Here that's always the planner who's
// asking.
fn view_of(key: api_keys.Key, purpose: Purpose) -> KeyView {
  KeyView { key: format.Flat(api_keys.Key { ..key, creator: none }), purpose }
}

// This needs the password, so that a stolen session can't make a key that outlasts it.
fn create(caller: SignedIn<Text>, request: Request, body: http.Body) -> Response {
  NewKey { label, purpose, password } = new_key.read(request, body)
  rights: api_keys.Rights = match purpose {
    :generator => :member
    :board => :team(caller.id)
  }

  api_keys.create(
    request,
    caller,
    password,
    label,
    database,
    password_grace: 0s,
    rights: rights,
    (_, _, key) => { http.json_of(201, view_of(key, purpose)) },
  )
}

data KeyList is Json { keys: List<KeyView> }

fn list(caller: SignedIn<Text>) -> KeyList {
  accounts = database.members()
  generators = api_keys.list(accounts, :member(caller.id)).map(key => view_of(key, :generator))
  boards = api_keys.list(accounts, :team(caller.id)).map(key => view_of(key, :board))

  // Later ids sort after earlier ones.
  KeyList { keys: (generators + boards).sorted_by(view => view.key.value.id[..]) }
}

fn revoke(caller: SignedIn<Text>, request: Request, id: Str) -> Response {
  database.write(request, caller, (_, tx) => {
    is_boards = api_keys.list(tx.members, :team(caller.id)).any(key => key.id == id)
    api_keys.revoke(edit tx, if is_boards { :team(caller.id) } else { :member(caller.id) }, id)
    http.empty(204)
  })
}
