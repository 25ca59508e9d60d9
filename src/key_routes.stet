// API keys for traffic generators. A key can feed its planner's runs, and can do nothing else.
import json { Json }
import server/account
import server/api_keys
import server/http { Request, Response, SignedIn }
import server/members
import server/verbs { Verbs }
import ./state { database }

pub fn add_routes(edit router: http.Router<Text>) {
  router.with(members.slow, group => group.write("POST /keys", create))
  router.read("GET /keys", list)
  router.write("DELETE /keys/:id", revoke)
}

// This needs the password, so that a stolen session can't make a key that outlasts it.
fn create(caller: SignedIn<Text>, request: Request) -> Response {
  (password, label) = (account.password_if_sent(request), account.text_in(request, "label"))
  api_keys.create(request, caller, password, label, database, password_grace: 0s, (_, _, key) => {
    http.json_of(201, key)
  })
}

data KeyList is Json { keys: List<api_keys.Key> }

fn list(caller: SignedIn<Text>) -> KeyList {
  KeyList { keys: api_keys.list(database.members(), :member(caller.id)) }
}

fn revoke(caller: SignedIn<Text>, request: Request, id: Str) -> Response {
  database.write(request, caller, (_, tx) => {
    api_keys.revoke(edit tx, :member(caller.id), id)
    http.empty(204)
  })
}
