// Who may do what. A planner may do anything with their own rows, and can't tell that anyone else's
// exist. Their generators may feed their runs, and their boards may read them. Handlers look inside
// rows only through a Viewer, and don't test the caller themselves.
import error
import server/api_keys
import server/auth
import server/http
import server/members { Members }
import server/private_rows { Private, Reader }
import server/saved_state { Operator, Tx }

// The `caller_kinds` of a route that takes a generator's key as well as a planner's session.
pub const planner_or_generator: [auth.Kind] = ["_", "key"]

// And of one that takes a board's key, which is for reads alone. See `viewer_for_watching`.
pub const planner_or_board: [auth.Kind] = ["_", "team_key"]

// The planner whose rows a read or a change works with.
pub check Viewer { reader: Reader }

pub fn viewer_for(caller: http.SignedIn<Text>) -> Viewer {
  claim result.reader.owner == caller.id

  Viewer { reader: private_rows.read_as(caller.id) }
}

// Like `viewer_for`, on a route that a board may read. A board's key belongs to a team whose id is
// its planner's. Fails with 401 once the key is revoked or the planner has left.
pub fn viewer_for_watching(caller: http.SignedIn<Text>, accounts: Members) -> Viewer {
  claim if succeeds {
    result.reader.owner == (api_keys.team_of(accounts, caller) else caller.id)
  }

  // A revoked key has no team, and its own id is no member's. A deleted account's keys are only
  // removed later, in the background.
  planner = api_keys.team_of(accounts, caller) else caller.id
  if accounts.get(planner) is none { fail error.new(401, "sign in to do this") }
  Viewer { reader: private_rows.read_as(planner) }
}

// Use this inside a change, so that a proof of the rules knows who the change is for.
pub fn writer_for(tx: Tx) -> Viewer {
  claim result.reader.owner == tx.user_id

  Viewer { reader: private_rows.read_as(tx.user_id) }
}

// Only background work has an Operator, so a route can't call this.
pub fn viewer_for_job(_: Operator, planner: Str) -> Viewer {
  Viewer { reader: private_rows.read_as(planner) }
}

pub fn Viewer.planner(self) -> Str { @reader.owner }

// The key of one of the planner's networks or runs.
pub fn Viewer.key(self, id: Str) -> (Text, Text) { (@planner(), id) }

// Looks inside a row that a table returned, or returns none if it's missing or someone else's.
pub fn Viewer.read<T: Copy + Owned>(self, row: Private<T>?) -> T? {
  claim if result is not none { row?.owner == @reader.owner }

  (try row).read(@reader)
}

// Like `read`, but fails with 404.
pub fn Viewer.open<T: Copy + Owned>(self, row: Private<T>?) -> T { error.found(@read(row)) }
