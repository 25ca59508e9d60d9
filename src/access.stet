// Who may do what. A planner may do anything with their own rows, and can't tell that anyone else's
// exist. Handlers look inside rows only through a Viewer, and don't test the caller themselves.
import error
import server/auth
import server/http
import server/private_rows { Private, Reader }
import server/saved_state { Operator, Tx }

// The `caller_kinds` of a route that takes a generator's key as well as a planner's session.
pub const planner_or_generator: [auth.Kind] = ["_", "key"]

// The planner whose rows a read or a change works with.
pub check Viewer { reader: Reader }

pub fn viewer_for(caller: http.SignedIn<Text>) -> Viewer {
  claim result.reader.owner == caller.id

  Viewer { reader: private_rows.read_as(caller.id) }
}

// Use this inside a change, so that a proof of the rules knows who the change is for.
pub fn writer_for(tx: Tx) -> Viewer {
  claim result.reader.owner == tx.user_id

  Viewer { reader: private_rows.read_as(tx.user_id) }
}

// Only background work has an Operator, so a route can't call this.
pub fn viewer_for_job(_: Operator, planner: Str) -> Viewer {
  Viewer { reader: private_rows.read_as(planner) }
}

pub fn Viewer.planner(self) -> Str { @reader.owner }

// The key of one of the planner's networks or runs.
pub fn Viewer.key(self, id: Str) -> (Text, Text) { (@planner(), id) }

// Looks inside a row that a table returned, or returns none if it's missing or someone else's.
pub fn Viewer.read<T: Copy + Owned>(self, row: Private<T>?) -> T? {
  claim if result is not none { row?.owner == @reader.owner }

  (try row).read(@reader)
}

// Like `read`, but fails with 404.
pub fn Viewer.open<T: Copy + Owned>(self, row: Private<T>?) -> T { error.found(@read(row)) }
