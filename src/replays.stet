// Plays a run's seeded load again, as a new run with other circuits or reservations.
import error
import server/http { Created, Reply, Request, Response, SignedIn }
import server/private_rows { Private }
import server/saved_state { Tx }
import server/verbs { Verbs }
import ./access { Viewer }
import ./group_changes { Changes, differ_only_by }
import ./playback
import ./run { Run }
import ./state { State, database }
import ./switch { Switch }

pub fn add_routes(edit router: http.Router<Text>) { router.write("POST /runs/:id/replays", replay) }

fn replay(caller: SignedIn<Text>, request: Request, id: Str, changes: Changes) -> Response {
  database.write(request, caller, (state, tx) => {
    (new_id, run) = start_replay(edit state, edit tx, access.writer_for(tx), id, changes)
    Created(run.view(new_id)).respond()
  })
}

// Returns the new run, and its id.
fn start_replay(
  edit state: State,
  edit tx: Tx,
  viewer: Viewer,
  id: Str,
  changes: Changes,
) -> (Text, Run) {
  proved require viewer.planner() == tx.user_id

  // The replay is saved with the original's load and routes.
  claim if succeeds {
    identical(state.loads.row(viewer.key(result.0)), (old state).loads.row(viewer.key(id)))
  }

  claim if succeeds {
    identical(state.routes.row(viewer.key(result.0)), (old state).routes.row(viewer.key(id)))
  }

  // Its groups differ only in the circuits and reservations that were named.
  claim if succeeds {
    viewer.read((old state).runs.row(viewer.key(id))) is some(original)
      and viewer.read(state.runs.row(viewer.key(result.0))) is some(run)
      and differ_only_by(changes, original.switch.groups(), run.switch.groups())
  }

  original = viewer.open(state.runs.get(viewer.key(id)))
  load = viewer.read(state.loads.get(viewer.key(id)))
    else fail error.conflict("only a run with a seeded load can be replayed", code: "no_load")

  // Wrapping the load again gives the same row. Saying so here shortens the search for a proof.
  prove identical(state.loads.row(viewer.key(id)), some(Private(tx.user_id, load)))

  switch = Switch(changes.applied_to(original.switch.groups()))
  var run = Run { network: original.network, created_at: tx.now, switch, replay_of: id }

  new_id = tx.new_id()
  routes = viewer.open(state.routes.get(viewer.key(id)))
  state.add_load(viewer.key(new_id), edit run, load)
  state.runs.insert(viewer.key(new_id), Private(tx.user_id, run))
  state.routes.insert(viewer.key(new_id), Private(tx.user_id, routes))
  playback.queue(edit tx, new_id)
  (new_id, run)
}
