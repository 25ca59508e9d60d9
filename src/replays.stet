// Plays a run's seeded load again, as a new run with other circuits or reservations.
import error
import json { Json }
import server/http { Created, Reply, Request, Response, SignedIn }
import server/private_rows { Private }
import server/saved_state { Tx }
import server/verbs { Verbs }
import ./access { Viewer }
import ./errors { invalid }
import ./network { Circuits, Group, max_circuits }
import ./playback
import ./run { Run }
import ./state { State, database }
import ./switch { Switch }

pub fn add_routes(edit router: http.Router<Text>) { router.write("POST /runs/:id/replays", replay) }

// Both are by group name. `applied_to` tests their ranges, so that bad circuits are always named
// first.
pub data Changes is Json { circuits: Map<Text, Int> = Map(), reserved: Map<Text, Int> = Map() }

fn replay(caller: SignedIn<Text>, request: Request, id: Str, changes: Changes) -> Response {
  database.write(request, caller, (state, tx) => {
    (new_id, run) = start_replay(edit state, edit tx, access.writer_for(tx), id, changes)
    Created(run.view(new_id)).respond()
  })
}

// Returns the new run, and its id.
fn start_replay(
  edit state: State,
  edit tx: Tx,
  viewer: Viewer,
  id: Str,
  changes: Changes,
) -> (Text, Run) {
  proved require viewer.planner() == tx.user_id

  // The replay is saved with the original's load and routes.
  claim if succeeds {
    identical(state.loads.row(viewer.key(result.0)), (old state).loads.row(viewer.key(id)))
  }

  claim if succeeds {
    identical(state.routes.row(viewer.key(result.0)), (old state).routes.row(viewer.key(id)))
  }

  // Its groups differ only in the circuits and reservations that were named.
  claim if succeeds {
    viewer.read((old state).runs.row(viewer.key(id))) is some(original)
      and viewer.read(state.runs.row(viewer.key(result.0))) is some(run)
      and differ_only_by(changes, original.switch.groups(), run.switch.groups())
  }

  original = viewer.open(state.runs.get(viewer.key(id)))
  load = viewer.read(state.loads.get(viewer.key(id)))
    else fail error.conflict("only a run with a seeded load can be replayed", code: "no_load")

  // Wrapping the load again gives the same row. Saying so here shortens the search for a proof.
  prove identical(state.loads.row(viewer.key(id)), some(Private(tx.user_id, load)))

  switch = Switch(changes.applied_to(original.switch.groups()))
  var run = Run { network: original.network, created_at: tx.now, switch, replay_of: id }
  run.begin_load(load.seed, load.hours(), load.warm_up_hours)

  new_id = tx.new_id()
  routes = viewer.open(state.routes.get(viewer.key(id)))
  state.runs.insert(viewer.key(new_id), Private(tx.user_id, run))
  state.routes.insert(viewer.key(new_id), Private(tx.user_id, routes))
  playback.queue(edit state, edit tx, new_id, load)
  (new_id, run)
}

// Fails with a 400 that names the field at fault, unless the changed groups could be a network's.
pub fn Changes.applied_to(self, groups: [Group]) -> List<Group> {
  claim if succeeds { differ_only_by(self, groups, result) }
  claim if succeeds { result.sum(group => Int(group.circuits)) <= 100_000 }

  check_names("circuits", @circuits.keys(), groups)
  sizes = groups.map(group => {
    Circuits.of(@circuits.get(group.name) else group.circuits) else fail bad_circuits()
  })

  if sizes.sum(size => Int(size)) > max_circuits { fail bad_circuits() }

  for name, reserved in @reserved {
    if Circuits.of(reserved) is none {
      fail invalid("reserved.{name}", "must be 0 to {max_circuits}")
    }
  }

  check_names("reserved", @reserved.keys(), groups)
  var changed = List<Group>()
  for i, group in groups {
    reserved = @reserved.get(group.name) else group.reserved
    if reserved > sizes[i] {
      fail invalid("reserved", "can't be more than a group's circuits")
    }

    changed.push(Group { ..group, circuits: sizes[i], reserved })
  }

  changed
}

fn check_names(field: Str, names: [Text], groups: [Group]) {
  if names.any(name => not groups.any(group => group.name == name)) {
    fail invalid(field, "names a group that the network lacks")
  }
}

fn bad_circuits() -> error.Error {
  invalid("circuits", "can't be negative, or come to more than {max_circuits} in all")
}

// Nothing changes but the circuits and reservations that were named.
spec fn differ_only_by(changes: Changes, groups: [Group], changed: [Group]) -> Bool {
  changed.size == groups.size and every i, group in groups {
    changed[i].name == group.name
      and changed[i].circuits == (changes.circuits.get(group.name) else group.circuits)
      and changed[i].reserved == (changes.reserved.get(group.name) else group.reserved)
  }
}
