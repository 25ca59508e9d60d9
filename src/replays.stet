// Plays a run's seeded load again, as a new run with other reservations.
import error
import json { Json }
import server/http { Created, Reply, Request, Response, SignedIn }
import server/private_rows { Private }
import server/verbs { Verbs }
import ./access
import ./network { Circuits, Group, invalid }
import ./playback
import ./run { Run }
import ./state { database }
import ./switch { Switch }

pub fn add_routes(edit router: http.Router<Text>) { router.write("POST /runs/:id/replays", replay) }

data Changes is Json { reserved: Map<Text, Circuits> = Map() }  // by group name

fn replay(caller: SignedIn<Text>, request: Request, id: Str, changes: Changes) -> Response {
  database.write(request, caller, (state, tx) => {
    viewer = access.writer_for(tx)
    original = viewer.open(state.runs.get(viewer.key(id)))
    load = viewer.read(state.loads.get(viewer.key(id)))
      else fail error.conflict("only a run with a seeded load can be replayed", code: "no_load")

    switch = Switch(with_reservations(original.switch.groups(), changes.reserved))
    var run = Run { network: original.network, created_at: tx.now, switch, replay_of: id }
    run.begin_load(load.seed, load.hours())

    new_id = tx.new_id()
    routes = viewer.open(state.routes.get(viewer.key(id)))
    state.routes.insert(viewer.key(new_id), Private(tx.user_id, routes))
    playback.queue(edit state, edit tx, new_id, run, load)
    Created(run.view(new_id)).respond()
  })
}

fn with_reservations(groups: [Group], reserved: Map<Text, Circuits>) -> List<Group> {
  // Nothing changes but the reservations that were named.
  claim if succeeds {
    result.size == groups.size and every i, group in groups {
      result[i].name == group.name
        and result[i].circuits == group.circuits
        and result[i].reserved == (reserved.get(group.name) else group.reserved)
    }
  }

  if reserved.any((name, _) => not groups.any(group => group.name == name)) {
    fail invalid("reserved", "names a group that the network lacks")
  }

  var changed = List<Group>()
  for group in groups {
    wanted = reserved.get(group.name) else group.reserved
    if wanted > group.circuits {
      fail invalid("reserved", "can't be more than a group's circuits")
    }

    changed.push(Group { ..group, reserved: wanted })
  }

  changed
}
