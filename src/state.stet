// The stored data, and the rules that every change to it has to follow.
import server/private_rows { Private }
import server/saved_state { Tx }
import server/store
import ./access
import ./network { Network, Route }
import ./run { Run }

// A planner's id, and a run's.
pub type RunKey = (Text, Text)

// A planner's id, a run's and a call's.
pub type CallKey = (Text, Text, Text)

// A posted call that's in progress, and the position of the group that carries it.
pub data Call { group: Size }

pub data CallIndexes { carrier: store.Index<(Text, Text, Int)> }

pub CallIndexes is store.Indexes<CallKey, Call> {
  fn add_keys(edit self, key: CallKey, call: Call) { @carrier.add((key.0, key.1, call.group)) }
}

// Every key begins with the id of the planner who owns the row.
pub type State {
  pub networks: store.Table<(Text, Text), Private<Network>> = store.Table(),  // by name
  pub runs: store.Table<RunKey, Private<Run>> = store.Table(),

  // A run's routes never change, so they're kept apart from the row that each call rewrites.
  pub routes: store.Table<RunKey, Private<Map<Text, Route>>> = store.Table(),
  pub calls: store.Table<CallKey, Call, store.InMemory, CallIndexes> = store.Table(),
}

pub State is store.Tables

pub const database = saved_state.Database<State>.new()

pub fn State.remove_run(edit self, key: RunKey) {
  State { networks: _, runs: _, routes: _, calls: _ } = self  // A new table has to be listed here.
  @runs.remove(key)
  @routes.remove(key)
  _ = @calls.remove_range(:under(key))
}

// Deletes some of a removed planner's rows, and returns whether there may be more. The library
// calls it as that planner.
pub fn State.remove_planner(edit self, edit tx: Tx, _planner: Str) -> Bool {
  if @runs.all().under(tx.user_id).limit(1).keys() is [key] {
    @remove_run(key)
    return true
  }

  _ = @networks.remove_range(:under(tx.user_id))
  false
}

pub State is saved_state.Stored {
  keeps_members = true

  fn rules(before: State, after: State, edit tx: Tx) {
    // A new table won't compile until it's listed here.
    State { networks, runs, routes, calls } = after
    planner = copy tx.user_id

    only_own_rows = networks.all_changes(before.networks, (key, _, _) => key.0 == planner)
      and runs.all_changes(before.runs, (key, _, _) => key.0 == planner)
      and routes.all_changes(before.routes, (key, _, _) => key.0 == planner)
      and calls.all_changes(before.calls, (key, _, _) => key.0 == planner)
    tx.guard_rule("a planner can change only their own rows", only_own_rows)

    // This looks only at the planner's own rows, which the rule above makes the only ones to
    // change.
    viewer = access.writer_for(tx)
    var changed_runs = Set<Text>()
    _ = runs.all_changes(before.runs, (key, _, _) => {
      changed_runs.add(key.1)
      true
    })

    _ = calls.all_changes(before.calls, (key, _, _) => {
      changed_runs.add(key.1)
      true
    })

    tx.guard_rule(
      "each busy circuit is held by one call",
      changed_runs.all(id => after.calls_match_busy(viewer, id)),
    )

    tx.guard_rule(
      "a planner has at most 100 networks",
      networks.count_under(planner) <= 100,
      message: "You already have 100 networks. Delete one first.",
    )

    tx.guard_rule(
      "a planner has at most 100 runs",
      runs.count_under(planner) <= 100,
      message: "You already have 100 runs. Delete one first.",
    )
  }
}

fn State.calls_match_busy(self, viewer: access.Viewer, id: Str) -> Bool {
  in_progress = @calls.count_under(viewer.key(id))
  run = viewer.read(@runs.get(viewer.key(id))) else return in_progress == 0
  for i, trunk in run.switch.trunks {
    if trunk.busy != @calls.count_by(it => it.carrier, (viewer.planner(), id, i)) { return false }
  }

  in_progress == run.switch.trunks.sum(trunk => Int(trunk.busy))
}
