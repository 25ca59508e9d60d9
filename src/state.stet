// The stored data, and the rules that every change to it has to follow.
import server/private_rows { Private }
import server/saved_state { Tx }
import server/store
import ./network { Network, Route }
import ./run { Run }

// A planner's id, and a run's.
pub type RunKey = (Text, Text)

// Every key begins with the id of the planner who owns the row.
pub type State {
  pub networks: store.Table<(Text, Text), Private<Network>> = store.Table(),  // by name
  pub runs: store.Table<RunKey, Private<Run>> = store.Table(),

  // A run's routes never change, so they're kept apart from the row that each call rewrites.
  pub routes: store.Table<RunKey, Private<Map<Text, Route>>> = store.Table(),
}

pub State is store.Tables

pub const database = saved_state.Database<State>.new()

pub fn State.remove_run(edit self, key: RunKey) {
  State { networks: _, runs: _, routes: _ } = self  // A new table has to be listed here.
  @runs.remove(key)
  @routes.remove(key)
}

// Deletes some of a removed planner's rows, and returns whether there may be more. The library
// calls it as that planner.
pub fn State.remove_planner(edit self, edit tx: Tx, _planner: Str) -> Bool {
  if @runs.all().under(tx.user_id).limit(1).keys() is [key] {
    @remove_run(key)
    return true
  }

  _ = @networks.remove_range(:under(tx.user_id))
  false
}

pub State is saved_state.Stored {
  keeps_members = true

  fn rules(before: State, after: State, edit tx: Tx) {
    State { networks, runs, routes } = after  // A new table won't compile until it's listed here.
    planner = copy tx.user_id

    only_own_rows = networks.all_changes(before.networks, (key, _, _) => key.0 == planner)
      and runs.all_changes(before.runs, (key, _, _) => key.0 == planner)
      and routes.all_changes(before.routes, (key, _, _) => key.0 == planner)
    tx.guard_rule("a planner can change only their own rows", only_own_rows)

    tx.guard_rule(
      "a planner has at most 100 networks",
      networks.count_under(planner) <= 100,
      message: "You already have 100 networks. Delete one first.",
    )

    tx.guard_rule(
      "a planner has at most 100 runs",
      runs.count_under(planner) <= 100,
      message: "You already have 100 runs. Delete one first.",
    )
  }
}
