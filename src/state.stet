// The stored data, and the rules that every change to it has to follow.
import server/private_rows { Private }
import server/saved_state { Tx }
import server/store
import ./network { Network }

// Every key begins with the id of the planner who owns the row.
pub type State {
  pub networks: store.Table<(Text, Text), Private<Network>> = store.Table(),  // by name
}

pub State is store.Tables

pub const database = saved_state.Database<State>.new()

// Deletes a removed planner's rows. The library calls it as that planner.
pub fn State.remove_planner(edit self, edit tx: Tx, _planner: Str) {
  State { networks: _ } = self  // A new table won't compile until it's listed here.
  _ = @networks.remove_range(:under(tx.user_id))
}

pub State is saved_state.Stored {
  keeps_members = true

  fn rules(before: State, after: State, edit tx: Tx) {
    State { networks } = after  // A new table won't compile until it's listed here.
    planner = copy tx.user_id

    only_own_rows = networks.all_changes(before.networks, (key, _, _) => key.0 == planner)
    tx.guard_rule("a planner can change only their own rows", only_own_rows)

    tx.guard_rule(
      "a planner has at most 100 networks",
      networks.count_under(planner) <= 100,
      message: "You already have 100 networks. Delete one first.",
    )
  }
}
