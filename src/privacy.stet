// Proves that what a planner reads doesn't depend on anyone else's rows. Nothing calls this code.
//
// Each GET of networks, runs, figures or sizings looks up its rows by one of the functions named
// here, and makes its reply from what that returns alone. Add a lemma for each new one.
import error
import ./access { Viewer }
import ./figures
import ./network_routes
import ./run_routes
import ./sizing_routes
import ./state { HourKey, RunKey, SizingKey, State }

// The two states have the same rows of this planner's. Everyone else's may be anything.
spec fn look_alike(a: State, b: State, planner: Str) -> Bool {
  every key: RunKey {
    if key.0 == planner {
      identical(a.networks.row(key), b.networks.row(key))
        and identical(a.runs.row(key), b.runs.row(key))
        and identical(a.routes.row(key), b.routes.row(key))
    }
  }
    and every key: HourKey {
      if key.0 == planner {
        identical(a.totals.row(key), b.totals.row(key))
          and identical(a.tallies.row(key), b.tallies.row(key))
      }
    }
    and every key: SizingKey {
      if key.0 == planner { identical(a.sizings.row(key), b.sizings.row(key)) }
    }
}

pub proof fn others_networks_are_hidden(a: State, b: State, viewer: Viewer, name: Str) {
  require look_alike(a, b, viewer.planner())
  claim identical(network_routes.names(a, viewer), network_routes.names(b, viewer))
  claim identical(
    outcome(() => network_routes.named(a, viewer, name)),
    outcome(() => network_routes.named(b, viewer, name)),
  )

  same_keys(
    a.networks.keys_in(:under(viewer.planner())),
    b.networks.keys_in(:under(viewer.planner())),
  )
}

pub proof fn others_runs_are_hidden(a: State, b: State, viewer: Viewer, id: Str) {
  require look_alike(a, b, viewer.planner())
  claim identical(
    outcome(() => run_routes.view_of(a, viewer, id)),
    outcome(() => run_routes.view_of(b, viewer, id)),
  )
  claim identical(
    outcome(() => run_routes.summaries(a, viewer)),
    outcome(() => run_routes.summaries(b, viewer)),
  )

  same_keys(a.runs.keys_in(:under(viewer.planner())), b.runs.keys_in(:under(viewer.planner())))
}

pub proof fn others_figures_are_hidden(a: State, b: State, viewer: Viewer, id: Str) {
  require look_alike(a, b, viewer.planner())
  claim identical(
    outcome(() => figures.group_history_of(a, viewer, id)),
    outcome(() => figures.group_history_of(b, viewer, id)),
  )
  claim identical(
    outcome(() => figures.destination_history_of(a, viewer, id)),
    outcome(() => figures.destination_history_of(b, viewer, id)),
  )

  same_keys(a.totals.keys_in(:under(viewer.key(id))), b.totals.keys_in(:under(viewer.key(id))))
}

pub proof fn others_sizings_are_hidden(a: State, b: State, viewer: Viewer, id: Str) {
  require look_alike(a, b, viewer.planner())
  claim identical(
    outcome(() => sizing_routes.sizings_of(a, viewer, id)),
    outcome(() => sizing_routes.sizings_of(b, viewer, id)),
  )

  same_keys(a.sizings.keys_in(:under(viewer.key(id))), b.sizings.keys_in(:under(viewer.key(id))))
}

proof fn same_keys<K: Key + Ordered>(a: [K], b: [K]) {
  require every i in 1..a.size { a[i - 1] < a[i] }, every i in 1..b.size { b[i - 1] < b[i] }
  require every key in a { b.has(key) }, every key in b { a.has(key) }
  claim identical(a, b)

  same_members_sorted(a, b, (x, y) => x < y)
}

// A refusal could give a row away too, so those are compared as well.
type Outcome<T> = replied(T) | refused(error.Error)

fn outcome<T>(reply: fn() -> T fails error.Error) -> Outcome<T> {
  :replied(reply() catch refusal { return :refused(refusal) })
}
