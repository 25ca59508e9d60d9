// The routes that start and show runs.
import json { Json }
import server/http { Created, Reply, Request, Response, SignedIn }
import server/private_rows { Private }
import server/verbs { Verbs }
import ./access { Viewer, planner_or_board }
import ./network { Name }
import ./run { Run, RunView, Summary }
import ./state { State, database }
import ./switch { Switch }

pub fn add_routes(edit router: http.Router<Text>) {
  router.write("POST /runs", create)
  router.with(http.Options { caller_kinds: planner_or_board }, group => {
    group.read("GET /runs", list)
    group.read("GET /runs/:id", show)
  })
}

data NewRun is Json { network: Name }

fn create(caller: SignedIn<Text>, request: Request, new: NewRun) -> Response {
  database.write(request, caller, (state, tx) => {
    id = tx.new_id()
    run = start_run(edit state, access.writer_for(tx), id, new.network, tx.now)
    Created(run.view(id)).respond()
  })
}

fn start_run(edit state: State, viewer: Viewer, id: Str, name: Name, now: Moment) -> Run {
  // The run is saved with the named network's groups, and with routes over those same groups.
  claim if succeeds {
    viewer.read((old state).networks.row(viewer.key(name))) is some(network)
      and viewer.read(state.runs.row(viewer.key(id))) is some(run)
      and viewer.read(state.routes.row(viewer.key(id))) is some(routes)
      and run.switch.groups() == network.groups
      and network.is_routed_by(routes)
  }

  network = viewer.open(state.networks.get(viewer.key(name)))
  run = Run { network: name, created_at: now, switch: Switch(network.groups) }
  state.runs.insert(viewer.key(id), Private(viewer.planner(), run))
  state.routes.insert(viewer.key(id), Private(viewer.planner(), network.routes()))
  run
}

data RunList is Json { runs: List<Summary> }

fn list(caller: SignedIn<Text>, request: Request) -> RunList {
  viewer = access.viewer_for_watching(caller, database.members())
  database.read(request, state => RunList { runs: summaries(state, viewer) })
}

pub fn summaries(state: State, viewer: Viewer) -> List<Summary> {
  keys = state.runs.keys_in(:under(viewer.planner()))
  summaries_of(keys.map(key => (key.1, state.runs.get(key))), viewer)
}

// This isn't given the table, so privacy.stet's proof needn't look inside it.
fn summaries_of(rows: [(Text, Private<Run>?)], viewer: Viewer) -> List<Summary> {
  rows.map(((id, row)) => viewer.open(row).summary(id))
}

fn show(caller: SignedIn<Text>, request: Request, id: Str) -> RunView {
  viewer = access.viewer_for_watching(caller, database.members())
  database.read(request, state => view_of(state, viewer, id))
}

pub fn view_of(state: State, viewer: Viewer, id: Str) -> RunView {
  viewer.open(state.runs.get(viewer.key(id))).view(id)
}
