// The routes that start, show and delete runs.
import error
import json { Json }
import server/http { Created, Reply, Request, Response, SignedIn }
import server/jobs
import server/private_rows { Private }
import server/verbs { Verbs }
import ./access
import ./network { Name }
import ./run { Run, RunView, Summary }
import ./state { database }
import ./switch { Switch }

pub fn add_routes(edit router: http.Router<Text>) {
  router.write("POST /runs", create)
  router.read("GET /runs", list)
  router.read("GET /runs/:id", show)
  router.write("DELETE /runs/:id", delete)

  database.background(edit router, operator => {
    jobs.when_due(
      database,
      state => state.discarded.times(it => it.next_sweep),
      (state, tx, key) => {
        tx.act_for(operator, key.0)
        state.sweep_calls(key)
      },
    )
  })
}

data NewRun is Json { network: Name }

fn create(caller: SignedIn<Text>, request: Request, new: NewRun) -> Response {
  database.write(request, caller, (state, tx) => {
    viewer = access.writer_for(tx)
    network = viewer.open(state.networks.get(viewer.key(new.network)))
    id = tx.new_id()
    run = Run { network: new.network, created_at: tx.now, switch: Switch(network.groups) }
    state.runs.insert(viewer.key(id), Private(tx.user_id, run))
    state.routes.insert(viewer.key(id), Private(tx.user_id, network.routes()))
    Created(run.view(id)).respond()
  })
}

data RunList is Json { runs: List<Summary> }

fn list(caller: SignedIn<Text>, request: Request) -> RunList {
  database.read(request, state => {
    viewer = access.viewer_for(caller)
    var runs = List<Summary>()
    for row in state.runs.all().under(viewer.planner()) {
      runs.push(viewer.open(row.value()).summary(row.key().1))
    }

    RunList { runs }
  })
}

fn show(caller: SignedIn<Text>, request: Request, id: Str) -> RunView {
  database.read(request, state => {
    viewer = access.viewer_for(caller)
    viewer.open(state.runs.get(viewer.key(id))).view(id)
  })
}

fn delete(caller: SignedIn<Text>, request: Request, id: Str) -> Response {
  database.write(request, caller, (state, tx) => {
    key = access.writer_for(tx).key(id)
    if not state.runs.has(key) { fail error.not_found() }
    state.remove_run(key, tx.now)
    http.empty(204)
  })
}
