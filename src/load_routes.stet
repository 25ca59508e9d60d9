// The route that gives a run its seeded load.
import server/http { Accepted, Reply, Request, Response, SignedIn }
import server/private_rows { Private }
import server/verbs { Verbs }
import ./access { planner_or_generator }
import ./load { Load }
import ./playback
import ./playing
import ./state { database }

pub fn add_routes(edit router: http.Router<Text>) {
  router.with(
    http.Options { max_body: 8 << 20, cpu: 1s, caller_kinds: planner_or_generator },
    group => {
      // allow(mass-assignment): a Load is just what its generator sent.
      group.write("POST /runs/:id/load", post_load)
    },
  )

  playback.run_in_background(edit router)
}

fn post_load(caller: SignedIn<Text>, request: Request, id: Str, load: Load) -> Response {
  load.check()
  database.write(request, caller, (state, tx) => {
    viewer = access.writer_for(tx)
    var run = viewer.open(state.runs.get(viewer.key(id)))
    _ = playing.routings_of(load, viewer.open(state.routes.get(viewer.key(id))))
    state.add_load(viewer.key(id), edit run, load)
    state.runs.put(viewer.key(id), Private(tx.user_id, run))
    playback.queue(edit tx, id)
    Accepted(run.summary(id)).respond()
  })
}
