// The routes that ask for a run's sizings, and list them.
import error
import json { Json }
import server/http { Accepted, Reply, Request, Response, SignedIn }
import server/private_rows { Private }
import server/verbs { Verbs }
import ./access { Viewer }
import ./errors { invalid }
import ./network { Name }
import ./sizing { Question, Sizing, SizingView }
import ./state { State, database }
import ./target { Target }
import ./trials

pub fn add_routes(edit router: http.Router<Text>) {
  // A question may list every destination.
  router.with(http.Options { max_body: 1 << 20 }, group => {
    group.write("POST /runs/:id/sizings", ask)
  })

  router.read("GET /runs/:id/sizings", list)
  trials.run_in_background(edit router)
}

data NewSizing is Json {
  group: Name,
  target: json.Number,
  hours: List<Int>?,
  destinations: List<Name>?,
}

fn ask(caller: SignedIn<Text>, request: Request, id: Str, new: NewSizing) -> Response {
  target =
    Target.of(new.target.source) else fail invalid("target", "must be at least 0 and less than 1")
  question = Question { group: new.group, target, hours: new.hours, destinations: new.destinations }
  database.write(request, caller, (state, tx) => {
    viewer = access.writer_for(tx)
    (sizing_id, sizing) = (tx.new_id(), new_sizing(state, viewer, id, question))
    trials.save(edit state, edit tx, id, sizing_id, sizing)
    Accepted(sizing.view(sizing_id)).respond()
  })
}

fn new_sizing(state: State, viewer: Viewer, id: Str, question: Question) -> Sizing {
  run = viewer.open(state.runs.get(viewer.key(id)))
  load =
    run.load else fail error.conflict("only a run with a seeded load can be sized", code: "no_load")
  routes = viewer.open(state.routes.get(viewer.key(id)))
  Sizing(question, run.switch.groups(), load.hours, routes.keys())
}

data SizingList is Json { sizings: List<SizingView> }

fn list(caller: SignedIn<Text>, request: Request, id: Str) -> SizingList {
  database.read(request, state => {
    viewer = access.viewer_for(caller)
    rows = sizings_of(state, viewer, id)
    SizingList { sizings: rows.map(((sizing_id, row)) => viewer.open(row).view(sizing_id)) }
  })
}

// Returns a run's sizings with their ids, oldest first.
pub fn sizings_of(state: State, viewer: Viewer, id: Str) -> List<(Text, Private<Sizing>?)> {
  if not state.runs.has(viewer.key(id)) { fail error.not_found() }
  state.sizings.keys_in(:under(viewer.key(id))).map(key => (key.2, state.sizings.get(key)))
}
