// The wall board: a run's occupancy and blocked calls, as server-sent events.
import json
import sse
import server/http { Request, SignedIn }
import server/rules
import server/updates
import server/verbs { Verbs }
import ./access
import ./run { RunView }
import ./state { database }

pub fn add_routes(edit router: http.Router<Text>) { router.stream("GET /runs/:id/board", watch) }

// Each event is the whole board, so one that reconnects or falls behind has nothing to catch up on.
fn watch(caller: SignedIn<Text>, edit out: http.Stream, request: Request, id: Str) {
  viewer = access.viewer_for(caller)
  nothing_shown: RunView? = none
  updates.stream(
    request,
    rules.caller(caller),
    updates.Options {},
    edit out,
    nothing_shown,
    () => (database.state(), database.members()),
    (state, shown, events) => {
      board = viewer.open(state.runs.get(viewer.key(id))).view(id)
      if shown != board {
        events.push(sse.Event { name: "board", data: json.encode(board) })
        shown = board
      }

      :wait
    },
  )
}
