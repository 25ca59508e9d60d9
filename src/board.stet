// The wall board's feed. It's told whenever its run changes, and then reads GET /runs/:id.
import server/http { Request, SignedIn }
import server/updates
import server/verbs { Verbs }
import ./access { planner_or_board }
import ./run_routes
import ./state { database }

pub fn add_routes(edit router: http.Router<Text>) {
  router.with(http.Options { caller_kinds: planner_or_board }, group => {
    group.stream("GET /runs/:id/board", watch)
  })
}

// A run's counts only rise, so it never returns to an earlier state, and a call that comes and goes
// between two checks is still noticed.
fn watch(caller: SignedIn<Text>, edit out: http.Stream, request: Request, id: Str) {
  updates.notify_on_change(request, caller.id, edit out, () => {
    // This is asked at every check, so that a feed ends as soon as its key does.
    viewer = access.viewer_for_watching(caller, database.members())
    some(run_routes.view_of(database.state(), viewer, id))
  })
}
