// Deleting is a planner's only way to make room, so it has to work however full the server is.
import error
import tasks
import server/http { Request, Response, SignedIn }
import server/saved_state
import ./state { State, database }

// Makes a route's change that only removes rows, and replies with 204.
pub inline fn write(
  request: Request,
  caller: SignedIn<Text>,
  remove: saved_state.Edit<State>,
) -> Response {
  first_try = if_room(() => database.write(request, caller, (state, tx) => {
    tx.allow_when_full()
    remove(edit state, edit tx)
    http.empty(204)
  }))

  if first_try is some(response) { return response }

  // A request gets only one `write`. These save no idempotency key, which may be what didn't fit.
  retry_while_full(() => database.change(caller, (state, tx) => {
    tx.allow_when_full()
    remove(edit state, edit tx)
  }))

  http.empty(204)
}

// The store compacts its journal during other changes. Near the memory limit, that can stop a
// change or two, however small they are, and briefly leave no room to check a password.
pub fn retry_while_full(step: concurrent fn() fails error.Error) {
  for _ in 0..10 {
    if if_room(() => step()) is not none { return }
    _ = tasks.sleep(200ms)
  }

  step()
}

// Returns none if the step was refused or stopped for want of room.
fn if_room<R: Copy + Owned>(step: concurrent fn() -> R fails error.Error) -> R? {
  some(tasks.isolated(() => step()) catch e {
    match e {
      tasks.StopReport(stop) if stop.reason is :memory => return none
      tasks.StopReport(stop) => panic("a deletion was stopped: {stop}")
      error.Error(refusal) if refusal.status is 503 | 507 and refusal.had_no_effect() => return none
      error.Error(refusal) => fail refusal
    }
  })
}
