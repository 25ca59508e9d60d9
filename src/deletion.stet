// Deleting a network, a run or an account. That's a planner's only way to make room, so it has to
// work however full the server is, and a full server only has room for a small change.
//
// So a request removes just enough to make the thing vanish, and leaves the rest to two jobs. One
// removes the rows of a planner who has left, a run at a time. The other sweeps away each removed
// run's calls and hours, a batch at a time.
import error
import tasks
import server/account
import server/api_keys
import server/http { Request, Response, SignedIn }
import server/jobs
import server/members
import server/saved_state { Tx }
import server/verbs { Verbs }
import ./access
import ./network { Name }
import ./state { Discarded, RunKey, State, database }

pub fn add_routes(edit router: http.Router<Text>) {
  router.write("DELETE /networks/:name", delete_network)
  router.write("DELETE /runs/:id", delete_run)
  router.with(members.slow, group => group.write("DELETE /me", delete_account))

  database.background(edit router, operator => {
    members.clean_up_removed(operator, database, remove_planner)
  })

  database.background(edit router, operator => {
    jobs.when_due(
      database,
      state => state.discarded.times(it => it.next_sweep),
      (state, tx, key) => {
        tx.act_for(operator, key.0)
        tx.allow_when_full()
        sweep(edit state, key)
      },
    )
  })
}

// ## The requests

fn delete_network(caller: SignedIn<Text>, request: Request, name: Name) -> Response {
  write_removal(request, caller, (state, tx) => {
    key = access.writer_for(tx).key(name)
    if not state.networks.has(key) { fail error.not_found() }
    state.networks.remove(key)
  })
}

fn delete_run(caller: SignedIn<Text>, request: Request, id: Str) -> Response {
  write_removal(request, caller, (state, tx) => {
    key = access.writer_for(tx).key(id)
    if not state.runs.has(key) { fail error.not_found() }
    remove_run(edit state, key, tx.now)
  })
}

// Ten minutes after logging in, a member has to send their password to do this.
fn delete_account(caller: SignedIn<Text>, request: Request) -> Response {
  password = account.password_if_sent(request)
  retry_while_full(() => members.confirm_caller(request, caller, password, database, grace: 600s))
  write_removal(request, caller, (_, tx) => {
    members.remove_account(edit tx, caller.id, members.as_self(), database)
  })
}

// ## Removing the rows

// Removes some of the rows of a planner who has left, and returns whether there may be more. The
// library calls it as that planner.
pub fn remove_planner(edit state: State, edit tx: Tx, _planner: Str) -> Bool {
  tx.allow_when_full()
  if state.runs.all().under(tx.user_id).limit(1).keys() is [key] {
    remove_run(edit state, key, tx.now)
    return true
  }

  _ = state.networks.remove_range(:under(tx.user_id))
  api_keys.revoke_team_keys(edit tx, copy tx.user_id)  // their boards' keys
  false
}

// Leaves the run's calls and hours to `sweep`.
pub fn remove_run(edit state: State, key: RunKey, now: Moment) {
  // A new table has to be listed here.
  State {
    networks: _,
    runs: _,
    routes: _,
    loads: _,
    calls: _,
    discarded: _,
    totals: _,
    tallies: _,
    sizings: _,
  } = state

  state.runs.remove(key)
  state.routes.remove(key)
  state.loads.remove(key)
  _ = state.sizings.remove_range(:under(key))
  if not is_swept(state, key) { state.discarded.put(key, Discarded { next_sweep: now }) }
}

// A change needs memory for each row that it removes. All 744 hours took about 2 MB, which a very
// full server refuses, so a batch is a small part of that. A call's row is smaller than an hour's.
const calls_per_sweep = 200
const hours_per_sweep = 25

// Removes the next batch of a discarded run's calls and hours.
pub fn sweep(edit state: State, key: RunKey) {
  if state.runs.has(key) { panic("a run's id isn't used again") }

  _ = state.calls.remove_range(:under(key), limit: calls_per_sweep)

  // The rules need an hour's totals and its tallies to go in the same change.
  _ = state.totals.remove_range(:under(key), limit: hours_per_sweep)
  _ = state.tallies.remove_range(:under(key), limit: hours_per_sweep)

  if is_swept(state, key) {
    state.discarded.remove(key)
  } else {
    // `jobs.when_due` saves a step only if it gives its row another time. This one is as good as
    // due already, so the next batch follows at once.
    _ = state.discarded.update(key, run => { run.next_sweep += 1ms })
  }
}

fn is_swept(state: State, key: RunKey) -> Bool {
  state.calls.count_under(key) == 0
    and state.totals.count_under(key) == 0
    and state.tallies.count_under(key) == 0
}

// ## Getting through a full server

// Makes a route's change that only removes rows, and replies with 204.
inline fn write_removal(
  request: Request,
  caller: SignedIn<Text>,
  remove: saved_state.Edit<State>,
) -> Response {
  first_try = if_room(() => database.write(request, caller, (state, tx) => {
    tx.allow_when_full()
    remove(edit state, edit tx)
    http.empty(204)
  }))

  if first_try is some(response) { return response }

  // A request gets only one `write`. These save no idempotency key, which may be what didn't fit.
  retry_while_full(() => database.change(caller, (state, tx) => {
    tx.allow_when_full()
    remove(edit state, edit tx)
  }))

  http.empty(204)
}

// The store compacts its journal during other changes. Near the memory limit, that can stop a
// change or two, however small they are, and briefly leave no room to check a password.
fn retry_while_full(step: concurrent fn() fails error.Error) {
  for _ in 0..10 {
    if if_room(() => step()) is not none { return }
    _ = tasks.sleep(200ms)
  }

  step()
}

// Returns none if the step was refused or stopped for want of room.
fn if_room<R: Copy + Owned>(step: concurrent fn() -> R fails error.Error) -> R? {
  some(tasks.isolated(() => step()) catch e {
    match e {
      tasks.StopReport(stop) if stop.reason is :memory => return none
      tasks.StopReport(stop) => panic("a deletion was stopped: {stop}")
      error.Error(refusal) if refusal.status is 503 | 507 and refusal.had_no_effect() => return none
      error.Error(refusal) => fail refusal
    }
  })
}
