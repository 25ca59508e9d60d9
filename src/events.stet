// The arrivals and releases that a traffic generator posts to a run.
import error
import json { Json }
import server/http { Request, Response, SignedIn }
import server/verbs { Verbs }
import ./access { Viewer, planner_or_generator }
import ./network { Name, Route }
import ./run { EventTime, Run, hour_ms }
import ./state { Call, CallKey, HourKey, State, database }
import ./switch { Switch }
import ./tally { Tally, counts_once }

pub fn add_routes(edit router: http.Router<Text>) {
  router.with(http.Options { max_body: 1 << 20, caller_kinds: planner_or_generator }, group => {
    group.write("POST /runs/:id/events", post)
  })
}

// This is longer than a Name, since recorded traces use SIP Call-IDs.
type CallId = Text where not it.is_blank() and it.size <= 256, "must have 1 to 256 bytes"

// An event that has no time happens at the run's clock.
data Arrival { call: CallId, destination: Name, at_ms: EventTime? }
data Release { call: CallId, at_ms: EventTime? }
type Event = arrival(Arrival) | release(Release)
Event is Json { tag = :member("type") }

type Events = List<Event> where 1 <= it.size <= 1_000, "must have 1 to 1000 events"
data Batch is Json { events: Events }

// A trace may release a call that this run blocked, or that began before the recording. That's
// `not_in_progress`, and frees nothing.
type Outcome = carried | blocked | released | not_in_progress
data Answer { call: Text, outcome: Outcome, group: Text? = none }
data Answers is Json { results: List<Answer> }

// A batch is one change, so if an event is refused, none of them happens.
fn post(caller: SignedIn<Text>, request: Request, id: Str, batch: Batch) -> Response {
  // The reply has one answer for each event, in order.
  claim before http.json_of<Answers>(_, sent) { answers_each(sent.results, batch.events) }

  database.write(request, caller, (state, tx) => {
    results = apply_batch(edit state, access.writer_for(tx), id, batch.events)
    http.json_of(200, Answers { results })
  })
}

fn apply_batch(edit state: State, viewer: Viewer, id: Str, events: [Event]) -> List<Answer> {
  // Each arrival is routed by the routes that this run was started with.
  claim before arrive(_, _, _, _, given, _) {
    viewer.read((old state).routes.row(viewer.key(id))) == given
  }

  claim never uses Switch.offer except [arrive]
  claim if succeeds { answers_each(result, events) }

  // It writes only this run, and only its hours that aren't over.
  claim if succeeds { only_advances(old state, state, viewer, id) }

  var run = viewer.open(state.runs.get(viewer.key(id))), answers = List<Answer>()
  if run.status() is not :open {
    fail error.conflict("this run's traffic comes from its load", code: "run_is_seeded")
  }

  if not state.has_had_traffic(viewer.key(id), run) { run.counts_destinations = true }

  routes = viewer.open(state.routes.get(viewer.key(id)))
  var tallies = viewer.read(state.tallies.get((viewer.planner(), id, run.hour())))
    else List.filled(routes.size, Tally {})
  for i, event in events {
    invariant only_advances(old state, state, viewer, id) and run.load is none
    invariant viewer.read((old state).runs.row(viewer.key(id))) is some(was)
      and run.clock_ms >= was.clock_ms

    key: CallKey = (viewer.planner(), id, event.call())
    at_ms = event.at_ms() else run.clock_ms

    // The hour's totals are final.
    if at_ms / hour_ms > run.hour() { state.save_run(viewer, id, run, tallies) }

    answer = {
      run.move_clock(at_ms)
      match event {
        :arrival(arrival) => arrive(edit state, edit run, edit tallies, key, routes, arrival)
        :release(_) => release(edit state, edit run, key)
      }
    } catch e {
      fail error.with_field(e, "events[{i}]")
    }

    answers.push(answer)
  }

  state.save_run(viewer, id, run, tallies)
  answers
}

fn arrive(
  edit state: State,
  edit run: Run,
  edit tallies: List<Tally>,
  key: CallKey,
  routes: Map<Text, Route>,
  arrival: Arrival,
) -> Answer {
  // A call is offered once, on its own destination's route, unless that's unknown or its id is in
  // use.
  claim succeeds == (routes.has(arrival.destination) and (old state).calls.row(key) is none)
  claim run.switch.arrivals == (old run).switch.arrivals + Int(succeeds)
  claim before Switch.offer(_, offered) { routes.get(arrival.destination) == offered }

  // The answer and the stored call both name the group that the switch chose.
  claim if succeeds {
    last Switch.offer(_, _) returned carrier
      and state.calls.row(key)?.group == carrier
      and if carrier is some(at) {
        result.outcome is :carried and result.group == run.switch.trunks[at].group.name
      } else {
        result.outcome is :blocked and result.group is none
      }
  }

  // It's counted once for its own destination, under what became of it, and for no other.
  claim if succeeds {
    last Switch.offer(_, offered) returned carrier
      and routes.position(arrival.destination) is some(own)
      and counts_once((old tallies)[own], tallies[own], offered, carrier)
      and tallies.size == (old tallies).size
      and every i, tally in tallies { i == own or tally == (old tallies)[i] }
  }

  destination = routes.position(arrival.destination)
    else fail error.bad_request("the network has no such destination", code: "unknown_destination")
  if state.calls.has(key) {
    fail error.conflict("a call with this id is in progress", code: "call_in_progress")
  }

  route = routes.value_at(destination)
  carrier = run.switch.offer(route)
  tallies[destination].add_call(route, carrier)
  group = carrier else return Answer { call: key.2, outcome: :blocked }
  state.calls.insert(key, Call { group })
  Answer { call: key.2, outcome: :carried, group: run.switch.trunks[group].group.name }
}

fn release(edit state: State, edit run: Run, key: CallKey) -> Answer {
  // It frees the one circuit that this call holds, if it holds any.
  claim state.calls.row(key) is none
  claim every i, trunk in run.switch.trunks {
    trunk.busy == (old run).switch.trunks[i].busy - Int((old state).calls.row(key)?.group == i)
  }

  Call { group } = state.calls.get(key)
    else return Answer { call: key.2, outcome: :not_in_progress }
  state.calls.remove(key)
  run.switch.release(group)
  Answer { call: key.2, outcome: :released, group: run.switch.trunks[group].group.name }
}

fn Event.call(self) -> Str {
  match self {
    :arrival(arrival) => arrival.call
    :release(release) => release.call
  }
}

fn Event.at_ms(self) -> EventTime? {
  match self {
    :arrival(arrival) => arrival.at_ms
    :release(release) => release.at_ms
  }
}

// ## The terms of the claims

spec fn answers_each(answers: [Answer], events: [Event]) -> Bool {
  answers.size == events.size and every i, event in events { answers[i].call == event.call() }
}

spec fn only_advances(before: State, after: State, viewer: Viewer, id: Str) -> Bool {
  was = viewer.read(before.runs.row(viewer.key(id))) else return false
  now = viewer.read(after.runs.row(viewer.key(id))) else return false
  now.first_open_hour() >= was.first_open_hour()
    and after.runs.differs_only_at(before.runs, viewer.key(id))
    and every key: CallKey {
      (key.0, key.1) == viewer.key(id) or after.calls.row(key) == before.calls.row(key)
    }
    and every key: HourKey {
      identical(after.totals.row(key), before.totals.row(key))
        or ((key.0, key.1) == viewer.key(id)
          and key.2 >= was.first_open_hour()
          and after.totals.row(key) is not none)
    }
    and every key: HourKey {
      identical(after.tallies.row(key), before.tallies.row(key))
        or ((key.0, key.1) == viewer.key(id)
          and key.2 >= was.first_open_hour()
          and after.tallies.row(key) is not none)
    }
}
