// The whole server against a plain model, on generated networks. The model is written from SPEC.md
// and NOTES.md. It goes by names and keeps a list of every try, and shares no code with the router.
// It takes a seed's calls from the real generator, which has its own tests.
import json
import server/scenarios { TestClient }
import ./load { Demand, Load }
import ./network { Destination, Group, Network }
import ./scenes {
  arrival_of, await_finish, await_sizings, busy, define, destinations_of, give_load, hours_of,
  new_run, north, path_of, post_events, release_of, sign_up, with_server,
}

with scenarios

// ## The model

// `blocked` is the first try of a call that nobody carried.
type Fate = carried | refused | blocked
data Try { hour: Int, to: Text, group: Text, is_overflow: Bool, fate: Fate }

type Model {
  network: Network,
  clock_ms: Int = 0,
  carriers: Map<Text, Text> = Map(),  // of the calls in progress
  tries: List<Try> = [],
}

fn Model.hour(self) -> Int { @clock_ms / 3_600_000 }
fn Model.busy(self, group: Str) -> Int { @carriers.count((_, carrier) => carrier == group) }

// Returns the group that carries the call.
fn Model.arrive(edit self, call: Str, to: Str) -> Text? {
  destination = @network.destinations.first_where(it => it.name == to) else panic("no such place")
  first_try = @tries.size
  for name in [destination.first_choice] + destination.alternates {
    if @offer(call, to, name, is_overflow: name != destination.first_choice) { return name }
  }

  last_resort = copy @network.last_resort
  if last_resort is some(name) and not @tries[first_try..].any(it => it.group == name) {
    if @offer(call, to, name, is_overflow: true) { return name }
  }

  @tries[first_try].fate = :blocked
  none
}

// Returns whether the group carries the call.
fn Model.offer(edit self, call: Str, to: Str, name: Str, is_overflow: Bool) -> Bool {
  group = @network.groups.first_where(it => it.name == name) else panic("no such group")
  has_room = group.circuits - @busy(name) > if is_overflow { group.reserved } else { 0 }
  fate = if has_room { Fate.carried } else { Fate.refused }
  @tries.push(Try { hour: @hour(), to, group: name, is_overflow, fate })
  if has_room { @carriers[call] = name }
  has_room
}

// Returns a group's five counts among `tries`, in the order that the server shows them.
fn counts_in(tries: [Try], group: Str) -> List<Int> {
  first = tries.filter(it => it.group == group and not it.is_overflow)
  overflow = tries.filter(it => it.group == group and it.is_overflow)
  [
    first.size,
    first.count(it => it.fate is :carried),
    overflow.size,
    overflow.count(it => it.fate is :carried),
    first.count(it => it.fate is :blocked),
  ]
}

fn Model.csv_rows(self) -> List<Text> {
  var rows = List<Text>()
  for hour in 0..=@hour() {
    for group in @network.groups {
      n = counts_in(@tries.filter(it => it.hour == hour), group.name)
      blocking = if n[0] == 0 { "" } else { (F64(n[4]) / F64(n[0])).to_fixed(6) }
      rows.push(
        "{hour},{group.name},{group.circuits},{group.reserved},"
          + "{n[0]},{n[1]},{n[2]},{n[3]},{n[1] + n[3]},{n[4]},{blocking}"
      )
    }
  }

  rows
}

fn Model.destination_rows(self) -> List<Text> {
  var rows = List<Text>()
  for hour in 0..=@hour() {
    for destination in @network.destinations {
      tries = @tries.filter(it => it.hour == hour and it.to == destination.name)
      offered = tries.count(it => not it.is_overflow)
      first_choice = tries.count(it => it.fate is :carried and not it.is_overflow)
      overflow = tries.count(it => it.fate is :carried and it.is_overflow)
      blocked = tries.count(it => it.fate is :blocked)
      blocking = if offered == 0 { "" } else { (F64(blocked) / F64(offered)).to_fixed(6) }
      rows.push(
        "{hour},{destination.name},{offered},{first_choice},{overflow},{blocked},{blocking}"
      )
    }
  }

  rows
}

const shown_counts: List<Text> = [
  "first_choice_offered", "first_choice_carried", "overflow_offered", "overflow_carried", "blocked",
]

// Compares all that a board and the downloads show.
fn expect_same(model: Model, client: TestClient, run: Str) {
  shown = client.get(run)
  expect shown.int_at("run.clock_ms") == model.clock_ms
  expect shown.int_at("run.arrivals") == model.tries.count(it => not it.is_overflow)
  expect shown.int_at("run.carried") == model.tries.count(it => it.fate is :carried)
  expect shown.int_at("run.blocked") == model.tries.count(it => it.fate is :blocked)
  for i, group in model.network.groups {
    expect shown.text_at("groups.{i}.name") == group.name
    expect ["circuits", "reserved", "busy"].map(name => shown.int_at("groups.{i}.{name}"))
      == [Int(group.circuits), group.reserved, model.busy(group.name)]
    expect shown_counts.map(name => shown.int_at("groups.{i}.{name}"))
      == counts_in(model.tries, group.name)
  }

  expect hours_of(client, run)[1..] == model.csv_rows()
  expect destinations_of(client, run)[1..] == model.destination_rows()
}

// ## Generated networks

type Few = Int where 0 <= it <= 2
type Trunk = west | east | north
type Place = york | hull | leeds
data Shape { open: Few, reserved: Few }

// A route's repeats are left out.
data Plan { shapes: [Shape; 3], routes: [[Trunk; 3]; 3], last_resort: Trunk? }

fn Plan.network(self) -> Network {
  groups = Trunk.all.map(trunk => {
    Shape { open, reserved } = @shapes[Int(trunk)]
    Group { name: trunk.name, circuits: open + reserved, reserved }
  })

  destinations = Place.all.map(place => {
    var names = List<Text>()
    for trunk in @routes[Int(place)] { names.push_unique(trunk.name) }
    Destination { name: place.name, first_choice: names[0], alternates: names[1..].map(it => it) }
  })

  Network { groups, destinations, last_resort: @last_resort?.name }
}

fn run_on(client: TestClient, network: Network) -> Text {
  define(client, "drawn", json.encode(network))
  new_run(client, "drawn")
}

// ## Posted events

type Gap = no_time | one_ms | to_last_ms_of_hour | two_hours
type CallId = Int where 0 <= it <= 7
data Event { call: CallId, destination: Place?, gap: Gap }  // A release has no destination.
type Batch = List<Event> where 1 <= it.size <= 5
type Batches = List<Batch> where it.size <= 8

fn Model.time_after(self, gap: Gap) -> Int? {
  match gap {
    :no_time => none
    :one_ms => @clock_ms + 1
    :to_last_ms_of_hour => (@hour() + 1) * 3_600_000 - 1
    :two_hours => @clock_ms + 7_200_000
  }
}

// Returns the event's answer, or none if it's refused.
fn Model.answer(edit self, call: Str, destination: Place?) -> Text? {
  (outcome, group) = if destination is some(place) {
    if @carriers.has(call) { return none }
    carrier = @arrive(call, place.name)
    (if carrier is none { "blocked" } else { "carried" }, carrier)
  } else {
    carrier = @carriers.swap_remove(call)
    (if carrier is none { "not_in_progress" } else { "released" }, carrier)
  }

  answer = json.object().put("call", call).put("outcome", outcome)
  if group is some(name) { answer.put("group", name).finish() } else { answer.finish() }
}

test "posted events agree with the model" (plan: Plan, batches: Batches) {
  with_server(() => {
    ann = sign_up("ann")
    run = run_on(ann, plan.network())
    var model = Model { network: plan.network() }
    for batch in batches {
      var next = copy model, events = List<Text>(), answers = List<Text?>()
      for Event { call, destination, gap } in batch {
        at_ms = next.time_after(gap)
        events.push(match destination {
          some(place) => arrival_of("{call}", place.name, at_ms)
          none => release_of("{call}", at_ms)
        })

        next.clock_ms = at_ms else next.clock_ms
        answers.push(next.answer("{call}", destination))
      }

      reply = post_events(ann, run, events)
      if answers.has(none) {
        expect reply.text_at("error") == "call_in_progress"
      } else {
        expect reply.json_at("results") == "[" + answers.filter_map(it => it).join(",") + "]"
        model = next
        expect_same(model, ann, run)
      }
    }
  })
}

// ## Seeded loads and their replays

// With a mean hold of 20 minutes, these rates range from silence to overload.
data Stream { destination: Place, rates: [Few; 3] }
type Streams = List<Stream> where 1 <= it.size <= 4

fn load_of(seed: Int, streams: [Stream], warm_up_hours: Few) -> Load {
  demands = streams.map(stream => Demand {
    destination: stream.destination.name,
    calls_per_hour: stream.rates.map(rate => rate * rate * 5),
    mean_hold_seconds: 1_200,
  })

  Load { seed, demands, warm_up_hours }
}

// Returns a load with no warm-up, whose demands have their first rate once more for each hour of
// it.
fn spelled_out(load: Load) -> Load {
  var demands = copy load.demands
  for _ in 0..load.warm_up_hours {
    for edit demand in demands { demand.calls_per_hour.insert(0, demand.calls_per_hour[0]) }
  }

  Load { seed: load.seed, demands }
}

fn Model.forget_first_hours(edit self, hours: Int) {
  @tries = @tries.filter(it => it.hour >= hours).map(it => Try { ..it, hour: it.hour - hours })
  @clock_ms -= hours * 3_600_000
}

fn model_after(network: Network, posted: Load) -> Model {
  load = spelled_out(posted)
  var model = Model { network }, ends_ms = Map<Text, Int>()
  for hour in 0..load.hours() {
    for i, arrival in load.arrivals_in(hour) {
      model.clock_ms = arrival.at_ms
      model.carriers.retain((call, _) => ends_ms[call] > arrival.at_ms)
      ends_ms["{hour} {i}"] = arrival.ends_ms
      _ = model.arrive("{hour} {i}", load.demands[arrival.demand].destination)
    }
  }

  model.clock_ms = load.hours() * 3_600_000 - 1
  model.carriers.retain((call, _) => ends_ms[call] >= load.hours() * 3_600_000)
  model.forget_first_hours(posted.warm_up_hours)
  model
}

// Both runs are compared with a model that's given the same calls, so any call that a change of
// groups added, dropped or moved would show.
test "a load and its replay agree with the model" (
  plan: Plan,
  seed: Int,
  streams: Streams,
  warm_up_hours: Few,
  sizes: [Few?; 3],
  reservations: [Few?; 3],
) {
  with_server(() => {
    ann = sign_up("ann")
    (run, load) = (run_on(ann, plan.network()), load_of(seed, streams, warm_up_hours))
    give_load(ann, run, json.encode(load))

    var changed = plan.network(), circuits = json.object(), reserved = json.object()
    for i, beyond_reserved in sizes {
      edit group = changed.groups[i]
      group.circuits = group.reserved + (beyond_reserved else continue)
      circuits = circuits.put(group.name, group.circuits)
    }

    for i, wanted in reservations {
      edit group = changed.groups[i]
      group.reserved = min(wanted else continue, group.circuits)
      reserved = reserved.put(group.name, group.reserved)
    }

    // The original may still be playing, and the planner's network has been replaced.
    define(ann, "drawn", north)
    changes = json.object().object("circuits", circuits).object("reserved", reserved)
    replay = path_of(ann.post("{run}/replays", changes.finish()))
    for (path, network) in [(run, plan.network()), (replay, changed)] {
      await_finish(ann, path)
      expect ann.get(path).int_at("run.load.seed") == seed
      expect ann.get(path).int_at("run.load.warm_up_hours") == warm_up_hours
      expect_same(model_after(network, load), ann, path)
    }
  })
}

// ## Sizings

type Tenths = Int where 0 <= it <= 9

// A list in which nothing is chosen is left out.
data Ask { group: Trunk, target: Tenths, hours: [Bool; 3], places: [Bool; 3] }
data Judged { destination: Text, offered: Int, blocked: Int }

fn Ask.body(self) -> Text {
  hours = [0, 1, 2].filter(hour => @hours[hour])
  places = Place.all.filter(place => @places[Int(place)]).map(place => "{place.name}")
  var body = json.object().put("group", @group.name).put("target", F64(@target) / 10.0)
  if not hours.is_empty() { body = body.put("hours", hours.reversed()) }
  if not places.is_empty() { body = body.put("destinations", places.reversed()) }
  body.finish()
}

// Returns the calls of each destination that's judged, when the group has this many circuits.
fn Ask.judged_at(self, circuits: Int, network: Network, load: Load) -> List<Judged> {
  var resized = copy network
  resized.groups[Int(@group)].circuits = circuits
  calls = model_after(resized, load).tries
    .filter(it => not it.is_overflow and (@hours[it.hour] or not @hours.has(true)))
  Place.all.filter(place => @places[Int(place)] or not @places.has(true)).map(place => Judged {
    destination: place.name,
    offered: calls.count(it => it.to == place.name),
    blocked: calls.count(it => it.to == place.name and it.fate is :blocked),
  })
}

fn Ask.is_met_by(self, judged: [Judged]) -> Bool {
  judged.all(it => it.blocked * 10 <= @target * it.offered)
}

fn worst_as_json(judged: [Judged]) -> Text {
  ranked = judged.filter(it => it.offered > 0).sorted_by(it => -F64(it.blocked) / F64(it.offered))
  Judged { destination, offered, blocked } = ranked.first() else return "null"
  json.object()
    .put("destination", destination)
    .put("offered", offered)
    .put("blocked", blocked)
    .finish()
}

test "a sizing agrees with the model" (
  plan: Plan,
  seed: Int,
  streams: Streams,
  warm_up_hours: Few,
  ask: Ask,
) {
  with_server(() => {
    ann = sign_up("ann")
    (network, load) = (plan.network(), load_of(seed, streams, warm_up_hours))
    run = run_on(ann, network)
    give_load(ann, run, json.encode(load))
    expect ann.post("{run}/sizings", ask.body()).status() == 202

    listed = await_sizings(ann, run)
    group = network.groups[Int(ask.group)]
    largest = 100_000 - network.groups.filter(it => it != group).sum(it => Int(it.circuits))
    at_largest = ask.judged_at(largest, network, load)
    run_meets_it = ask.is_met_by(ask.judged_at(group.circuits, network, load))
    if not run_meets_it and not ask.is_met_by(at_largest) {
      expect listed.text_at("sizings.0.status") == "unreachable"
      expect listed.json_at("sizings.0.circuits") == "null"
      expect listed.json_at("sizings.0.worst") == worst_as_json(at_largest)
      return
    }

    found = listed.int_at("sizings.0.circuits")
    expect listed.text_at("sizings.0.status") == "found" and group.reserved <= found <= largest
    expect found <= group.circuits or not run_meets_it
    at_found = ask.judged_at(found, network, load)
    expect ask.is_met_by(at_found) and listed.json_at("sizings.0.worst") == worst_as_json(at_found)
    expect found == group.reserved or not ask.is_met_by(ask.judged_at(found - 1, network, load))
  })
}
