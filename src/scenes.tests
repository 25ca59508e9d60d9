// Helpers for the tests that run the real server on a simulated network, disk and clock.
import json
import server/scenarios { Reply, TestClient, anonymous, as_user }
import ./main

pub fn with_server(scene: fn()) { scenarios.run(main.main, scene) }

pub fn sign_up(name: Str) -> TestClient {
  as_user(name).with_login(anonymous().post("/join", "name={name}&password={name}+password", :form))
}

pub fn log_in(name: Str) -> TestClient {
  as_user(name)
    .with_login(anonymous().post("/login", "name={name}&password={name}+password", :form))
}

// Calls to York overflow from their one direct circuit to the tandem, which Leeds depends on.
pub const north: Str = `{"groups":[`
  + `{"name":"direct","circuits":1,"reserved":0},`
  + `{"name":"tandem","circuits":3,"reserved":2}],"destinations":[`
  + `{"name":"york","first_choice":"direct","alternates":["tandem"]},`
  + `{"name":"leeds","first_choice":"tandem","alternates":[]}]}`

pub fn define(client: TestClient, name: Str, network: Str) {
  expect client.put("/networks/{name}", network).status() == 204
}

// Signs up a planner who has the network "north".
pub fn planner(name: Str) -> TestClient {
  client = sign_up(name)
  define(client, "north", north)
  client
}

// Starts a run on a network whose one destination, "d", has a group "g" of 200 circuits.
pub fn new_run_on_one(client: TestClient) -> Text {
  one = `{"groups":[{"name":"g","circuits":200,"reserved":0}],`
    + `"destinations":[{"name":"d","first_choice":"g"}]}`
  define(client, "one", one)
  new_run(client, "one")
}

// Starts a run, and returns its path.
pub fn new_run(client: TestClient, network: Str = "north") -> Text {
  path_of(client.post("/runs", json.object().put("network", network).finish()))
}

// Returns the path of the run that a request has started.
pub fn path_of(created: Reply) -> Text {
  expect created.status() == 201
  "/runs/{created.text_at("run.id")}"
}

pub fn arrival_of(call: Str, destination: Str, at_ms: Int? = none) -> Text {
  event = json.object().put("type", "arrival").put("call", call).put("destination", destination)
  event.put("at_ms", at_ms).finish()
}

pub fn release_of(call: Str, at_ms: Int? = none) -> Text {
  json.object().put("type", "release").put("call", call).put("at_ms", at_ms).finish()
}

pub fn post_events(client: TestClient, run: Str, events: [Text]) -> Reply {
  client.post("{run}/events", `{"events":[` + events.join(",") + "]}")
}

// Returns the busy counts of a run on "north".
pub fn busy(client: TestClient, run: Str) -> List<Int> {
  shown = client.get(run)
  [shown.int_at("groups.0.busy"), shown.int_at("groups.1.busy")]
}

pub fn hours_of(client: TestClient, run: Str) -> List<Text> { csv_lines(client, "{run}/hours.csv") }

pub fn destinations_of(client: TestClient, run: Str) -> List<Text> {
  csv_lines(client, "{run}/destinations.csv")
}

// Returns a destination's offered and blocked calls in these hours, from the CSV.
pub fn calls_to(client: TestClient, run: Str, destination: Str, hours: [Int]) -> (Int, Int) {
  var offered = 0, blocked = 0
  for row in destinations_of(client, run)[1..] {
    cells = row.split(',').list()
    if cells[1] == destination and hours.any(hour => cells[0] == "{hour}") {
      offered += cells[2].to_int() else panic("it's a count")
      blocked += cells[5].to_int() else panic("it's a count")
    }
  }

  (offered, blocked)
}

// Returns the lines of a CSV, without its byte-order mark or any quotes.
fn csv_lines(client: TestClient, path: Str) -> List<Text> {
  reply = client.get(path)
  expect reply.status() == 200 and reply.header("content-type") == "text/csv; charset=utf-8"
  reply.body.trim_prefix("\u{feff}").lines().map(line => line.replace(`"`, ""))
}

// Returns a client that has a new key of this planner's.
pub fn new_generator(owner: TestClient) -> TestClient {
  made = owner.post("/keys", "label={owner.name}&password={owner.name}+password", :form)
  as_user("{owner.name} generator").with_header("authorization", "Bearer {made.text_at("key")}")
}

// Returns a client that has a new board's key of this planner's, and the path that revokes it.
pub fn new_board(owner: TestClient) -> (TestClient, Text) {
  form = "label={owner.name}+wall&for=board&password={owner.name}+password"
  made = owner.post("/keys", form, :form)
  board = as_user("{owner.name} board").with_header("authorization", "Bearer {made.text_at("key")}")
  (board, "/keys/{made.text_at("id")}")
}

// A load for "north": about 400 calls in three hours.
pub const rush_hour: Str = `{"seed":7,"demands":[`
  + `{"destination":"york","calls_per_hour":[100,200,0],"mean_hold_seconds":180},`
  + `{"destination":"leeds","calls_per_hour":[30,40,30],"mean_hold_seconds":180}]}`

pub fn give_load(client: TestClient, run: Str, load: Str) {
  expect client.post("{run}/load", load).status() == 202
}

// Starts a run and posts its load, which may still be playing. Returns the run's path.
pub fn loaded_run(client: TestClient, network: Str = "north", load: Str = rush_hour) -> Text {
  run = new_run(client, network)
  give_load(client, run, load)
  run
}

// Like `loaded_run`, but waits until the load has been played.
pub fn played_run(client: TestClient, network: Str = "north", load: Str = rush_hour) -> Text {
  run = loaded_run(client, network, load)
  await_finish(client, run)
  run
}

pub fn await_finish(client: TestClient, run: Str) {
  expect scenarios.becomes_true(5m, () => client.get(run).text_at("run.status") == "finished")
}

// Returns the list of a run's sizings, once all of them have ended.
pub fn await_sizings(client: TestClient, run: Str) -> Reply {
  expect scenarios.becomes_true(5m, () => not client.get("{run}/sizings").contains("searching"))
  client.get("{run}/sizings")
}

pub fn replayed(client: TestClient, run: Str, changes: Str) -> Text {
  replay = path_of(client.post("{run}/replays", changes))
  await_finish(client, replay)
  replay
}

// Like "north" but larger, and Hull shares the direct group with no alternate.
pub const town: Str = `{"groups":[`
  + `{"name":"direct","circuits":20,"reserved":0},`
  + `{"name":"tandem","circuits":30,"reserved":3}],"destinations":[`
  + `{"name":"york","first_choice":"direct","alternates":["tandem"]},`
  + `{"name":"leeds","first_choice":"tandem"},{"name":"hull","first_choice":"direct"}]}`

pub const town_load: Str = `{"seed":7,"warm_up_hours":1,"demands":[`
  + `{"destination":"york","calls_per_hour":[400,700],"mean_hold_seconds":180},`
  + `{"destination":"leeds","calls_per_hour":[350,400],"mean_hold_seconds":180},`
  + `{"destination":"hull","calls_per_hour":[20,30],"mean_hold_seconds":180}]}`

// Defines "town", and returns the path of a run on it that has played `town_load`.
pub fn played_town(client: TestClient, network: Str = town) -> Text {
  define(client, "town", network)
  played_run(client, "town", town_load)
}

// More direct circuits can send the tandem's calls at other times, so Leeds may lose more.
const pair: Str = `{"groups":[`
  + `{"name":"direct","circuits":26,"reserved":0},`
  + `{"name":"tandem","circuits":30,"reserved":3}],"destinations":[`
  + `{"name":"york","first_choice":"direct","alternates":["tandem"]},`
  + `{"name":"leeds","first_choice":"tandem"}]}`

// Defines "pair", and returns the path of a run on it that has played an hour from this seed.
pub fn played_pair(client: TestClient, seed: Int) -> Text {
  define(client, "pair", pair)
  load = "\{\"seed\":{seed},"
    + `"warm_up_hours":1,"demands":[`
    + `{"destination":"york","calls_per_hour":[400],"mean_hold_seconds":180},`
    + `{"destination":"leeds","calls_per_hour":[450],"mean_hold_seconds":180}]}`
  played_run(client, "pair", load)
}
