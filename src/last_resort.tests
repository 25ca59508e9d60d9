// A network's last resort, through the whole server.
import json
import server/scenarios { TestClient, kill, start }
import ./network { Destination, Group, Network }
import ./scenes {
  arrival_of, await_sizings, calls_to, define, destinations_of, hours_of, new_run, played_town,
  post_events, release_of, replayed, sign_up, town, with_server,
}

with scenarios

// ## Posted calls

const county: Str = `{"groups":[`
  + `{"name":"direct","circuits":1,"reserved":0},`
  + `{"name":"tandem","circuits":1,"reserved":0},`
  + `{"name":"spare","circuits":3,"reserved":1}],"destinations":[`
  + `{"name":"york","first_choice":"direct","alternates":["tandem"]},`
  + `{"name":"hull","first_choice":"direct","alternates":[]}],"last_resort":"spare"}`

fn county_with(last_resort_json: Str) -> Text {
  county.replace(`"last_resort":"spare"`, `"last_resort":` + last_resort_json)
}

// Posts an arrival for each call and destination. Returns the group that carries it, or "blocked".
fn carriers(client: TestClient, run: Str, calls: [(Str, Str)]) -> List<Text> {
  reply = post_events(client, run, calls.map(((call, place)) => arrival_of(call, place)))
  var found = List<Text>()
  for i in 0..calls.size {
    outcome = reply.text_at("results.{i}.outcome")
    found.push(if outcome == "carried" { reply.text_at("results.{i}.group") } else { outcome })
  }

  found
}

fn carriers_of_six(client: TestClient, run: Str) -> List<Text> {
  calls = [("a", "york"), ("b", "york"), ("c", "york"), ("d", "hull"), ("e", "hull"), ("f", "york")]
  carriers(client, run, calls)
}

test "a last resort takes what the others refuse, as overflow, up to its reservation" {
  with_server(() => {
    ann = sign_up("ann")
    define(ann, "county", county)
    run = new_run(ann, "county")
    expect carriers_of_six(ann, run) == ["direct", "tandem", "spare", "spare", "blocked", "blocked"]
    expect post_events(ann, run, [release_of("c")]).json_at("results")
      == `[{"call":"c","outcome":"released","group":"spare"}]`
    expect carriers(ann, run, [("g", "hull")]) == ["spare"]

    expect hours_of(ann, run)[1..] == [
      "0,direct,1,0,7,1,0,0,1,2,0.285714", "0,tandem,1,0,0,0,3,1,1,0,", "0,spare,3,1,0,0,5,3,3,0,",
    ]
    expect destinations_of(ann, run)[1..] == ["0,york,4,1,2,1,0.250000", "0,hull,3,0,2,1,0.333333"]
  })
}

test "a network is shown as it was defined, and a bad last resort leaves it so" {
  with_server(() => {
    ann = sign_up("ann")
    define(ann, "county", county)
    expect ann.get("/networks/county").body == county
    kill()
    start([])
    expect ann.get("/networks/county").body == county

    for bad in [`"ring"`, `""`, "3", `["spare"]`] {
      for name in ["county", "new"] {
        reply = ann.put("/networks/{name}", county_with(bad))
        expect reply.status() == 400 and reply.text_at("field") == "last_resort"
      }
    }

    expect ann.get("/networks/county").body == county and ann.get("/networks/new").status() == 404
  })
}

test "a run keeps the last resort that it started with, or its lack of one" {
  without = county.replace(`,"last_resort":"spare"`, "")
  redefined = each(county_with("null"), copy without)
  with_server(() => {
    ann = sign_up("ann")
    define(ann, "county", county)
    earlier = new_run(ann, "county")
    define(ann, "county", redefined)
    expect ann.get("/networks/county").body == without
    later = new_run(ann, "county")
    expect carriers_of_six(ann, earlier)
      == ["direct", "tandem", "spare", "spare", "blocked", "blocked"]

    define(ann, "county", county)
    expect carriers_of_six(ann, later)
      == ["direct", "tandem", "blocked", "blocked", "blocked", "blocked"]
  })
}

test "a last resort isn't one of a destination's 20 alternates" {
  empty = List.filled_by(21, i => Group { name: "g{i}", circuits: 0, reserved: 0 })
  alternates = empty[1..].map(group => group.name)
  network = Network {
    groups: empty + [Group { name: "spare", circuits: 1, reserved: 0 }],
    destinations: [Destination { name: "york", first_choice: "g0", alternates }],
    last_resort: "spare",
  }

  with_server(() => {
    ann = sign_up("ann")
    define(ann, "long", json.encode(network))
    expect carriers(ann, new_run(ann, "long"), [("a", "york"), ("b", "york")])
      == ["spare", "blocked"]
  })
}

test "a destination that lists the last resort tries it once, where it's listed" {
  with_server(() => {
    ann = sign_up("ann")
    define(
      ann,
      "listed",
      `{"groups":[`
        + `{"name":"direct","circuits":1,"reserved":0},`
        + `{"name":"tandem","circuits":1,"reserved":0},`
        + `{"name":"spare","circuits":2,"reserved":1}],"destinations":[`
        + `{"name":"york","first_choice":"direct","alternates":["spare","tandem"]},`
        + `{"name":"leeds","first_choice":"spare"}],"last_resort":"spare"}`,
    )
    run = new_run(ann, "listed")
    expect carriers(ann, run, ["a", "b", "c", "d"].map(call => (call, "york")))
      == ["direct", "spare", "tandem", "blocked"]

    // Its own first-choice calls still get its reserved circuit.
    expect carriers(ann, run, [("e", "leeds"), ("f", "leeds")]) == ["spare", "blocked"]
    expect hours_of(ann, run)[3] == "0,spare,2,1,2,1,3,1,2,1,0.500000"
  })
}

// ## Seeded loads

fn town_with_spare() -> Text {
  plain = json.decode<Network>(town) catch _ { panic("it's valid") }
  groups = plain.groups + [Group { name: "spare", circuits: 10, reserved: 0 }]
  json.encode(Network { ..plain, groups, last_resort: "spare" })
}

test "a load's calls overflow to the last resort" {
  with_server(() => {
    ann = sign_up("ann")
    run = played_town(ann, town_with_spare())
    expect hours_of(ann, run).filter(row => row.contains("spare"))
      == ["0,spare,10,0,0,0,20,20,20,0,", "1,spare,10,0,0,0,189,143,143,0,"]
    expect destinations_of(ann, run)[1..] == [
      "0,york,395,332,63,0,0.000000",
      "0,leeds,359,356,3,0,0.000000",
      "0,hull,20,16,4,0,0.000000",
      "1,york,657,381,247,29,0.044140",
      "1,leeds,391,363,13,15,0.038363",
      "1,hull,35,17,16,2,0.057143",
    ]
  })
}

test "replays and sizings keep the last resort once its network is gone, and can resize it" {
  with_server(() => {
    ann = sign_up("ann")
    run = played_town(ann, town_with_spare())
    expect ann.delete("/networks/town").status() == 204
    kill()
    start([])

    expect ann.post("{run}/sizings", `{"group":"spare","target":0.01}`).status() == 202
    sized = await_sizings(ann, run)
    expect sized.text_at("sizings.0.status") == "found" and sized.int_at("sizings.0.circuits") == 16
    expect sized.json_at("sizings.0.worst") == `{"destination":"leeds","offered":750,"blocked":7}`

    closed = replayed(ann, run, `{"circuits":{"spare":0}}`)
    expect ["york", "leeds", "hull"].map(place => calls_to(ann, closed, place, [0, 1]).1)
      == [156, 31, 22]

    // A replay passes it on to its own replays.
    reopened = replayed(ann, closed, `{"circuits":{"spare":10}}`)
    expect hours_of(ann, reopened) == hours_of(ann, run)
  })
}
