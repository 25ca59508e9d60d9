import csv
import server/scenarios { Reply }
import ./run { hour_ms }
import ./scenes {
  arrival_of, define, destinations_of, hours_of, new_run, north, planner, played_town, post_events,
  release_of, replayed, town, with_server,
}

with scenarios

const header: Str = "hour,group,circuits,reserved,first_choice_offered,first_choice_carried,"
  + "overflow_offered,overflow_carried,carried,blocked,blocking"

test "a call counts in the hour that it arrives, however the events are batched" {
  with_server(() => {
    ann = planner("ann")
    run = new_run(ann)
    expect hours_of(ann, run) == [header]

    events = [
      arrival_of("a", "york", hour_ms),
      arrival_of("b", "york"),
      arrival_of("c", "york", 2 * hour_ms - 1),
      arrival_of("d", "york", 2 * hour_ms),
      arrival_of("e", "leeds"),
      release_of("a", 4 * hour_ms),
      arrival_of("f", "york"),
    ]

    for batch in events.chunks(each(1, 2, 7)) {
      expect post_events(ann, run, batch).status() == 200
    }

    expect hours_of(ann, run) == [
      header,
      "0,direct,1,0,0,0,0,0,0,0,",
      "0,tandem,3,2,0,0,0,0,0,0,",
      "1,direct,1,0,3,1,0,0,1,1,0.333333",
      "1,tandem,3,2,0,0,2,1,1,0,",
      "2,direct,1,0,1,0,0,0,0,1,1.000000",
      "2,tandem,3,2,1,1,1,0,1,0,0.000000",
      "3,direct,1,0,0,0,0,0,0,0,",
      "3,tandem,3,2,0,0,0,0,0,0,",
      "4,direct,1,0,1,1,0,0,1,0,0.000000",
      "4,tandem,3,2,0,0,0,0,0,0,",
    ]
  })
}

test "a group's name can't run as a spreadsheet's formula" {
  with_server(() => {
    ann = planner("ann")
    define(ann, "north", north.replace("direct", "=1+1"))
    run = new_run(ann)
    _ = post_events(ann, run, [arrival_of("a", "york")])
    expect hours_of(ann, run)[1] == "0,'=1+1,1,0,1,1,0,0,1,0,0.000000"
  })
}

// ## By destination

const destinations_header: Str =
  "hour,destination,offered,first_choice_carried,overflow_carried,blocked,blocking"

test "each posted call counts for its own destination, and a refused batch for none" {
  with_server(() => {
    ann = planner("ann")
    small = town
      .replace(`"circuits":20,`, `"circuits":1,`)
      .replace(`"circuits":30,"reserved":3`, `"circuits":2,"reserved":1`)
    define(ann, "small", small)
    run = new_run(ann, "small")
    expect destinations_of(ann, run) == [destinations_header]

    events = [
      arrival_of("a", "york", 0),
      arrival_of("b", "york"),
      arrival_of("c", "york"),
      arrival_of("d", "hull"),
      arrival_of("e", "leeds"),
      release_of("a", 2 * hour_ms),
      arrival_of("f", "hull"),
    ]

    for batch in events.chunks(each(1, 7)) { expect post_events(ann, run, batch).status() == 200 }
    expect post_events(ann, run, [arrival_of("g", "york"), arrival_of("h", "bath")]).status() == 400

    scenarios.power_loss()
    scenarios.start([])
    expect destinations_of(ann, run) == [
      destinations_header,
      "0,york,3,1,1,1,0.333333",
      "0,leeds,1,1,0,0,0.000000",
      "0,hull,1,0,0,1,1.000000",
      "1,york,0,0,0,0,",
      "1,leeds,0,0,0,0,",
      "1,hull,0,0,0,0,",
      "2,york,0,0,0,0,",
      "2,leeds,0,0,0,0,",
      "2,hull,1,1,0,0,0.000000",
    ]
  })
}

test "a load's calls count for their own destinations, whatever becomes of the network" {
  with_server(() => {
    ann = planner("ann")
    run = played_town(ann)
    changed = if each(true, false) {
      ann.put("/networks/town", north)
    } else {
      ann.delete("/networks/town")
    }

    expect changed.status() == 204
    expect hours_of(ann, run)[1..].filter_map(row => row.split(',').get(9)?.to_int())
      == [17, 3, 161, 28]
    for path in [run, replayed(ann, run, "\{}")] {
      expect destinations_of(ann, path)[1..] == [
        "0,york,395,332,50,13,0.032911",
        "0,leeds,359,356,0,3,0.008357",
        "0,hull,20,16,0,4,0.200000",
        "1,york,657,381,133,143,0.217656",
        "1,leeds,391,363,0,28,0.071611",
        "1,hull,35,17,0,18,0.514286",
      ]
    }
  })
}

test "a destination's name can't run as a spreadsheet's formula" {
  with_server(() => {
    ann = planner("ann")
    define(ann, "north", north.replace("york", "=1+1"))
    run = new_run(ann)
    _ = post_events(ann, run, [arrival_of("a", "=1+1")])
    expect destinations_of(ann, run)[1] == "0,'=1+1,1,1,0,0,0.000000"
  })
}

// ## Both downloads

// Returns the rows after the header as a CSV reader gives them, with a bar between cells.
fn rows_in(download: Reply) -> List<Text> {
  rows = csv.rows(download.body.trim_prefix("\u{feff}"), ',') catch e { panic("{e}") }
  rows[1..].map(cells => cells.join("|"))
}

test "odd names are marked or quoted in both downloads, which are named for their run" {
  with_server(() => {
    ann = planner("ann")
    odd = `{"groups":[{"name":"007","circuits":1,"reserved":0},`
      + `{"name":"a,\"b\"","circuits":1,"reserved":0}],"destinations":[`
      + `{"name":"MAR12","first_choice":"007","alternates":["a,\"b\""]},`
      + `{"name":"0113","first_choice":"007"}]}`
    define(ann, "odd", odd)
    run = new_run(ann, "odd")
    calls = [("a", "MAR12"), ("b", "MAR12"), ("c", "0113")]
    events = calls.map(((call, destination)) => arrival_of(call, destination, hour_ms))
    expect post_events(ann, run, events).status() == 200

    (by_group, by_destination) = (ann.get("{run}/hours.csv"), ann.get("{run}/destinations.csv"))
    expect rows_in(by_group) == [
      "0|'007|1|0|0|0|0|0|0|0|",
      `0|a,"b"|1|0|0|0|0|0|0|0|`,
      "1|'007|1|0|3|1|0|0|1|1|0.333333",
      `1|a,"b"|1|0|0|0|1|1|1|0|`,
    ]

    expect rows_in(by_destination) == [
      "0|MAR12|0|0|0|0|",
      "0|'0113|0|0|0|0|",
      "1|MAR12|2|1|1|0|0.000000",
      "1|'0113|1|0|0|1|1.000000",
    ]

    id = ann.get(run).text_at("run.id")
    expect by_group.header("content-disposition").contains("\"run-{id}.csv\"")
    expect by_destination.header("content-disposition").contains("\"run-{id}-destinations.csv\"")
  })
}
