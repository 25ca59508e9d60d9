// A run's hour-by-hour figures, by group and by destination, as CSV.
import csv
import error
import server/http { Request, Response, SignedIn }
import server/private_rows { Private }
import server/sheets
import server/verbs { Verbs }
import ./access { Viewer }
import ./network { Group }
import ./state { State, database }
import ./switch { Counts }
import ./tally { Tally }

pub fn add_routes(edit router: http.Router<Text>) {
  router.read("GET /runs/:id/hours.csv", download)

  // The largest has 744,000 rows, which take about a second.
  router.with(http.Options { slow: :finish }, group => {
    group.read("GET /runs/:id/destinations.csv", download_destinations)
  })
}

// ## By group

const columns: List<Text> = [
  "hour", "group", "circuits", "reserved",
  "first_choice_offered", "first_choice_carried", "overflow_offered", "overflow_carried",
  "carried", "blocked", "blocking",
]

fn download(caller: SignedIn<Text>, request: Request, id: Str) -> Response {
  database.read(request, state => {
    viewer = access.viewer_for(caller)
    sheets.download("run-{id}.csv", sheet_of(history_of(state, viewer, id), viewer))
  })
}

// A run's groups, and each stored hour with their totals at its end.
pub data History { groups: List<Group>, hours: List<(Int, Private<List<Counts>>?)> }

pub fn history_of(state: State, viewer: Viewer, id: Str) -> History {
  groups = viewer.open(state.runs.get(viewer.key(id))).switch.groups()
  keys = state.totals.keys_in(:under(viewer.key(id)))
  History { groups, hours: keys.map(key => (key.2, state.totals.get(key))) }
}

fn sheet_of(history: History, viewer: Viewer) -> csv.Writer {
  var sheet = csv.Writer.for_people(',', [:general, :words])
  sheet.write_row(columns)

  var next_hour = 0, earlier = List.filled(history.groups.size, Counts {})
  for (hour, row) in history.hours {
    totals = viewer.open(row)
    for quiet_hour in next_hour..hour {
      for group in history.groups { sheet.write_row(cells(quiet_hour, group, Counts {})) }
    }

    for i, group in history.groups {
      sheet.write_row(cells(hour, group, totals[i].since(earlier[i])))
    }

    next_hour = hour + 1
    earlier = totals
  }

  sheet
}

fn cells(hour: Int, group: Group, counts: Counts) -> List<Text> {
  [
    "{hour}",
    group.name,
    "{group.circuits}",
    "{group.reserved}",
    "{counts.first_choice_offered}",
    "{counts.first_choice_carried}",
    "{counts.overflow_offered}",
    "{counts.overflow_carried}",
    "{counts.carried()}",
    "{counts.blocked}",
    blocking(counts.blocked, counts.first_choice_offered),
  ]
}

// The share of the calls that found no circuit on any group. It's blank if there were no calls,
// since a 0 would pull down an average.
fn blocking(blocked: Int, offered: Int) -> Text {
  if offered == 0 { return "" }
  (F64(blocked) / F64(offered)).to_fixed(6)
}

// ## By destination

const destination_columns: List<Text> = [
  "hour", "destination", "offered", "first_choice_carried", "overflow_carried", "blocked",
  "blocking",
]

fn download_destinations(caller: SignedIn<Text>, request: Request, id: Str) -> Response {
  database.read(request, state => {
    viewer = access.viewer_for(caller)
    history = destination_history_of(state, viewer, id)
    sheets.download("run-{id}-destinations.csv", destination_sheet_of(history, viewer))
  })
}

// A run's destinations, and each stored hour with their tallies at its end.
pub data DestinationHistory { names: List<Text>, hours: List<(Int, Private<List<Tally>>?)> }

pub fn destination_history_of(state: State, viewer: Viewer, id: Str) -> DestinationHistory {
  run = viewer.open(state.runs.get(viewer.key(id)))
  if state.has_had_traffic(viewer.key(id), run) and not run.counts_destinations {
    fail error.conflict(
      "this run's traffic began before destinations were counted",
      code: "no_destination_figures",
    )
  }

  names = viewer.open(state.routes.get(viewer.key(id))).keys()
  keys = state.totals.keys_in(:under(viewer.key(id)))
  DestinationHistory { names, hours: keys.map(key => (key.2, state.tallies.get(key))) }
}

fn destination_sheet_of(history: DestinationHistory, viewer: Viewer) -> csv.Writer {
  var sheet = csv.Writer.for_people(',', [:general, :words])
  sheet.write_row(destination_columns)

  var next_hour = 0, earlier = List.filled(history.names.size, Tally {})
  for (hour, row) in history.hours {
    tallies = viewer.open(row)
    for quiet_hour in next_hour..hour {
      for name in history.names {
        sheet.write_row(destination_cells(quiet_hour, name, Tally {}))
      }
    }

    for i, name in history.names {
      sheet.write_row(destination_cells(hour, name, tallies[i].since(earlier[i])))
    }

    next_hour = hour + 1
    earlier = tallies
  }

  sheet
}

fn destination_cells(hour: Int, name: Str, tally: Tally) -> List<Text> {
  [
    "{hour}",
    name,
    "{tally.offered()}",
    "{tally.first_choice_carried}",
    "{tally.overflow_carried}",
    "{tally.blocked}",
    blocking(tally.blocked, tally.offered()),
  ]
}
