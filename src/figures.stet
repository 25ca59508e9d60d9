// A run's hour-by-hour figures, by group and by destination, as CSV.
import csv
import error
import server/http { Request, Response, SignedIn }
import server/private_rows { Private }
import server/sheets
import server/verbs { Verbs }
import ./access { Viewer }
import ./network { Group }
import ./state { State, database }
import ./switch { Counts }
import ./tally { Tally }

pub fn add_routes(edit router: http.Router<Text>) {
  router.read("GET /runs/:id/hours.csv", download_groups)

  // The largest has 744,000 rows, which take about a second.
  router.with(http.Options { slow: :finish }, group => {
    group.read("GET /runs/:id/destinations.csv", download_destinations)
  })
}

// A run's groups or its destinations, and each stored hour with their figures from the run's start
// to that hour's end.
pub data History<Subject, Figures> {
  subjects: List<Subject>,
  hours: List<(Int, Private<List<Figures>>?)>,
}

// Returns a sheet with a row for each hour and subject. An hour's own figures are the difference
// from the stored hour before it, and one that isn't stored had no calls.
fn sheet_of<Subject, Figures: Copy + Owned>(
  history: History<Subject, Figures>,
  viewer: Viewer,
  columns: [Text],
  no_calls: Figures,
  since: fn(Figures, Figures) -> Figures,
  cells: fn(Int, Subject, Figures) -> List<Text>,
) -> csv.Writer {
  var sheet = csv.Writer.for_people(',', [:general, :words])
  sheet.write_row(columns)

  var next_hour = 0, earlier = List.filled(history.subjects.size, no_calls)
  for (hour, row) in history.hours {
    so_far = viewer.open(row)
    for quiet_hour in next_hour..hour {
      for subject in history.subjects { sheet.write_row(cells(quiet_hour, subject, no_calls)) }
    }

    for i, subject in history.subjects {
      sheet.write_row(cells(hour, subject, since(so_far[i], earlier[i])))
    }

    next_hour = hour + 1
    earlier = so_far
  }

  sheet
}

// The share of the calls that found no circuit on any group. It's blank if there were no calls,
// since a 0 would pull down an average.
fn blocking(blocked: Int, offered: Int) -> Text {
  if offered == 0 { return "" }
  (F64(blocked) / F64(offered)).to_fixed(6)
}

// ## By group

const group_columns: List<Text> = [
  "hour", "group", "circuits", "reserved",
  "first_choice_offered", "first_choice_carried", "overflow_offered", "overflow_carried",
  "carried", "blocked", "blocking",
]

fn download_groups(caller: SignedIn<Text>, request: Request, id: Str) -> Response {
  database.read(request, state => {
    viewer = access.viewer_for(caller)
    history = group_history_of(state, viewer, id)
    sheet = sheet_of(history, viewer, group_columns, Counts {}, Counts.since, group_cells)
    sheets.download("run-{id}.csv", sheet)
  })
}

pub fn group_history_of(state: State, viewer: Viewer, id: Str) -> History<Group, Counts> {
  groups = viewer.open(state.runs.get(viewer.key(id))).switch.groups()
  keys = state.totals.keys_in(:under(viewer.key(id)))
  History { subjects: groups, hours: keys.map(key => (key.2, state.totals.get(key))) }
}

fn group_cells(hour: Int, group: Group, counts: Counts) -> List<Text> {
  [
    "{hour}",
    group.name,
    "{group.circuits}",
    "{group.reserved}",
    "{counts.first_choice_offered}",
    "{counts.first_choice_carried}",
    "{counts.overflow_offered}",
    "{counts.overflow_carried}",
    "{counts.carried()}",
    "{counts.blocked}",
    blocking(counts.blocked, counts.first_choice_offered),
  ]
}

// ## By destination

const destination_columns: List<Text> = [
  "hour", "destination", "offered", "first_choice_carried", "overflow_carried", "blocked",
  "blocking",
]

fn download_destinations(caller: SignedIn<Text>, request: Request, id: Str) -> Response {
  database.read(request, state => {
    viewer = access.viewer_for(caller)
    history = destination_history_of(state, viewer, id)
    sheet = sheet_of(history, viewer, destination_columns, Tally {}, Tally.since, destination_cells)
    sheets.download("run-{id}-destinations.csv", sheet)
  })
}

pub fn destination_history_of(state: State, viewer: Viewer, id: Str) -> History<Text, Tally> {
  run = viewer.open(state.runs.get(viewer.key(id)))
  if state.has_had_traffic(viewer.key(id), run) and not run.counts_destinations {
    fail error.conflict(
      "this run's traffic began before destinations were counted",
      code: "no_destination_figures",
    )
  }

  names = viewer.open(state.routes.get(viewer.key(id))).keys()
  keys = state.totals.keys_in(:under(viewer.key(id)))
  History { subjects: names, hours: keys.map(key => (key.2, state.tallies.get(key))) }
}

fn destination_cells(hour: Int, name: Text, tally: Tally) -> List<Text> {
  [
    "{hour}",
    name,
    "{tally.offered()}",
    "{tally.first_choice_carried}",
    "{tally.overflow_carried}",
    "{tally.blocked}",
    blocking(tally.blocked, tally.offered()),
  ]
}
