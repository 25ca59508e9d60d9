// A run's hour-by-hour figures, as CSV.
import csv
import server/http { Request, Response, SignedIn }
import server/private_rows { Private }
import server/sheets
import server/verbs { Verbs }
import ./access { Viewer }
import ./network { Group }
import ./state { State, database }
import ./switch { Counts }

pub fn add_routes(edit router: http.Router<Text>) {
  router.read("GET /runs/:id/hours.csv", download)
}

const columns: List<Text> = [
  "hour", "group", "circuits", "reserved",
  "first_choice_offered", "first_choice_carried", "overflow_offered", "overflow_carried",
  "carried", "blocked", "blocking",
]

fn download(caller: SignedIn<Text>, request: Request, id: Str) -> Response {
  database.read(request, state => {
    viewer = access.viewer_for(caller)
    sheets.download("run-{id}.csv", sheet_of(history_of(state, viewer, id), viewer))
  })
}

// A run's groups, and each stored hour with their totals at its end.
pub data History { groups: List<Group>, hours: List<(Int, Private<List<Counts>>?)> }

pub fn history_of(state: State, viewer: Viewer, id: Str) -> History {
  groups = viewer.open(state.runs.get(viewer.key(id))).switch.groups()
  keys = state.totals.keys_in(:under(viewer.key(id)))
  History { groups, hours: keys.map(key => (key.2, state.totals.get(key))) }
}

fn sheet_of(history: History, viewer: Viewer) -> csv.Writer {
  var sheet = csv.Writer.for_people(',', [:general, :words])
  sheet.write_row(columns)

  var next_hour = 0, earlier = List.filled(history.groups.size, Counts {})
  for (hour, row) in history.hours {
    totals = viewer.open(row)
    for quiet_hour in next_hour..hour {
      for group in history.groups { sheet.write_row(cells(quiet_hour, group, Counts {})) }
    }

    for i, group in history.groups {
      sheet.write_row(cells(hour, group, totals[i].since(earlier[i])))
    }

    next_hour = hour + 1
    earlier = totals
  }

  sheet
}

fn cells(hour: Int, group: Group, counts: Counts) -> List<Text> {
  [
    "{hour}",
    group.name,
    "{group.circuits}",
    "{group.reserved}",
    "{counts.first_choice_offered}",
    "{counts.first_choice_carried}",
    "{counts.overflow_offered}",
    "{counts.overflow_carried}",
    "{counts.carried()}",
    "{counts.blocked}",
    blocking(counts),
  ]
}

// The share of a group's first-choice calls that found no circuit on any group. It's blank if there
// were no such calls, since a 0 would pull down an average.
fn blocking(counts: Counts) -> Text {
  if counts.first_choice_offered == 0 { return "" }
  (F64(counts.blocked) / F64(counts.first_choice_offered)).to_fixed(6)
}
