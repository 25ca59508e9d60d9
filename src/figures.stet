// A run's hour-by-hour figures, as CSV.
import csv
import server/http { Request, Response, SignedIn }
import server/sheets
import server/verbs { Verbs }
import ./access
import ./network { Group }
import ./state { database }
import ./switch { Counts }

pub fn add_routes(edit router: http.Router<Text>) {
  router.read("GET /runs/:id/hours.csv", download)
}

const columns: List<Text> = [
  "hour", "group", "circuits", "reserved",
  "first_choice_offered", "first_choice_carried", "overflow_offered", "overflow_carried",
  "carried", "blocked", "blocking",
]

fn download(caller: SignedIn<Text>, request: Request, id: Str) -> Response {
  database.read(request, state => {
    viewer = access.viewer_for(caller)
    trunks = viewer.open(state.runs.get(viewer.key(id))).switch.trunks
    var sheet = csv.Writer.for_people(',', [:general, :words])
    sheet.write_row(columns)

    var next_hour = 0, earlier = List.filled(trunks.size, Counts {})
    for row in state.totals.all().under(viewer.key(id)) {
      hour = row.key().2
      totals = viewer.open(row.value())
      for quiet_hour in next_hour..hour {
        for trunk in trunks { sheet.write_row(cells(quiet_hour, trunk.group, Counts {})) }
      }

      for i, trunk in trunks {
        sheet.write_row(cells(hour, trunk.group, totals[i].since(earlier[i])))
      }

      next_hour = hour + 1
      earlier = totals
    }

    sheets.download("run-{id}.csv", sheet)
  })
}

fn cells(hour: Int, group: Group, counts: Counts) -> List<Text> {
  [
    "{hour}",
    group.name,
    "{group.circuits}",
    "{group.reserved}",
    "{counts.first_choice_offered}",
    "{counts.first_choice_carried}",
    "{counts.overflow_offered}",
    "{counts.overflow_carried}",
    "{counts.carried()}",
    "{counts.blocked}",
    blocking(counts),
  ]
}

// The share of a group's first-choice calls that found no circuit on any group. It's blank if there
// were no such calls, since a 0 would pull down an average.
fn blocking(counts: Counts) -> Text {
  if counts.first_choice_offered == 0 { return "" }
  (F64(counts.blocked) / F64(counts.first_choice_offered)).to_fixed(6)
}
