// A flight's paired logs as a spreadsheet, for analysis elsewhere.
import calls
import csv
import error
import server/backend { User }
import server/http { Request }
import server/sheets
import server/verbs { Verbs }
import ../share/sighting { Herd }
import ../share/survey { Seat }
import ./access
import ./comparison { Comparison }
import ./flights { ShownFlight }
import ./results
import ./state { database, State }

pub fn add_route(edit router: backend.Router) { router.read("GET /downloads/:id", herds_sheet) }

// Put any new logic in `reply`, which secrecy.stet's proof covers.
fn herds_sheet(user: User, request: Request, id: Int) -> http.Response {
  database.read(request, db => reply(user, db, id)) catch calls.CallError(_) {
    fail error.not_found()
  }
}

// This asks what the page's own queries do, so it can't show more than the page does.
pub fn reply(user: User, db: State, id: Int) -> http.Response {
  flight = flights.one(user, db, id)
  found = results.of_flight(user, db, id, none)
    else fail error.conflict("There's nothing to download until both logs are sealed.")
  is_changed = access.amendment_count(db, user, id) > 0
  sheets.download("flight-{id}-herds.csv", sheet_of(flight, found, is_changed))
}

const header: List<Text> = [
  "strip", "date", "tolerance_seconds", "species",
  "front_observer", "front_time", "front_size",
  "rear_observer", "rear_time", "rear_size",
  "changed_after_sealing",
]

// There's a row for each distinct herd. Each names its flight, so that sheets can be stacked.
fn sheet_of(flight: ShownFlight, found: Comparison, is_changed: Bool) -> csv.Writer {
  var sheet = csv.Writer.for_people(',')
  sheet.write_row(header)
  for herd in found.herds.sorted_by(herd => herd.first_seen().seconds) {
    var row: List<Text> = [
      flight.plan.strip,
      "{flight.plan.date}",
      "{found.method.tolerance}",
      herd.species(),
    ]
    row.extend(seat_cells(flight.front.name, herd, :front))
    row.extend(seat_cells(flight.rear.name, herd, :rear))
    row.push(if is_changed { "yes" } else { "no" })
    sheet.write_row(row)
  }

  sheet
}

fn seat_cells(observer: Str, herd: Herd, seat: Seat) -> List<Text> {
  seen = herd.seen_from(seat) else return [observer, "", ""]
  [observer, "{seen.time}", "{seen.size}"]
}
