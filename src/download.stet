// The paired logs of a flight or a survey as a spreadsheet, for analysis elsewhere.
import calls
import csv
import error
import server/backend { User }
import server/http { Request }
import server/sheets
import server/verbs { Verbs }
import ../share/sighting { Herd }
import ../share/survey { Seat }
import ./access
import ./comparison { Comparison }
import ./flights { ShownFlight }
import ./results
import ./state { database, State }

pub fn add_route(edit router: backend.Router) {
  router.read("GET /downloads/:id", herds_sheet)
  router.read("GET /downloads/surveys/:id", survey_sheet)
}

// Put any new logic in `reply`, which secrecy.stet's proof covers.
fn herds_sheet(user: User, request: Request, id: Int) -> http.Response {
  database.read(request, db => reply(user, db, id)) catch calls.CallError(_) {
    fail error.not_found()
  }
}

pub fn reply(user: User, db: State, id: Int) -> http.Response {
  rows = flight_rows(user, db, id)
    else fail error.conflict("There's nothing to download until both logs are sealed.")
  var sheet = csv.Writer.for_people(',')
  sheet.write_row(header)
  for row in rows { sheet.write_row(row) }
  sheets.download("flight-{id}-herds.csv", sheet)
}

// The same goes for `survey_reply`.
fn survey_sheet(user: User, request: Request, id: Int) -> http.Response {
  database.read(request, db => survey_reply(user, db, id)) catch calls.CallError(_) {
    fail error.not_found()
  }
}

pub fn survey_reply(user: User, db: State, id: Int) -> http.Response {
  var sheet = csv.Writer.for_people(',')
  sheet.write_row([Text("flight")] + header + [Text("area_km2")])
  for flight_id in access.survey(db, user, id).flight_ids {
    rows = flight_rows(user, db, flight_id) else continue
    area = access.flight(db, user, flight_id).plan.area?.text() else ""
    for row in rows { sheet.write_row([Text("{flight_id}")] + row + [area]) }
  }

  sheets.download("survey-{id}-herds.csv", sheet)
}

type Row = List<Text>

// This asks what the page's own queries do, so it can't show more than the page does. It gives none
// until both logs are sealed.
fn flight_rows(user: User, db: State, id: Int) -> List<Row>? {
  flight = flights.one(user, db, id)
  found = try results.of_flight(user, db, id, none)
  rows_of(flight, found, access.amendment_count(db, user, id) > 0)
}

const header: List<Text> = [
  "strip", "date", "tolerance_seconds", "species",
  "front_observer", "front_time", "front_size",
  "rear_observer", "rear_time", "rear_size",
  "changed_after_sealing",
]

// There's a row for each distinct herd. Each names its flight, so that sheets can be stacked.
fn rows_of(flight: ShownFlight, found: Comparison, is_changed: Bool) -> List<Row> {
  found.herds.sorted_by(herd => herd.first_seen().seconds).map(herd => {
    var row: Row = [
      flight.plan.strip,
      "{flight.plan.date}",
      "{found.method.tolerance}",
      herd.species(),
    ]
    row.extend(seat_cells(flight.front.name, herd, :front))
    row.extend(seat_cells(flight.rear.name, herd, :rear))
    row.push(if is_changed { "yes" } else { "no" })
    row
  })
}

fn seat_cells(observer: Str, herd: Herd, seat: Seat) -> List<Text> {
  seen = herd.seen_from(seat) else return [observer, "", ""]
  [observer, "{seen.time}", "{seen.size}"]
}
