// The paired logs of a flight or a survey as a spreadsheet, for analysis elsewhere.
import calls
import csv
import error
import server/backend { User }
import server/http { Request }
import server/sheets
import server/verbs { Verbs }
import ../share/sighting { Herd }
import ../share/survey { Seat }
import ./access
import ./comparison { Comparison }
import ./flights { ShownFlight }
import ./results
import ./state { database, State }

pub fn add_route(edit router: backend.Router) {
  router.read("GET /downloads/:id", herds_sheet)
  router.read("GET /downloads/surveys/:id", survey_sheet)
}

// Put any new logic in `reply`, which secrecy.stet's proof covers.
fn herds_sheet(user: User, request: Request, id: Int) -> http.Response {
  database.read(request, db => reply(user, db, id)) catch calls.CallError(_) {
    fail error.not_found()
  }
}

pub fn reply(user: User, db: State, id: Int) -> http.Response {
  it = finished(user, db, id)
    else fail error.conflict("There's nothing to download until both logs are sealed.")
  sheets.download("flight-{id}-herds.csv", sheet_of(it))
}

// The same goes for `survey_reply`.
fn survey_sheet(user: User, request: Request, id: Int) -> http.Response {
  database.read(request, db => survey_reply(user, db, id)) catch calls.CallError(_) {
    fail error.not_found()
  }
}

pub fn survey_reply(user: User, db: State, id: Int) -> http.Response {
  counted = access.survey(db, user, id).flight_ids.filter_map(it => finished(user, db, it))
  sheets.download("survey-{id}-herds.csv", stacked_sheet(counted))
}

data Finished { flight: ShownFlight, found: Comparison, is_changed: Bool }

// This asks what the page's own queries do, so it can't show more than the page does. It gives none
// until both logs are sealed.
fn finished(user: User, db: State, id: Int) -> Finished? {
  flight = flights.one(user, db, id)
  found = try results.of_flight(user, db, id, none)
  Finished { flight, found, is_changed: access.amendment_count(db, user, id) > 0 }
}

const header: List<Text> = [
  "strip", "date", "tolerance_seconds", "species",
  "front_observer", "front_time", "front_size",
  "rear_observer", "rear_time", "rear_size",
  "changed_after_sealing",
]

fn sheet_of(it: Finished) -> csv.Writer {
  var sheet = csv.Writer.for_people(',')
  sheet.write_row(header)
  for row in rows_of(it) { sheet.write_row(row) }
  sheet
}

fn stacked_sheet(counted: [Finished]) -> csv.Writer {
  var sheet = csv.Writer.for_people(',')
  sheet.write_row([Text("flight")] + header + [Text("area_km2")])
  for it in counted {
    area = it.flight.plan.area?.text() else ""
    for row in rows_of(it) { sheet.write_row([Text("{it.flight.id}")] + row + [area]) }
  }

  sheet
}

// There's a row for each distinct herd. Each names its flight, so that sheets can be stacked.
fn rows_of(it: Finished) -> List<List<Text>> {
  Finished { flight, found, is_changed } = it
  found.herds.sorted_by(herd => herd.first_seen().seconds).map(herd => {
    var row: List<Text> = [
      flight.plan.strip,
      "{flight.plan.date}",
      "{found.method.tolerance}",
      herd.species(),
    ]
    row.extend(seat_cells(flight.front.name, herd, :front))
    row.extend(seat_cells(flight.rear.name, herd, :rear))
    row.push(if is_changed { "yes" } else { "no" })
    row
  })
}

fn seat_cells(observer: Str, herd: Herd, seat: Seat) -> List<Text> {
  seen = herd.seen_from(seat) else return [observer, "", ""]
  [observer, "{seen.time}", "{seen.size}"]
}
