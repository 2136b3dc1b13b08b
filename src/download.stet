// The paired logs of a flight or a survey as a spreadsheet, for analysis elsewhere.
import calls
import csv
import error
import server/backend { User }
import server/http { Request }
import server/sheets
import server/verbs { Verbs }
import ../share/plan { Seat }
import ../share/sighting { Herd }
import ./access { Surveyed }
import ./account { Names }
import ./comparison { Logs, compare }
import ./flight { Flight }
import ./sighting_log { max_entries }
import ./state { database, State }

pub fn add_routes(edit router: backend.Router) {
  router.read("GET /downloads/:id", serve_flight)
  router.read("GET /downloads/surveys/:id", serve_survey)
}

// Put any new logic in `flight_reply`, which secrecy.stet's proof covers.
fn serve_flight(user: User, request: Request, id: Int) -> http.Response {
  database.read(request, db => flight_reply(user, db, id)) catch calls.CallError(_) {
    fail error.not_found()
  }
}

pub fn flight_reply(user: User, db: State, id: Int) -> http.Response {
  saved = access.flight(db, user, id)
  logs = access.both_logs(db, user, id)
    else fail error.conflict("There's nothing to download until both logs are sealed.")
  is_changed = access.amendment_count(db, user, id) > 0
  sheets.download("flight-{id}-herds.csv", flight_sheet(saved, logs, db.names, is_changed))
}

// The same goes for `survey_reply`.
fn serve_survey(user: User, request: Request, id: Int) -> http.Response {
  database.read(request, db => survey_reply(user, db, id)) catch calls.CallError(_) {
    fail error.not_found()
  }
}

pub fn survey_reply(user: User, db: State, id: Int) -> http.Response {
  surveyed = access.surveyed_flights(db, user, access.survey(db, user, id).flight_ids)
  sheets.download("survey-{id}-herds.csv", survey_sheet(surveyed, db.names))
}

const header: List<Text> = [
  "strip", "date", "tolerance_seconds", "species",
  "front_observer", "front_time", "front_size",
  "rear_observer", "rear_time", "rear_size",
  "changed_after_sealing", "watch_correction_seconds",
]

fn flight_sheet(saved: Flight, logs: Logs, names: Names, is_changed: Bool) -> csv.Writer {
  proved require logs.front.size <= max_entries and logs.rear.size <= max_entries

  var sheet = csv.Writer.for_people(',')
  sheet.write_row(header)
  for row in rows_of(saved, logs, names, is_changed) { sheet.write_row(row) }
  sheet
}

fn survey_sheet(surveyed: [Surveyed], names: Names) -> csv.Writer {
  var sheet = csv.Writer.for_people(',')
  sheet.write_row([Text("flight")] + header + [Text("area_km2")])
  for it in surveyed {
    logs = it.logs else continue
    area = it.saved.plan.area?.text() else ""
    for row in rows_of(it.saved, logs, names, it.is_changed) {
      sheet.write_row([Text("{it.id}")] + row + [area])
    }
  }

  sheet
}

// There's a row for each distinct herd. Each names its flight, so that sheets can be stacked.
fn rows_of(saved: Flight, logs: Logs, names: Names, is_changed: Bool) -> List<List<Text>> {
  proved require logs.front.size <= max_entries and logs.rear.size <= max_entries

  plan = saved.plan
  found = compare(logs, saved.method)
  (front, rear) = (account.name_in(names, plan.front_id), account.name_in(names, plan.rear_id))
  found.herds.sorted_by(herd => herd.first_seen().seconds).map(herd => {
    var row: List<Text> = [plan.strip, "{plan.date}", "{found.method.tolerance}", herd.species()]
    row.extend(seat_cells(front, herd, :front))
    row.extend(seat_cells(rear, herd, :rear))
    row.push(if is_changed { "yes" } else { "no" })
    row.push("{found.method.watch_correction}")
    row
  })
}

fn seat_cells(observer: Str, herd: Herd, seat: Seat) -> List<Text> {
  seen = herd.seen_from(seat) else return [observer, "", ""]
  [observer, "{seen.time}", "{seen.size}"]
}
