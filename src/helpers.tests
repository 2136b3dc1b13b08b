// The steps that scenes share. Each is about flight 1, unless it takes an id. A scene starts with
// `play` from main.tests, and gets people from account.tests and people.tests.
import calls { Edit, Seen }
import csv
import test_tabs { BrowserTab, css }
import server/scenarios { TestClient }
import ../share/method { Method, MinShared, Thresholds, Tolerance, WatchCorrection }
import ../share/plan { Plan, Seat }
import ../share/sighting { Sighting }
import ../share/survey { SurveyName }
import ./account { signed_in }
import ./amendments { ShownChange }
import ./comparison { Comparison }
import ./flights
import ./logs { OwnLog }
import ./people { id_of, invited }
import ./planning
import ./pooling { PairedFlight }
import ./results
import ./samples { anns_log, bos_log, plan_for, sample }
import ./seats
import ./surveys
import ./watches

// ## Setting up a flight

// Eve is the ecologist. On flight 1, Ann sits in the front and Bo in the rear.
pub data Crew { eve: TestClient, ann: TestClient, bo: TestClient, plan: Plan }

pub fn crew(strip: Str = "Naabi Plain") -> Crew {
  ((eve, _), (ann, ann_id), (bo, bo_id)) =
    (invited("Eve", :ecologist), invited("Ann"), invited("Bo"))
  plan = plan_for(ann_id, bo_id, strip: strip)
  expect eve.send(Server.planning.add(plan, ["Zebra", "Wildebeest", "Eland"])) == 1
  Crew { eve, ann, bo, plan }
}

// The same crew, once Ann and Bo have handed in these logs.
pub fn finished_crew(
  anns: List<Sighting> = anns_log(),
  bos: List<Sighting> = bos_log(),
  strip: Str = "Naabi Plain",
) -> Crew {
  flown = crew(strip: strip)
  hand_in(flown.ann, anns)
  hand_in(flown.bo, bos)
  flown
}

// ## What an observer does

pub fn type_in(observer: TestClient, log: [Sighting], id: Int = 1) {
  for sighting in log { observer.send(Server.logs.add(id, sighting)) }
}

pub fn seal_log(observer: TestClient, id: Int = 1) {
  observer.send(Server.logs.seal(id, Seen.of(log_of(observer, id: id).revision)))
}

pub fn hand_in(observer: TestClient, log: [Sighting], id: Int = 1) {
  type_in(observer, log, id: id)
  seal_log(observer, id: id)
}

pub fn offer_seat(observer: TestClient, is_offered: Bool = true) {
  observer.send(Server.seats.set_offered(1, is_offered))
}

// ## What an ecologist does

pub fn change_plan(eve: TestClient, id: Int, adjust: fn(Plan) -> Plan) {
  plan = eve.send(Server.flights.one(id)).plan
  _ = eve.send(Server.planning.change(id, Edit.of(plan, adjust(plan))))
}

pub fn correct_watch(person: TestClient, watch_correction: WatchCorrection) {
  flight = person.send(Server.flights.one(1))
  change = Edit.of(flight.method.watch_correction, watch_correction)
  _ = person.send(Server.watches.set_correction(1, flight.plan.observers(), change))
}

// Changes the thresholds that a flight starts with.
pub fn first_edit(tolerance: Tolerance = 20, min_shared: MinShared = 7) -> Edit<Thresholds> {
  Edit.of(Method {}.thresholds(), Thresholds { tolerance, min_shared })
}

// ## Surveys

// Returns the new survey's id.
pub fn survey_of(eve: TestClient, name: SurveyName, flight_ids: [Int]) -> Int {
  id = eve.send(Server.surveys.add(name))
  for flight_id in flight_ids { eve.send(Server.surveys.add_flight(id, flight_id)) }
  id
}

pub fn plan_flight(eve: TestClient, flown: PairedFlight) {
  (front_id, rear_id) = (id_of(eve, flown.plan.front_id), id_of(eve, flown.plan.rear_id))
  expect eve.send(Server.planning.add(Plan { ..flown.plan, front_id, rear_id }, flown.species))
    == flown.id
}

// Has the observer in this seat hand in what they saw of the flight's herds.
pub fn hand_in_from(flown: PairedFlight, seat: Seat) {
  log = flown.herds.filter_map(herd => herd.seen_from(seat))
  hand_in(signed_in(flown.plan.observer_id(seat)), log, id: flown.id)
}

// Returns Eve, whose first survey has these flights, all sealed.
pub fn surveyed(flown: [PairedFlight]) -> TestClient {
  (eve, _) = invited("Eve", :ecologist)
  for name in ["Ann", "Bo", "Cy"] { _ = invited(name) }
  for it in flown {
    plan_flight(eve, it)
    for seat in Seat.all { hand_in_from(it, seat) }
  }

  expect survey_of(eve, "Dry season", flown.map(it => it.id).reversed()) == 1
  eve
}

pub fn dry_season() -> TestClient { surveyed([sample(1), sample(2)]) }

// ## Reading back

pub fn log_of(observer: TestClient, id: Int = 1) -> OwnLog { observer.send(Server.logs.mine(id)) }

pub fn sightings_of(observer: TestClient) -> List<Sighting> {
  log_of(observer).entries.map(entry => entry.sighting)
}

pub fn results_for(person: TestClient, trying: Tolerance? = none) -> Comparison {
  person.send(Server.results.of_flight(1, trying)) else panic("both logs are sealed")
}

pub fn record_for(person: TestClient) -> List<Text> {
  person.send(Server.amendments.of_flight(1)).map(entry_text)
}

pub fn entry_text(it: ShownChange) -> Text {
  entry: Text = "{it.author}: {it.what} from {it.was} to {it.became}"
  if it.reason is some(reason) { "{entry}, {reason}" } else { entry }
}

// The rows of a download, such as "1" or "surveys/1", each as its cells with bars between them.
pub fn lines_at(person: TestClient, path: Str) -> List<Text> {
  csv.rows(person.get("/downloads/{path}").body, ',').map(row => row.join("|"))
}

// The cells of a download that are under this heading.
pub fn column_at(person: TestClient, path: Str, heading: Str) -> List<Text> {
  rows = lines_at(person, path).map(line => line.split('|').list().map(cell => Text(cell)))
  at = rows[0].find(heading) else panic("there's no such column")
  rows[1..].map(row => copy row[at])
}

// The rows of the table that has this label, each as its cells with bars between them.
pub fn cells(tab: BrowserTab, label: Str) -> List<Text> {
  table = "table[aria-label='{label}']"
  width = tab.count(css("{table} thead th"))
  tab.texts(css("{table} tbody td, {table} tbody th")).chunks(width).map(row => row.join(" | "))
}
