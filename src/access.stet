// Who may see and do what. Queries and mutations get their rows from these functions, and don't
// test the user themselves.
import calls
import server/backend { Staff, User }
import server/private_rows
import ../share/plan { Seat }
import ../share/sighting { Sighting }
import ./amendment { Amendment }
import ./comparison { Logs }
import ./flight { Flight, FlightId }
import ./roles { Role }
import ./saved_survey { Survey, SurveyId }
import ./sighting_log { SightingLog, max_entries }
import ./state { State }

pub fn is_ecologist(user: User) -> Bool { user.role >= Role.ecologist.rank() }

pub fn seat_of(user: User, saved: Flight) -> Seat? { saved.plan.seat_of(user.id) }

fn may_see(user: User, saved: Flight) -> Bool {
  is_ecologist(user) or seat_of(user, saved) is not none
}

// An ecologist sees every flight, and an observer only those that they're on.
pub fn flights(db: State, user: User) -> List<(FlightId, Flight)> {
  claim every (id, saved) in result { db.flights.row(id) == saved and is_theirs(user, saved) }
  claim every id: FlightId {
    if db.flights.row(id) is some(saved) and is_theirs(user, saved) { result.has((id, saved)) }
  }

  db.flights.all().to_list().filter(((_, saved)) => may_see(user, saved))
}

// Someone who isn't on a flight can't tell that it exists.
pub fn flight(db: State, user: User, id: FlightId) -> Flight {
  claim succeeds == (db.flights.row(id) is some(saved) and is_theirs(user, saved))
  claim if succeeds { db.flights.row(id) == result }

  if db.flights.get(id) is some(saved) and may_see(user, saved) { return saved }
  fail calls.not_found("There's no such flight, or you aren't on it.")
}

// Anyone who can open a flight can read its record.
pub fn amendment_count(db: State, user: User, id: FlightId) -> Int {
  _ = flight(db, user, id)
  db.amendments.count_under(id)
}

pub fn amendments(db: State, user: User, id: FlightId) -> List<Amendment> {
  List.filled_by(amendment_count(db, user, id), number => {
    db.amendments.get((id, number)) else panic("a flight's amendments are numbered from 0")
  })
}

pub fn flight_to_change(db: State, _ecologist: Staff, id: FlightId) -> Flight {
  db.flights.get(id) else fail calls.not_found("There's no such flight.")
}

pub fn own_seat(user: User, saved: Flight) -> Seat {
  seat_of(user, saved) else fail calls.forbidden("You aren't an observer on this flight.")
}

// Returns none if the user may not read it. This is the only way into a saved log (see main.stet).
pub fn read_log(db: State, user: User, id: FlightId, seat: Seat) -> SightingLog? {
  // A log is only read by its observer, until both are sealed. Then the other observer and the
  // ecologists can read it too.
  claim if result is not none {
    db.flights.row(id) is some(row)
      and (row.plan.observer_id(seat) == user.id
        or (row.front_sealed_at is not none
          and row.rear_sealed_at is not none
          and (user.id == row.plan.front_id
            or user.id == row.plan.rear_id
            or user.role >= Role.ecologist.rank())))
  }

  saved = try db.flights.get(id)
  observer_id = saved.plan.observer_id(seat)
  if observer_id != user.id and not (saved.is_revealed() and may_see(user, saved)) { return none }
  stored = db.logs.get((id, observer_id)) else return SightingLog()
  stored.read(private_rows.read_as(observer_id))
}

pub fn own_log(db: State, user: User, id: FlightId) -> SightingLog {
  seat = own_seat(user, flight(db, user, id))
  read_log(db, user, id, seat) else panic("an observer may read their own log")
}

pub fn log_to_write(db: State, user: User, id: FlightId) -> SightingLog {
  saved = flight(db, user, id)
  if saved.is_sealed(own_seat(user, saved)) {
    fail calls.forbidden("Your log is sealed, so it can't be changed.")
  }

  if saved.is_archived {
    fail calls.forbidden("This flight is archived. Ask an ecologist to restore it.")
  }

  own_log(db, user, id)
}

// Returns none until both are sealed.
pub fn both_logs(db: State, user: User, id: FlightId) -> Logs? {
  claim if result is some(logs) {
    db.flights.row(id) is some(saved)
      and logs.front == saved_log(db, id, saved.plan.front_id)
      and logs.rear == saved_log(db, id, saved.plan.rear_id)
  }

  claim if db.is_valid() {
    (result is not none)
      == (db.flights.row(id) is some(saved) and is_theirs(user, saved) and is_both_sealed(saved))
  }

  front = try read_log(db, user, id, :front)
  rear = try read_log(db, user, id, :rear)
  Logs { front: front.sightings(), rear: rear.sightings() }
}

// ## Surveys

pub fn surveys(db: State, user: User) -> List<(SurveyId, Survey)> {
  check_sees_surveys(user)
  db.surveys.all().to_list()
}

// An observer is refused first, so they can't tell whether it exists.
pub fn survey(db: State, user: User, id: SurveyId) -> Survey {
  check_sees_surveys(user)
  db.surveys.get(id) else fail calls.not_found("There's no such survey.")
}

// All that a survey reads of a flight. `logs` is none until both are sealed.
pub type Surveyed {
  pub readonly id: FlightId,
  pub readonly saved: Flight,
  pub readonly is_changed: Bool,
  pub readonly logs: Logs?,
}
  claim if @logs is some(both) {
    both.front.size <= max_entries and both.rear.size <= max_entries
  }

pub fn surveyed_flights(db: State, user: User, ids: [FlightId]) -> List<Surveyed> {
  proved require is_ecologist(user)

  ids.map(id => Surveyed {
    id,
    saved: db.flights.get(id) else panic("a flight is never deleted"),
    is_changed: db.amendments.has((id, 0)),
    logs: both_logs(db, user, id),
  })
}

pub fn survey_to_change(db: State, _ecologist: Staff, id: SurveyId) -> Survey {
  db.surveys.get(id) else fail calls.not_found("There's no such survey.")
}

fn check_sees_surveys(user: User) { roles.check_at_least(user.role, :ecologist) }

// ## What the claims mean
// These don't call the code above, or a slip there would change the rules along with it.

pub spec fn is_theirs(user: User, saved: Flight) -> Bool {
  user.role >= Role.ecologist.rank()
    or user.id == saved.plan.front_id
    or user.id == saved.plan.rear_id
}

// What this observer has saved for this flight.
pub spec fn saved_log(db: State, id: FlightId, observer_id: Str) -> [Sighting] {
  stored = db.logs.row((id, observer_id)) else return []
  log = stored.read(private_rows.read_as(stored.owner)) else return []
  log.entries.map(entry => entry.sighting)
}

pub spec fn is_both_sealed(saved: Flight) -> Bool {
  saved.front_sealed_at is not none and saved.rear_sealed_at is not none
}
