// Proofs that nobody learns what's hidden from them. Nothing calls these functions. Each makes a
// call, swaps a hidden row for any other, calls again, and claims the same answer or refusal.
import calls { Edit, Seen }
import server/backend { Staff, Tx, User }
import server/private_rows { Private }
import ../share/method { Thresholds, Tolerance, WatchCorrection }
import ../share/plan { Observers, Plan, Species }
import ../share/sighting { Sighting }
import ../share/survey { SurveyName, SurveySettings }
import ./access { is_both_sealed, is_theirs }
import ./amendment { Amendment }
import ./amendments
import ./download
import ./flight { Flight, FlightId }
import ./flights
import ./logs
import ./planning
import ./results
import ./roles { Role }
import ./saved_survey { Survey, SurveyId }
import ./seats
import ./sighting_log { Entry, SightingLog }
import ./state { State }
import ./survey_results
import ./surveys
import ./watches

// Any row, and anything to put in its place. None removes it.
pub type Swap =
  | log(flight_id: FlightId, observer_id: Text, log: SightingLog?)
  | flight(id: FlightId, flight: Flight?)
  | amendment(flight_id: FlightId, number: Int, amendment: Amendment?)
  | survey(id: SurveyId, survey: Survey?)

spec fn Swap.is_hidden_from(self, db: State, user: User) -> Bool {
  match self {
    :log(flight_id, observer_id, _) => {
      observer_id != user.id and not is_open_to(user, db.flights.row(flight_id), observer_id)
    }
    :flight(id, other) => is_stranger_to(user, db.flights.row(id)) and is_stranger_to(user, other)
    :amendment(flight_id, _, _) => is_stranger_to(user, db.flights.row(flight_id))
    :survey(_, _) => user.role < Role.ecologist.rank()
  }
}

// The log of an observer who was replaced is never opened.
spec fn is_open_to(user: User, found: Flight?, observer_id: Str) -> Bool {
  saved = found else return false
  is_both_sealed(saved)
    and is_theirs(user, saved)
    and (observer_id == saved.plan.front_id or observer_id == saved.plan.rear_id)
}

spec fn is_stranger_to(user: User, found: Flight?) -> Bool {
  saved = found else return true
  not is_theirs(user, saved)
}

fn Swap.apply(self, edit db: State) {
  match self {
    :log(flight_id, observer_id, some(log)) => {
      db.logs.put((flight_id, observer_id), Private(observer_id, log))
    }
    :log(flight_id, observer_id, none) => _ = db.logs.remove((flight_id, observer_id))
    :flight(id, some(other)) => db.flights.put(id, other)
    :flight(id, none) => _ = db.flights.remove(id)
    :amendment(flight_id, number, some(other)) => db.amendments.put((flight_id, number), other)
    :amendment(flight_id, number, none) => _ = db.amendments.remove((flight_id, number))
    :survey(id, some(other)) => db.surveys.put(id, other)
    :survey(id, none) => _ = db.surveys.remove(id)
  }
}

type Answer<T, E> = replied(T) | refused(E)

fn answer<T, E>(ask: fn() -> T fails E) -> Answer<T, E> {
  :replied(ask() catch refusal { return :refused(refusal) })
}

// ## Reads

fn read_tells_nothing<T: Owned, E>(
  edit db: State,
  user: User,
  swap: Swap,
  ask: fn(State) -> T fails E,
) -> ProofOnly<Bool> {
  spec is_hidden = swap.is_hidden_from(db, user)
  before = answer(() => ask(db))
  swap.apply(edit db)
  after = answer(() => ask(db))
  proof_only(not is_hidden or identical(before, after))
}

pub fn own_log_tells_nothing(edit db: State, user: User, id: Int, swap: Swap) -> ProofOnly<Bool>
    fails nothing {
  claim result

  read_tells_nothing(edit db, user, swap, it => logs.mine(user, it, id))
}

pub fn flight_tells_nothing(edit db: State, user: User, id: Int, swap: Swap) -> ProofOnly<Bool>
    fails nothing {
  claim result

  read_tells_nothing(edit db, user, swap, it => flights.one(user, it, id))
}

pub fn record_tells_nothing(edit db: State, user: User, id: Int, swap: Swap) -> ProofOnly<Bool>
    fails nothing {
  claim result

  read_tells_nothing(edit db, user, swap, it => amendments.of_flight(user, it, id))
}

// The list's own claims say that it has nobody else's flights.
pub fn list_tells_nothing(edit db: State, user: User, swap: Swap) -> ProofOnly<Bool> fails nothing {
  claim result

  if swap is :flight(_, _) { return proof_only(true) }
  read_tells_nothing(edit db, user, swap, it => flights.list(user, it))
}

pub fn results_tell_nothing(
  edit db: State,
  user: User,
  id: Int,
  trying: Tolerance?,
  swap: Swap,
) -> ProofOnly<Bool> fails nothing {
  claim result

  read_tells_nothing(edit db, user, swap, it => results.of_flight(user, it, id, trying))
}

pub fn trials_tell_nothing(edit db: State, user: User, id: Int, swap: Swap) -> ProofOnly<Bool>
    fails nothing {
  claim result

  read_tells_nothing(edit db, user, swap, it => results.trials(user, it, id))
}

pub fn moved_tells_nothing(edit db: State, user: User, id: Int, swap: Swap) -> ProofOnly<Bool>
    fails nothing {
  claim result

  read_tells_nothing(edit db, user, swap, it => watches.moved(user, it, id))
}

pub fn download_tells_nothing(edit db: State, user: User, id: Int, swap: Swap) -> ProofOnly<Bool>
    fails nothing {
  claim result

  read_tells_nothing(edit db, user, swap, it => download.flight_reply(user, it, id))
}

pub fn survey_list_tells_nothing(edit db: State, user: User, swap: Swap) -> ProofOnly<Bool>
    fails nothing {
  claim result

  read_tells_nothing(edit db, user, swap, it => surveys.list(user, it))
}

pub fn survey_tells_nothing(edit db: State, user: User, id: Int, swap: Swap) -> ProofOnly<Bool>
    fails nothing {
  claim result

  read_tells_nothing(edit db, user, swap, it => surveys.one(user, it, id))
}

pub fn survey_results_tell_nothing(
  edit db: State,
  user: User,
  id: Int,
  swap: Swap,
) -> ProofOnly<Bool> fails nothing {
  claim result

  read_tells_nothing(edit db, user, swap, it => survey_results.of_survey(user, it, id))
}

pub fn survey_download_tells_nothing(
  edit db: State,
  user: User,
  id: Int,
  swap: Swap,
) -> ProofOnly<Bool> fails nothing {
  claim result

  read_tells_nothing(edit db, user, swap, it => download.survey_reply(user, it, id))
}

// ## Writes

// All that a mutation can change.
pub data World { db: State, tx: Tx }

// It makes no difference whether the swap comes before the write or after it. So the write neither
// tells of that row, nor copies any of it to where a later call could.
fn ignores<T: Owned, E>(
  swap: Swap,
  start: World,
  write: fn(edit World) -> T fails E,
) -> ProofOnly<Bool> {
  (plain, plain_answer) = after_write(copy start, write)
  (other, other_answer) = after_write(swapped(copy start, swap), write)
  expected = swapped(plain, swap)
  proof_only(identical(plain_answer, other_answer) and is_same(expected, other))
}

fn after_write<T: Owned, E>(
  take world: World,
  write: fn(edit World) -> T fails E,
) -> (World, Answer<T, E>) {
  given = answer(() => write(edit world))
  (world, given)
}

fn swapped(take world: World, swap: Swap) -> World {
  swap.apply(edit world.db)
  world
}

spec fn is_same(one: World, other: World) -> Bool {
  // A new table won't compile until it's listed here.
  State { names, flights, logs, amendments, surveys, last_survey_id } = one.db
  identical(one.tx, other.tx)
    and (every id: Text { names.row(id) == other.db.names.row(id) })
    and (every id: FlightId { flights.row(id) == other.db.flights.row(id) })
    and (every key: (FlightId, Text) { logs.row(key) == other.db.logs.row(key) })
    and (every key: (FlightId, Int) { amendments.row(key) == other.db.amendments.row(key) })
    and (every id: SurveyId { surveys.row(id) == other.db.surveys.row(id) })
    and last_survey_id == other.db.last_survey_id
}

// ## An observer's writes

fn write_tells_nothing<T: Owned, E>(
  start: World,
  user: User,
  swap: Swap,
  write: fn(edit World) -> T fails E,
) -> ProofOnly<Bool> {
  is_ignored = ignores(swap, start, write)
  proof_only(not swap.is_hidden_from(start.db, user) or is_ignored)
}

pub fn adding_tells_nothing(
  start: World,
  user: User,
  id: Int,
  sighting: Sighting,
  swap: Swap,
) -> ProofOnly<Bool> fails nothing {
  claim result

  write_tells_nothing(start, user, swap, (edit it) => logs.add(user, edit it.db, id, sighting))
}

pub fn pasting_tells_nothing(
  start: World,
  user: User,
  id: Int,
  lines: logs.PastedText,
  swap: Swap,
) -> ProofOnly<Bool> fails nothing {
  claim result

  write_tells_nothing(start, user, swap, (edit it) => logs.paste(user, edit it.db, id, lines))
}

pub fn correcting_tells_nothing(
  start: World,
  user: User,
  id: Int,
  entry_id: Int,
  change: Edit<Sighting>,
  swap: Swap,
) -> ProofOnly<Bool> fails nothing {
  claim result

  write_tells_nothing(
    start,
    user,
    swap,
    (edit it) => logs.correct(user, edit it.db, id, entry_id, change),
  )
}

pub fn removing_tells_nothing(
  start: World,
  user: User,
  id: Int,
  seen: Seen<Entry>,
  swap: Swap,
) -> ProofOnly<Bool> fails nothing {
  claim result

  write_tells_nothing(start, user, swap, (edit it) => logs.remove(user, edit it.db, id, seen))
}

pub fn sealing_tells_nothing(
  start: World,
  user: User,
  id: Int,
  revision: Seen<Int>,
  swap: Swap,
) -> ProofOnly<Bool> fails nothing {
  claim result

  write_tells_nothing(
    start,
    user,
    swap,
    (edit it) => logs.seal(user, edit it.db, edit it.tx, id, revision),
  )
}

pub fn offering_tells_nothing(
  start: World,
  user: User,
  id: Int,
  is_offered: Bool,
  swap: Swap,
) -> ProofOnly<Bool> fails nothing {
  claim result

  write_tells_nothing(
    start,
    user,
    swap,
    (edit it) => seats.set_offered(user, edit it.db, id, is_offered),
  )
}

// ## An ecologist's writes

// No flight is hidden from her. Her writes depend on no log at all, even one that she may open.
fn ignores_logs<T: Owned, E>(
  start: World,
  swap: Swap,
  write: fn(edit World) -> T fails E,
) -> ProofOnly<Bool> {
  if swap is :log(_, _, _) { ignores(swap, start, write) } else { proof_only(true) }
}

pub fn planning_tells_nothing(
  start: World,
  staff: Staff,
  plan: Plan,
  species: List<Species>,
  swap: Swap,
) -> ProofOnly<Bool> fails nothing {
  claim result

  ignores_logs(start, swap, (edit it) => planning.add(staff, edit it.db, edit it.tx, plan, species))
}

pub fn replanning_tells_nothing(
  start: World,
  staff: Staff,
  id: Int,
  change: Edit<Plan>,
  swap: Swap,
) -> ProofOnly<Bool> fails nothing {
  claim result

  ignores_logs(start, swap, (edit it) => planning.change(staff, edit it.db, edit it.tx, id, change))
}

pub fn adding_species_tells_nothing(
  start: World,
  staff: Staff,
  id: Int,
  species: Species,
  swap: Swap,
) -> ProofOnly<Bool> fails nothing {
  claim result

  ignores_logs(start, swap, (edit it) => planning.add_species(staff, edit it.db, id, species))
}

pub fn archiving_tells_nothing(
  start: World,
  staff: Staff,
  id: Int,
  is_archived: Bool,
  swap: Swap,
) -> ProofOnly<Bool> fails nothing {
  claim result

  ignores_logs(start, swap, (edit it) => planning.set_archived(staff, edit it.db, id, is_archived))
}

pub fn setting_method_tells_nothing(
  start: World,
  staff: Staff,
  id: Int,
  change: Edit<Thresholds>,
  swap: Swap,
) -> ProofOnly<Bool> fails nothing {
  claim result

  ignores_logs(start, swap, (edit it) => results.set_method(staff, edit it.db, id, change))
}

pub fn setting_correction_tells_nothing(
  start: World,
  staff: Staff,
  id: Int,
  typed_for: Observers,
  change: Edit<WatchCorrection>,
  swap: Swap,
) -> ProofOnly<Bool> fails nothing {
  claim result

  ignores_logs(
    start,
    swap,
    (edit it) => watches.set_correction(staff, edit it.db, id, typed_for, change),
  )
}

pub fn making_survey_tells_nothing(
  start: World,
  staff: Staff,
  name: SurveyName,
  swap: Swap,
) -> ProofOnly<Bool> fails nothing {
  claim result

  ignores_logs(start, swap, (edit it) => surveys.add(staff, edit it.db, name))
}

pub fn changing_survey_tells_nothing(
  start: World,
  staff: Staff,
  id: Int,
  change: Edit<SurveySettings>,
  swap: Swap,
) -> ProofOnly<Bool> fails nothing {
  claim result

  ignores_logs(start, swap, (edit it) => surveys.change(staff, edit it.db, id, change))
}

pub fn deleting_survey_tells_nothing(
  start: World,
  staff: Staff,
  seen: Seen<surveys.ShownSurvey>,
  swap: Swap,
) -> ProofOnly<Bool> fails nothing {
  claim result

  ignores_logs(start, swap, (edit it) => surveys.delete(staff, edit it.db, seen))
}

pub fn adding_flight_tells_nothing(
  start: World,
  staff: Staff,
  id: Int,
  flight_id: Int,
  swap: Swap,
) -> ProofOnly<Bool> fails nothing {
  claim result

  ignores_logs(start, swap, (edit it) => surveys.add_flight(staff, edit it.db, id, flight_id))
}

pub fn removing_flight_tells_nothing(
  start: World,
  staff: Staff,
  id: Int,
  flight_id: Int,
  swap: Swap,
) -> ProofOnly<Bool> fails nothing {
  claim result

  ignores_logs(start, swap, (edit it) => surveys.remove_flight(staff, edit it.db, id, flight_id))
}
