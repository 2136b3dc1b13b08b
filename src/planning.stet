// What an ecologist does to a flight. Nothing here reads a log, since she may be an observer too.
import calls { Edit }
import server/backend { Staff, Tx }
import ../share/survey { Plan, Seat, Species }
import ./access
import ./account
import ./amendments
import ./flight { Flight }
import ./species_list { with_more }
import ./state { State }

export mutation add(
  _: Staff,
  edit db: State,
  edit tx: Tx,
  plan: Plan,
  species: List<Species>,
) -> Int {
  planned = new_flight(tx, plan, species)
  id = db.flights.size() + 1
  db.flights.insert(id, planned)
  id
}

export mutation change(
  staff: Staff,
  edit db: State,
  edit tx: Tx,
  id: Int,
  change: Edit<Plan>,
) -> Plan {
  saved = access.flight_to_change(db, staff, id)
  plan = change.over(saved.plan)
  check_plan(plan)
  for seat in Seat.all {
    seated_id = saved.plan.observer_id(seat)
    if plan.observer_id(seat) == seated_id { continue }
    if saved.is_sealed(seat) {
      fail calls.invalid(
        "{account.name_of(db, seated_id)} has sealed their log, and can't be replaced.",
        field: "{seat.name}_id",
      )
    }

    check_can_observe(tx, plan, seat)
  }

  check_keeps_seat(db, tx, saved, plan, :front)
  check_keeps_seat(db, tx, saved, plan, :rear)
  amendments.record(edit db, tx, id, saved, plan)
  db.flights.put(id, saved.with_plan(plan))
  plan
}

// A species is never taken off the list, since a log that nobody may look in could have it.
export mutation add_species(staff: Staff, edit db: State, id: Int, species: Species) {
  saved = access.flight_to_change(db, staff, id)
  if saved.is_sealed(:front) or saved.is_sealed(:rear) {
    fail calls.invalid(
      "A log is already sealed, and its observer couldn't count a new species. So the list is fixed."
    )
  }

  db.flights.put(id, Flight { ..saved, species: with_more(saved.species, [species]) })
}

export mutation set_archived(staff: Staff, edit db: State, id: Int, is_archived: Bool) {
  db.flights.put(id, Flight { ..access.flight_to_change(db, staff, id), is_archived })
}

// The species on any flight's list, to suggest for the next.
export query known_species(_: Staff, db: State) -> List<Text> {
  var names = Set<Text>()
  for row in db.flights.all() {
    for species in row.value().species { names.add(species) }
  }

  names.into_list().sorted()
}

fn new_flight(tx: Tx, plan: Plan, species: [Species]) -> Flight {
  check_plan(plan)
  for seat in Seat.all { check_can_observe(tx, plan, seat) }
  if species.is_empty() {
    fail calls.invalid("Choose at least one species.", field: "species")
  }

  Flight { plan, species: with_more([], species) }
}

fn check_plan(plan: Plan) {
  if plan.ends <= plan.starts {
    fail calls.invalid("The count has to end after it starts.", field: "ends")
  }

  if plan.front_id == plan.rear_id {
    fail calls.invalid("Choose two different observers.", field: "rear_id")
  }
}

fn check_can_observe(tx: Tx, plan: Plan, seat: Seat) {
  if not is_active(tx, plan.observer_id(seat)) {
    fail calls.invalid("Choose someone who has an active account.", field: "{seat.name}_id")
  }
}

// Whoever took the seat could seal an empty log, which would open the other one and spoil the
// count.
fn check_keeps_seat(db: State, tx: Tx, saved: Flight, plan: Plan, seat: Seat) {
  seated_id = saved.plan.observer_id(seat)
  if plan.observer_id(seat) == seated_id or not saved.is_sealed(seat.other()) { return }
  if is_active(tx, seated_id) and not saved.is_offered(seat) {
    fail calls.invalid(
      "The other log is sealed, so {account.name_of(db, seated_id)} can only be replaced if they offer to give up their seat, their account is disabled, or their invitation is withdrawn.",
      field: "{seat.name}_id",
    )
  }
}

// Someone whose invitation was withdrawn has no account.
fn is_active(tx: Tx, person_id: Str) -> Bool { tx.members.get(person_id)?.disabled == false }
