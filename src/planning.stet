// What an ecologist does to a flight. Nothing here reads a log, since she may be an observer too.
import calls { Edit }
import server/backend { Staff, Tx }
import ../share/plan { Plan, Seat, Species }
import ./access
import ./amendments
import ./flight { Flight }
import ./seats
import ./species_list { with_more }
import ./state { State }

export mutation add(
  _: Staff,
  edit db: State,
  edit tx: Tx,
  plan: Plan,
  species: List<Species>,
) -> Int {
  planned = new_flight(tx, plan, species)
  id = db.flights.size() + 1
  db.flights.insert(id, planned)
  id
}

export mutation change(
  staff: Staff,
  edit db: State,
  edit tx: Tx,
  id: Int,
  change: Edit<Plan>,
) -> Plan {
  saved = access.flight_to_change(db, staff, id)
  plan = change.over(saved.plan)
  check_plan(plan)
  reason = seats.check_replacements(db, tx, saved, plan)
  amendments.record(edit db, tx, id, saved, plan, reason)
  db.flights.put(id, saved.with_plan(plan))
  plan
}

// A species is never taken off the list, since a log that nobody may look in could have it.
export mutation add_species(staff: Staff, edit db: State, id: Int, species: Species) {
  saved = access.flight_to_change(db, staff, id)
  if saved.has_seal() {
    fail calls.invalid(
      "A log is already sealed, and its observer couldn't count a new species. So the list is fixed."
    )
  }

  db.flights.put(id, Flight { ..saved, species: with_more(saved.species, [species]) })
}

export mutation set_archived(staff: Staff, edit db: State, id: Int, is_archived: Bool) {
  db.flights.put(id, Flight { ..access.flight_to_change(db, staff, id), is_archived })
}

// The species on any flight's list, to suggest for the next.
export query known_species(_: Staff, db: State) -> List<Text> {
  var names = Set<Text>()
  for row in db.flights.all() {
    for species in row.value().species { names.add(species) }
  }

  names.into_list().sorted()
}

fn new_flight(tx: Tx, plan: Plan, species: [Species]) -> Flight {
  check_plan(plan)
  for seat in Seat.all { seats.check_can_observe(tx, plan, seat) }
  if species.is_empty() {
    fail calls.invalid("Choose at least one species.", field: "species")
  }

  Flight { plan, species: with_more([], species) }
}

fn check_plan(plan: Plan) {
  if plan.ends <= plan.starts {
    fail calls.invalid("The count has to end after it starts.", field: "ends")
  }

  if plan.front_id == plan.rear_id {
    fail calls.invalid("Choose two different observers.", field: "rear_id")
  }
}
