// Planning flights, and listing them.
import calls
import time
import unicode
import server/backend { Staff, Tx, User }
import ../share/survey { Plan, Seat, Species }
import ./access
import ./account
import ./flight { Flight, FlightId }
import ./state { State }

const max_species = 60

pub data Observer { name: Text, sealed_at: Moment? }

pub data ListedFlight { key id: Int, strip: Text, date: time.Date, front: Observer, rear: Observer }

fn observer(db: State, saved: Flight, seat: Seat) -> Observer {
  Observer {
    name: account.name_of(db, saved.plan.observer_id(seat)),
    sealed_at: saved.sealed_at(seat),
  }
}

// Gives the latest flight first.
export query list(user: User, db: State) -> List<ListedFlight> {
  var visible = access.flights(db, user)
  visible.sort_by(((id, saved)) => (saved.plan.date, saved.plan.starts, id))
  visible.reversed().map(((id, saved)) => ListedFlight {
    id,
    strip: saved.plan.strip,
    date: saved.plan.date,
    front: observer(db, saved, :front),
    rear: observer(db, saved, :rear),
  })
}

export mutation add(
  _: Staff,
  edit db: State,
  edit tx: Tx,
  plan: Plan,
  species: List<Species>,
) -> Int {
  check_plan(plan)
  for seat in Seat.all { check_can_observe(tx, plan, seat) }
  if species.is_empty() {
    fail calls.invalid("Choose at least one species.", field: "species")
  }

  id = db.flights.size() + 1
  db.flights.insert(id, Flight { plan, species: with_more([], species) })
  id
}

fn check_plan(plan: Plan) {
  if plan.ends <= plan.starts {
    fail calls.invalid("The count has to end after it starts.", field: "ends")
  }

  if plan.front_id == plan.rear_id {
    fail calls.invalid("Choose two different observers.", field: "rear_id")
  }
}

fn check_can_observe(tx: Tx, plan: Plan, seat: Seat) {
  if tx.members.get(plan.observer_id(seat))?.disabled != false {
    fail calls.invalid("Choose someone who has an active account.", field: "{seat.name}_id")
  }
}

// Leaves out a name that's already listed, however it's capitalized.
fn with_more(listed: [Species], more: [Species]) -> List<Species> {
  var all = List<Species>()
  all.extend(listed)
  for typed in more {
    name = Species.of(unicode.trim(typed))
      else fail calls.invalid("Name a species in up to 40 characters.", field: "species")
    if all.any(known => unicode.name_key(known) == unicode.name_key(name)) { continue }
    if all.size >= max_species {
      fail calls.invalid("A flight can list up to {max_species} species.", field: "species")
    }

    all.push(name)
  }

  all
}
