// What people see of a flight, apart from its logs and its results.
import server/backend { User }
import ../share/method { Method }
import ../share/plan { Plan, Seat, Species }
import ./access { is_both_sealed, is_theirs, saved_log }
import ./account
import ./comparison { Outcome, is_outcome_for }
import ./flight { Flight, FlightId }
import ./state { State }

pub data Observer { name: Text, sealed_at: Moment?, has_offered_seat: Bool }

pub data ShownFlight {
  key id: Int,
  plan: Plan,
  species: List<Species>,
  method: Method,
  front: Observer,
  rear: Observer,
  is_archived: Bool,
  my_seat: Seat?,
  may_change: Bool,
}

// `outcome` is none until both logs are sealed.
pub data ListedFlight { flight: ShownFlight, outcome: Outcome? }

export query one(user: User, db: State, id: Int) -> ShownFlight {
  claim succeeds == (db.flights.row(id) is some(saved) and is_theirs(user, saved))
  claim if succeeds { result.id == id and is_their_flight(result, db, user) }

  shown(db, user, id, access.flight(db, user, id))
}

export query list(user: User, db: State) -> List<ListedFlight> {
  claim succeeds and every listed in result { is_their_flight(listed.flight, db, user) }
  claim succeeds and every id: FlightId {
    if db.flights.row(id) is some(saved) and is_theirs(user, saved) {
      result.any(listed => listed.flight.id == id)
    }
  }

  claim succeeds and every listed in result { has_own_figures(listed, db) }

  visible = latest_first(access.flights(db, user))
  entries = visible.map(((id, saved)) => ListedFlight {
    flight: shown(db, user, id, saved),
    outcome: access.both_logs(db, user, id).map(logs => comparison.outcome(logs, saved.method)),
  })

  prove every i, it in visible { entries[i].flight.id == it.0 }
  entries
}

fn latest_first(found: [(FlightId, Flight)]) -> List<(FlightId, Flight)> {
  claim every it in result { found.has(it) }
  claim every it in found { result.has(it) }

  found.sorted_by(((id, saved)) => (saved.plan.date, saved.plan.starts, id)).reversed()
}

// Whether this is a flight that the user may see, as it's saved.
spec fn is_their_flight(sent: ShownFlight, db: State, user: User) -> Bool {
  saved = db.flights.row(sent.id) else return false
  is_theirs(user, saved)
    and (sent.plan, sent.species, sent.method) == (saved.plan, saved.species, saved.method)
    and sent.front.sealed_at == saved.front_sealed_at
    and sent.rear.sealed_at == saved.rear_sealed_at
    and sent.front.has_offered_seat == saved.front_is_offered
    and sent.rear.has_offered_seat == saved.rear_is_offered
}

// A flight's figures are those of its saved logs and settings, and it has them once both are
// sealed.
spec fn has_own_figures(listed: ListedFlight, db: State) -> Bool {
  id = listed.flight.id
  saved = db.flights.row(id) else return false
  outcome = listed.outcome else return not (db.is_valid() and is_both_sealed(saved))
  is_outcome_for(
    outcome,
    saved_log(db, id, saved.plan.front_id),
    saved_log(db, id, saved.plan.rear_id),
    saved.method,
  )
}

fn shown(db: State, user: User, id: FlightId, saved: Flight) -> ShownFlight {
  ShownFlight {
    id,
    plan: saved.plan,
    species: saved.species,
    method: saved.method,
    front: observer(db, saved, :front),
    rear: observer(db, saved, :rear),
    is_archived: saved.is_archived,
    my_seat: access.seat_of(user, saved),
    may_change: access.is_ecologist(user),
  }
}

fn observer(db: State, saved: Flight, seat: Seat) -> Observer {
  Observer {
    name: account.name_of(db, saved.plan.observer_id(seat)),
    sealed_at: saved.sealed_at(seat),
    has_offered_seat: saved.is_offered(seat),
  }
}
