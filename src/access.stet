// Who may see and do what. Queries and mutations get their rows from these functions, and don't
// test the user themselves.
import server/backend { User }
import ./flight { Flight, FlightId }
import ./roles { Role }
import ./state { State }

pub fn is_ecologist(user: User) -> Bool { user.role >= Role.ecologist.rank() }

fn may_see(user: User, saved: Flight) -> Bool {
  is_ecologist(user) or saved.plan.seat_of(user.id) is not none
}

// An ecologist sees every flight, and an observer only those that they're on.
pub fn flights(db: State, user: User) -> List<(FlightId, Flight)> {
  db.flights.all().to_list().filter(((_, saved)) => may_see(user, saved))
}
