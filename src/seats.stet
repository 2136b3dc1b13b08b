// An observer's offer to give up their seat. Nothing here reads a log.
import calls
import server/backend { User }
import ./access
import ./state { State }

// Makes the offer or takes it back, for the user's own seat. That works on an archived flight too,
// since its observers can still be replaced.
export mutation set_offered(user: User, edit db: State, flight_id: Int, is_offered: Bool) {
  claim succeeds
    == ((old db).flights.row(flight_id) is some(saved)
      and ((user.id == saved.plan.front_id and saved.front_sealed_at is none)
        or (user.id == saved.plan.rear_id and saved.rear_sealed_at is none)))
  claim if succeeds {
    db.flights.row(flight_id) is some(saved)
      and is_offered
        == if user.id == saved.plan.front_id {
          saved.front_is_offered
        } else {
          saved.rear_is_offered
        }
  }

  var saved = access.flight(db, user, flight_id)
  seat = access.own_seat(user, saved)
  if saved.is_sealed(seat) {
    fail calls.forbidden("Your log is sealed, so you can't give up your seat.")
  }

  saved.set_offered(seat, is_offered)
  db.flights.put(flight_id, saved)
}
