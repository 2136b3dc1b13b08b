// What a flight's people see once both of its logs are sealed.
import calls { Edit }
import server/backend { Staff, User }
import ../share/survey { Method, Tolerance }
import ./access
import ./comparison { Comparison, compare }
import ./flight { Flight }
import ./state { State }

// Gives none until both logs are sealed. With `trying`, it uses that tolerance in place of the
// saved one, and saves nothing.
export query of_flight(user: User, db: State, id: Int, trying: Tolerance?) -> Comparison? {
  saved = access.flight(db, user, id)
  logs = try access.both_logs(db, user, id)
  compare(logs, Method { ..saved.method, tolerance: trying else saved.method.tolerance })
}

export mutation set_method(staff: Staff, edit db: State, id: Int, change: Edit<Method>) -> Method {
  saved = access.flight_to_change(db, staff, id)
  method = change.over(saved.method)
  db.flights.put(id, Flight { ..saved, method })
  method
}
