// What a flight's people see once both of its logs are sealed, and the thresholds that an ecologist
// sets for that.
import calls { Edit }
import server/backend { Staff, User }
import ../share/method { Method, Thresholds, Tolerance }
import ./access { is_both_sealed, is_theirs, saved_log }
import ./comparison { Comparison, Outcome, compare, is_comparison_of, is_outcome_for }
import ./flight { Flight }
import ./state { State }

// Gives none until both logs are sealed. With `trying`, it uses that tolerance in place of the
// saved one, and saves nothing.
export query of_flight(user: User, db: State, id: Int, trying: Tolerance?) -> Comparison? {
  claim succeeds == (db.flights.row(id) is some(row) and is_theirs(user, row))
  claim if succeeds and db.flights.row(id) is some(row) {
    if result is some(found) {
      is_comparison_of(
        found,
        saved_log(db, id, row.plan.front_id),
        saved_log(db, id, row.plan.rear_id),
        Method { ..row.method, tolerance: trying else row.method.tolerance },
      )
    } else {
      not (db.is_valid() and is_both_sealed(row))
    }
  }

  saved = access.flight(db, user, id)
  logs = try access.both_logs(db, user, id)
  compare(logs, Method { ..saved.method, tolerance: trying else saved.method.tolerance })
}

pub data Trial { tolerance: Tolerance, outcome: Outcome }

const usual_tolerances: List<Tolerance> = [0, 5, 10, 15, 20, 30, 45, 60, 90, 120, 180, 300]

// How the figures depend on the tolerance. It's empty until both logs are sealed.
export query trials(user: User, db: State, id: Int) -> List<Trial> {
  claim succeeds == (db.flights.row(id) is some(row) and is_theirs(user, row))
  claim if succeeds and db.flights.row(id) is some(row) {
    every trial in result {
      is_outcome_for(
        trial.outcome,
        saved_log(db, id, row.plan.front_id),
        saved_log(db, id, row.plan.rear_id),
        Method { ..row.method, tolerance: trial.tolerance },
      )
    }
  }

  claim if succeeds and db.is_valid() and db.flights.row(id) is some(row) and is_both_sealed(row) {
    result.any(trial => trial.tolerance == row.method.tolerance)
  }

  method = access.flight(db, user, id).method
  logs = access.both_logs(db, user, id) else return []
  var tolerances = copy usual_tolerances
  if not tolerances.has(method.tolerance) { tolerances.push(method.tolerance) }
  tolerances.sorted().map(tolerance => Trial {
    tolerance,
    outcome: comparison.outcome(logs, Method { ..method, tolerance }),
  })
}

// Sets just the thresholds. It keeps this name because that's its address, which open pages call.
export mutation set_method(
  staff: Staff,
  edit db: State,
  id: Int,
  change: Edit<Thresholds>,
) -> Thresholds {
  // This isn't told who the observers were, so it may not change their correction.
  claim db.flights.row(id)?.method.watch_correction
    == (old db).flights.row(id)?.method.watch_correction

  saved = access.flight_to_change(db, staff, id)
  Thresholds { tolerance, min_shared } = change.over(saved.method.thresholds())
  method = Method { ..saved.method, tolerance, min_shared }
  db.flights.put(id, Flight { ..saved, method })
  method.thresholds()
}
