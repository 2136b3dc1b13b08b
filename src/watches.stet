// Setting a flight's watch correction, and what it does to the rear observer's sightings.
import calls { Edit }
import server/backend { Staff, User }
import ../share/method { WatchCorrection }
import ../share/plan { Observers }
import ./access { is_both_sealed, is_theirs, saved_log }
import ./state { State }

// `typed_for` is who had the seats when the ecologist began to enter it.
export mutation set_correction(
  staff: Staff,
  edit db: State,
  id: Int,
  typed_for: Observers,
  change: Edit<WatchCorrection>,
) -> WatchCorrection {
  claim if succeeds {
    db.flights.row(id) is some(row)
      and (row.plan.front_id, row.plan.rear_id) == (typed_for.front_id, typed_for.rear_id)
      and row.method.watch_correction == result
  }

  var saved = access.flight_to_change(db, staff, id)
  saved.plan.check_observers(typed_for)
  correction = change.over(saved.method.watch_correction)
  saved.method.watch_correction = correction
  db.flights.put(id, saved)
  correction
}

// `outside` counts those whose corrected times are outside the flight's.
pub data Moved { sightings: Int, outside: Int }

// Gives none if there's no correction. These counts tell of the rear log, so until both are sealed,
// it also gives none to all but that log's observer.
export query moved(user: User, db: State, id: Int) -> Moved? {
  claim succeeds == (db.flights.row(id) is some(row) and is_theirs(user, row))
  claim if succeeds and db.is_valid() and db.flights.row(id) is some(row) {
    (result is not none)
      == (row.method.watch_correction != 0 and (user.id == row.plan.rear_id or is_both_sealed(row)))
  }

  claim if succeeds and result is some(found) and db.flights.row(id) is some(row) {
    log = saved_log(db, id, row.plan.rear_id)
    found.sightings == log.size
      and found.outside == log.count(seen => {
        time = seen.time.seconds - row.method.watch_correction
        time < row.plan.starts.seconds or time > row.plan.ends.seconds
      })
  }

  saved = access.flight(db, user, id)
  (plan, correction) = (saved.plan, saved.method.watch_correction)
  if correction == 0 { return none }
  rear = (try access.read_log(db, user, id, :rear)).sightings()
  outside = rear.count(seen => {
    not (plan.starts.seconds <= seen.corrected_time(:rear, correction) <= plan.ends.seconds)
  })

  Moved { sightings: rear.size, outside }
}
