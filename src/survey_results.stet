// What an ecologist sees of a survey. It's worked out afresh each time, from the saved logs.
import time
import server/backend { User }
import ../share/method { Tolerance, WatchCorrection }
import ../share/plan { Area }
import ../share/sighting { Sighting }
import ../share/survey { SurveySettings }
import ../share/tally { Tally }
import ./access { Surveyed, is_both_sealed, saved_log }
import ./account { Names }
import ./flight { Flight, FlightId }
import ./pairing { is_pairing, is_unbeaten, pair_up }
import ./pooling { PairedFlight, Pooled, PooledObserver, is_never_below_seen, is_pool_of, pool }
import ./roles { Role }
import ./state { State }

// `tally` is none while the flight is waiting for a seal.
pub data SurveyFlight {
  key id: Int,
  strip: Text,
  date: time.Date,
  tolerance: Tolerance,
  watch_correction: WatchCorrection,
  area: Area?,
  is_archived: Bool,
  is_changed_after_sealing: Bool,
  tally: Tally?,
}

// `observer_names` has a name for each of `pooled.observers`.
pub data SurveyResults {
  settings: SurveySettings,
  flights: List<SurveyFlight>,
  pooled: Pooled,
  observer_names: List<Text>,
}

export query of_survey(user: User, db: State, id: Int) -> SurveyResults {
  claim succeeds == (user.role >= Role.ecologist.rank() and db.surveys.row(id) is not none)
  claim if succeeds { is_never_below_seen(result.pooled) }
  claim if succeeds and db.is_valid() {
    db.surveys.row(id) is some(row) and any flown: List<PairedFlight> {
      is_counted_from(flown, row.flight_ids, db)
        and is_pool_of(result.pooled, flown, row.settings.min_shared)
    }
  }

  saved = access.survey(db, user, id)
  surveyed = access.surveyed_flights(db, user, saved.flight_ids)
  counted = counted_flights(surveyed)
  prove if db.is_valid() { is_counted_from(counted, saved.flight_ids, db) } by {
    same_flights_count(surveyed, saved.flight_ids, db)
  }

  pooled = pool(counted, saved.settings.min_shared)
  shown(saved.settings, surveyed, counted, pooled, db.names)
}

fn counted_flights(surveyed: [Surveyed]) -> List<PairedFlight> {
  claim result.map(it => it.id) == surveyed.filter(it => it.logs is not none).map(it => it.id)
  claim every it in result {
    any source in surveyed { is_paired_from(it, source) }
  }

  var counted = List<PairedFlight>()
  for at, it in surveyed {
    invariant counted.map(flown => flown.id)
      == surveyed[..at].filter(done => done.logs is not none).map(done => done.id)
    invariant every flown in counted {
      any source in surveyed { is_paired_from(flown, source) }
    }

    logs = it.logs else continue
    herds = pair_up(logs.front, logs.rear, it.saved.method)
    paired = PairedFlight { id: it.id, plan: it.saved.plan, species: it.saved.species, herds }
    prove is_paired_from(paired, it)
    counted.push(paired)
  }

  counted
}

fn shown(
  settings: SurveySettings,
  surveyed: [Surveyed],
  counted: [PairedFlight],
  take pooled: Pooled,
  names: Names,
) -> SurveyResults {
  flights = surveyed.map(it => SurveyFlight {
    id: it.id,
    strip: it.saved.plan.strip,
    date: it.saved.plan.date,
    tolerance: it.saved.method.tolerance,
    watch_correction: it.saved.method.watch_correction,
    area: it.saved.plan.area,
    is_archived: it.saved.is_archived,
    is_changed_after_sealing: it.is_changed,
    tally: counted.first_where(flown => flown.id == it.id).map(flown => Tally.of(flown.herds)),
  })

  observer_names = pooled.observers.map(it => account.name_in(names, it.id))
  SurveyResults { settings, flights, pooled, observer_names }
}

// ## The rules

// Whether `flown` has just those of these flights whose logs are both sealed, in the same order.
spec fn is_counted_from(flown: [PairedFlight], ids: [FlightId], db: State) -> Bool {
  flown.map(it => it.id) == ids.filter(id => is_finished(id, db))
    and every it in flown { is_paired_alone(it, db) }
}

spec fn is_finished(id: FlightId, db: State) -> Bool {
  db.flights.row(id) is some(saved) and is_both_sealed(saved)
}

// Whether it's the saved flight, with the best pairing of its own two logs by its saved method.
spec fn is_paired_alone(it: PairedFlight, db: State) -> Bool {
  saved = db.flights.row(it.id) else return false
  front = saved_log(db, it.id, saved.plan.front_id)
  rear = saved_log(db, it.id, saved.plan.rear_id)
  is_best_pairing(it, saved, front, rear)
}

spec fn is_paired_from(it: PairedFlight, source: Surveyed) -> Bool {
  opaque

  logs = source.logs else return false
  it.id == source.id and is_best_pairing(it, source.saved, logs.front, logs.rear)
}

spec fn is_best_pairing(
  it: PairedFlight,
  saved: Flight,
  front: [Sighting],
  rear: [Sighting],
) -> Bool {
  opaque

  it.plan == saved.plan
    and it.species == saved.species
    and is_pairing(it.herds, front, rear, saved.method)
    and is_unbeaten(it.herds, front, rear, saved.method)
}

proof fn same_flights_count(surveyed: [Surveyed], ids: [FlightId], db: State) {
  require surveyed.size == ids.size
  require every i, it in surveyed {
    it.id == ids[i] and (it.logs is not none) == is_finished(ids[i], db)
  }

  claim surveyed.filter(it => it.logs is not none).map(it => it.id)
    == ids.filter(id => is_finished(id, db))

  if ids.size > 0 {
    same_flights_count(surveyed[..ids.size - 1], ids[..ids.size - 1], db)
  }
}
