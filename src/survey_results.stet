// What an ecologist sees of a survey. It's worked out afresh each time, from the flights' own
// results.
import time
import server/backend { User }
import ../share/survey { Area, SurveySettings, Tolerance }
import ../share/tally { Tally }
import ./access
import ./account
import ./flight { FlightId }
import ./pooling { PairedFlight, Pooled, pool }
import ./results
import ./state { State }

// `tally` is none while the flight is waiting for a seal.
pub data SurveyFlight {
  key id: Int,
  strip: Text,
  date: time.Date,
  tolerance: Tolerance,
  area: Area?,
  is_archived: Bool,
  is_changed_after_sealing: Bool,
  tally: Tally?,
}

// `observer_names` has a name for each of `pooled.observers`.
pub data SurveyResults {
  settings: SurveySettings,
  flights: List<SurveyFlight>,
  pooled: Pooled,
  observer_names: List<Text>,
}

export query of_survey(user: User, db: State, id: Int) -> SurveyResults {
  saved = access.survey(db, user, id)
  counted = saved.flight_ids.filter_map(flight_id => paired(user, db, flight_id))
  pooled = pool(counted, saved.settings.min_shared)
  SurveyResults {
    settings: saved.settings,
    flights: saved.flight_ids.map(flight_id => shown(user, db, flight_id, counted)),
    observer_names: pooled.observers.map(it => account.name_of(db, it.id)),
    pooled,
  }
}

// Gives none until both logs are sealed.
fn paired(user: User, db: State, id: FlightId) -> PairedFlight? {
  saved = access.flight(db, user, id)
  found = try results.of_flight(user, db, id, none)
  PairedFlight { id, plan: saved.plan, species: saved.species, herds: found.herds }
}

fn shown(user: User, db: State, id: FlightId, counted: [PairedFlight]) -> SurveyFlight {
  saved = access.flight(db, user, id)
  SurveyFlight {
    id,
    strip: saved.plan.strip,
    date: saved.plan.date,
    tolerance: saved.method.tolerance,
    area: saved.plan.area,
    is_archived: saved.is_archived,
    is_changed_after_sealing: access.amendment_count(db, user, id) > 0,
    tally: counted.first_where(it => it.id == id).map(it => Tally.of(it.herds)),
  }
}
