// Making surveys, and choosing their flights. Nothing here reads a log.
import calls { Edit, Seen }
import server/backend { Staff, User }
import ../share/survey { SurveyName, SurveySettings }
import ./access
import ./saved_survey { Survey, SurveyId, max_flights }
import ./state { State }

pub data ShownSurvey { key id: Int, settings: SurveySettings, flight_ids: List<Int> }

// The newest is first.
export query list(user: User, db: State) -> List<ShownSurvey> {
  access.surveys(db, user).reversed().map(((id, saved)) => shown(id, saved))
}

export query one(user: User, db: State, id: Int) -> ShownSurvey {
  shown(id, access.survey(db, user, id))
}

export mutation add(_: Staff, edit db: State, name: SurveyName) -> Int {
  db.last_survey_id += 1
  db.surveys.insert(db.last_survey_id, Survey(SurveySettings { name }))
  db.last_survey_id
}

export mutation change(
  staff: Staff,
  edit db: State,
  id: Int,
  change: Edit<SurveySettings>,
) -> SurveySettings {
  var saved = access.survey_to_change(db, staff, id)
  saved.settings = change.over(saved.settings)
  db.surveys.put(id, saved)
  saved.settings
}

export mutation delete(staff: Staff, edit db: State, seen: Seen<ShownSurvey>) {
  id = seen.value.id
  seen.check_unchanged(shown(id, access.survey_to_change(db, staff, id)))
  db.surveys.remove(id)
}

export mutation add_flight(staff: Staff, edit db: State, id: Int, flight_id: Int) {
  var saved = access.survey_to_change(db, staff, id)
  _ = access.flight_to_change(db, staff, flight_id)
  if saved.flight_ids.has(flight_id) { return }
  if saved.flight_ids.size >= max_flights {
    fail calls.invalid("A survey can have up to {max_flights} flights.")
  }

  saved.add(flight_id)
  db.surveys.put(id, saved)
}

export mutation remove_flight(staff: Staff, edit db: State, id: Int, flight_id: Int) {
  var saved = access.survey_to_change(db, staff, id)
  saved.remove(flight_id)
  db.surveys.put(id, saved)
}

fn shown(id: SurveyId, saved: Survey) -> ShownSurvey {
  ShownSurvey { id, settings: saved.settings, flight_ids: saved.flight_ids }
}
