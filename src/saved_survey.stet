// A survey, as it's saved. It only names its flights, so its figures follow every change to them.
import server/store
import ../share/survey { SurveySettings }
import ./flight { FlightId }

// Surveys are numbered from 1, for the same reason as flights are.
pub type SurveyId = Int

pub const max_flights = 200

pub type Survey { pub settings: SurveySettings, pub readonly flight_ids: List<FlightId> = [] }
  claim @flight_ids.size <= max_flights
  // They're in order, so none is there twice.
  // allow(slow-guard): the claim above keeps the list short.
  claim every j in 0..@flight_ids.size {
    every i in 0..j { @flight_ids[i] < @flight_ids[j] }
  }

pub Survey is store.Row

pub fn Survey.new(settings: SurveySettings) -> Survey { Survey { settings } }

pub fn Survey.add(edit self, id: FlightId) {
  proved require @flight_ids.size < max_flights and not @flight_ids.has(id)

  at = @flight_ids.find_where(other => other > id) else @flight_ids.size
  @flight_ids.insert(at, id)
}

pub fn Survey.remove(edit self, id: FlightId) {
  if @flight_ids.find(id) is some(at) { _ = @flight_ids.remove(at) }
}
