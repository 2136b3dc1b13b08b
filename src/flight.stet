// A survey flight, as it's saved.
import ../share/survey { Plan, Species }

// Flights are numbered from 1. An id from `tx.new_id()` would count every change on the server,
// and so hint at how long someone's log is.
pub type FlightId = Int

pub data Flight { plan: Plan, species: List<Species> } where plan.front_id != plan.rear_id
