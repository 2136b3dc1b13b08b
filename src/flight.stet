// A survey flight, as it's saved.
import ../share/survey { Method, Plan, Seat, Species }

// Flights are numbered from 1. An id from `tx.new_id()` would count every change on the server,
// and so hint at how long someone's log is.
pub type FlightId = Int

pub data Flight {
  plan: Plan,
  species: List<Species>,
  method: Method = Method {},
  front_sealed_at: Moment? = none,
  rear_sealed_at: Moment? = none,
  is_archived: Bool = false,
} where plan.front_id != plan.rear_id

pub fn Flight.sealed_at(self, seat: Seat) -> Moment? {
  match seat {
    :front => @front_sealed_at
    :rear => @rear_sealed_at
  }
}

pub fn Flight.is_sealed(self, seat: Seat) -> Bool { @sealed_at(seat) is not none }

pub fn Flight.is_revealed(self) -> Bool { @is_sealed(:front) and @is_sealed(:rear) }

pub fn Flight.seal(edit self, seat: Seat, now: Moment) {
  match seat {
    :front => @front_sealed_at = now
    :rear => @rear_sealed_at = now
  }
}
