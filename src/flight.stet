// A flight, as it's saved.
import ../share/method { Method }
import ../share/plan { Plan, Seat, Species }

// Flights are numbered from 1. An id from `tx.new_id()` would count every change on the server,
// and so hint at how long someone's log is.
pub type FlightId = Int

pub data Flight {
  plan: Plan,
  species: List<Species>,
  method: Method = Method {},
  front_sealed_at: Moment? = none,
  rear_sealed_at: Moment? = none,
  is_archived: Bool = false,

  // Whether the seat's observer has offered to give it up.
  front_is_offered: Bool = false,
  rear_is_offered: Bool = false,
} where plan.front_id != plan.rear_id

pub fn Flight.sealed_at(self, seat: Seat) -> Moment? {
  match seat {
    :front => @front_sealed_at
    :rear => @rear_sealed_at
  }
}

pub fn Flight.is_sealed(self, seat: Seat) -> Bool { @sealed_at(seat) is not none }

// Whether either log is sealed.
pub fn Flight.has_seal(self) -> Bool { @is_sealed(:front) or @is_sealed(:rear) }

pub fn Flight.is_revealed(self) -> Bool { @is_sealed(:front) and @is_sealed(:rear) }

pub fn Flight.seal(edit self, seat: Seat, now: Moment) {
  match seat {
    :front => @front_sealed_at = now
    :rear => @rear_sealed_at = now
  }

  @set_offered(seat, false)
}

pub fn Flight.is_offered(self, seat: Seat) -> Bool {
  match seat {
    :front => @front_is_offered
    :rear => @rear_is_offered
  }
}

pub fn Flight.set_offered(edit self, seat: Seat, is_offered: Bool) {
  match seat {
    :front => @front_is_offered = is_offered
    :rear => @rear_is_offered = is_offered
  }
}

// An offer ends when its observer is replaced, even if they only move to the other seat. So does
// the watch correction, which was between those two people's watches.
pub fn Flight.with_plan(self, plan: Plan) -> Flight {
  (front_stays, rear_stays) = (plan.front_id == @plan.front_id, plan.rear_id == @plan.rear_id)
  Flight {
    ..self,
    plan,
    method: if front_stays and rear_stays {
      @method
    } else {
      Method { ..@method, watch_correction: 0 }
    },
    front_is_offered: @front_is_offered and front_stays,
    rear_is_offered: @rear_is_offered and rear_stays,
  }
}
