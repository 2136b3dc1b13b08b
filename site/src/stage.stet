// How far a flight has got.
import ../../share/plan { Seat }
import ../../src/flights { Observer, ShownFlight }

pub table Stage | title: Str    | tone: Literal {
  open          | "Both open"   | ""
  waiting       | "One sealed"  | "warning"
  sealed        | "Both sealed" | "success"
  archived      | "Archived"    | "muted"
}

pub fn stage_of(flight: ShownFlight) -> Stage {
  if flight.is_archived { return :archived }
  match (flight.front.sealed_at, flight.rear.sealed_at) {
    (none, none) => :open
    (some(_), some(_)) => :sealed
    else => :waiting
  }
}

// Whether either log is sealed, as `Flight.has_seal` is on the server.
pub fn has_seal(flight: ShownFlight) -> Bool {
  flight.front.sealed_at is not none or flight.rear.sealed_at is not none
}

pub fn observer_in(flight: ShownFlight, seat: Seat) -> Observer {
  match seat {
    :front => flight.front
    :rear => flight.rear
  }
}

pub fn is_mine_to_seal(flight: ShownFlight) -> Bool {
  seat = flight.my_seat else return false
  not flight.is_archived and observer_in(flight, seat).sealed_at is none
}

pub view StageBadge(stage: Stage) { <span class="badge {stage.tone}">{stage.title}</span> }
