// One line of an observer's log, and what two logs make when they're laid side by side.
import ./clock_time { ClockTime }
import ./survey { Seat, Species }

pub type HerdSize = Int where 1 <= it <= 100_000, "Enter a herd size from 1 to 100,000."

pub data Sighting { time: ClockTime, species: Species, size: HerdSize }

// One distinct herd, with what each observer who saw it wrote down.
pub type Herd = both(front: Sighting, rear: Sighting) | front_only(Sighting) | rear_only(Sighting)

pub fn Herd.seen_from(self, seat: Seat) -> Sighting? {
  match (self, seat) {
    (:both(front, _), :front) | (:front_only(front), :front) => front
    (:both(_, rear), :rear) | (:rear_only(rear), :rear) => rear
    else => none
  }
}
