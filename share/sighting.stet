// One line of an observer's log, and what two logs make when they're laid side by side.
import ./clock_time { ClockTime }
import ./method { WatchCorrection }
import ./plan { Seat, Species }

pub type HerdSize = Int where 1 <= it <= 100_000, "Enter a herd size from 1 to 100,000."

pub data Sighting { time: ClockTime, species: Species, size: HerdSize }

// The seconds from midnight by the front observer's watch. They can be before or after the day.
pub fn Sighting.corrected_time(self, seat: Seat, correction: WatchCorrection) -> Int {
  match seat {
    :front => @time.seconds
    :rear => @time.seconds - correction
  }
}

pub fn seconds_apart(front: Sighting, rear: Sighting, correction: WatchCorrection) -> Int {
  (front.corrected_time(:front, correction) - rear.corrected_time(:rear, correction)).abs()
}

// One distinct herd, with what each observer who saw it wrote down.
pub type Herd = both(front: Sighting, rear: Sighting) | front_only(Sighting) | rear_only(Sighting)

pub fn Herd.seen_from(self, seat: Seat) -> Sighting? {
  match (self, seat) {
    (:both(front, _), :front) | (:front_only(front), :front) => front
    (:both(_, rear), :rear) | (:rear_only(rear), :rear) => rear
    else => none
  }
}

pub fn Herd.species(self) -> Str {
  claim (@seen_from(:front) else @seen_from(:rear))?.species == result

  match self {
    :both(seen, _) | :front_only(seen) | :rear_only(seen) => seen.species
  }
}

// By the times as they were typed.
pub fn Herd.first_seen(self) -> ClockTime {
  match self {
    :both(front, rear) => if front.time <= rear.time { front.time } else { rear.time }
    :front_only(seen) | :rear_only(seen) => seen.time
  }
}

// Two counts of one herd are averaged, and a half is rounded up.
pub fn Herd.size(self) -> Int {
  claim match self {
    :both(front, rear) => 0 <= 2 * result - (front.size + rear.size) <= 1
    :front_only(seen) | :rear_only(seen) => result == seen.size
  }

  match self {
    :both(front, rear) => (front.size + rear.size + 1) / 2
    :front_only(seen) | :rear_only(seen) => seen.size
  }
}
