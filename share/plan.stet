// What an ecologist plans for a flight. A form shows the message that follows each `where`.
import calls
import time
import ./clock_time { ClockTime }

// Where an observer sits in the aircraft.
pub table Seat | title: Str {
  front        | "Front"
  rear         | "Rear"
}

pub table Seat.other(self) -> Seat {
  :front => :rear
  :rear  => :front
}

pub type StripName = Text
  where not it.is_blank() and it.char_count() <= 80, "Name the strip, in up to 80 characters."

pub type Briefing = Text where it.char_count() <= 1_000, "Keep the briefing to 1,000 characters."

pub type Species = Text
  where not it.is_blank(), "Choose a species.",
    it.char_count() <= 40, "Name a species in up to 40 characters."

pub type SquareKm = Decimal(2)

// How much ground a flight searched.
pub type Area = SquareKm where 0.01 <= it <= 10_000, "Enter an area from 0.01 to 10,000 km²."

// Where and when a flight is, and who is on it.
pub data Plan {
  strip: StripName,
  date: time.Date,
  starts: ClockTime,
  ends: ClockTime,
  front_id: Text,
  rear_id: Text,
  briefing: Briefing = "",
  area: Area? = none,
}

pub fn Plan.observer_id(self, seat: Seat) -> Str {
  match seat {
    :front => @front_id
    :rear => @rear_id
  }
}

pub fn Plan.covers(self, time_of_day: ClockTime) -> Bool { @starts <= time_of_day <= @ends }

pub fn Plan.seat_of(self, person_id: Str) -> Seat? {
  claim if result is some(seat) {
    @observer_id(seat) == person_id
  } else {
    person_id != @front_id and person_id != @rear_id
  }

  if person_id == @front_id { :front } else if person_id == @rear_id { :rear } else { none }
}

// Who is in each seat.
pub data Observers { front_id: Text, rear_id: Text }

pub fn Plan.observers(self) -> Observers { Observers { front_id: @front_id, rear_id: @rear_id } }

// A watch correction is between two people's watches, so it's wrong for any other crew.
pub fn Plan.check_observers(self, typed_for: Observers) {
  if @observers() != typed_for {
    fail calls.invalid(
      "The observers have changed, so this correction wasn't saved. Open “Watch correction” afresh to enter one for the new crew."
    )
  }
}
