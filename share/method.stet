// How a flight's two logs are compared. A form shows the message that follows each `where`.

// How many seconds apart two sightings of one herd may be.
pub type Tolerance = Int where 0 <= it <= 300, "Choose a tolerance from 0 to 300 seconds."

pub type MinShared = Int where 3 <= it <= 50, "Choose a number from 3 to 50."

// How many seconds the rear observer's watch was ahead of the front's.
pub type WatchCorrection = Int
  where -3_600 <= it <= 3_600, "Choose a correction from -3,600 to 3,600 seconds."

// With fewer than `min_shared` pairs there's no estimate.
pub data Method {
  tolerance: Tolerance = 20,
  min_shared: MinShared = 7,
  watch_correction: WatchCorrection = 0,
}

// The part of a method that doesn't depend on who the observers are.
pub data Thresholds { tolerance: Tolerance, min_shared: MinShared }

pub fn Method.thresholds(self) -> Thresholds {
  Thresholds { tolerance: @tolerance, min_shared: @min_shared }
}
