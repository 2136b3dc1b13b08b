// What one save changed on a flight that had a sealed log, as it's saved.
import time
import ../share/clock_time { ClockTime }
import ../share/plan { Seat }

// Someone, with the name that they had then. Renaming or removing them mustn't alter the record.
pub data Named { id: Text, name: Text }

// Each is one entry in the flight's record.
pub type Change =
  | strip(was: Text, became: Text)
  | date(was: time.Date, became: time.Date)
  | starts(was: ClockTime, became: ClockTime)
  | ends(was: ClockTime, became: ClockTime)
  | observer(seat: Seat, was: Named, became: Named)

// Why an observer could be replaced after a seal.
pub table Reason | title: Str {
  offered        | "offered"
  disabled       | "account disabled"
  withdrawn      | "invitation withdrawn"
}

// A save replaces at most one observer, since the other has sealed. It has no `reason` if it
// replaced nobody, or if an earlier release saved it.
pub data Amendment { author: Named, at: Moment, changes: List<Change>, reason: Reason? = none }
