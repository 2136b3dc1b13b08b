// Estimates how many herds there were, from how far the two logs overlap.
//
// This is Chapman's form of the Lincoln-Petersen estimate. If the observers saw F and R herds and
// shared S, it's (F + 1)(R + 1) / (S + 1) - 1.
import ../share/method { MinShared }
import ../share/tally { Tally }

// A 95% confidence interval.
pub data Range { low: Int, high: Int }

// `herds` counts those that were seen too. Each rate is a whole percentage.
pub data Estimate { herds: Int, missed: Int, range: Range?, front_rate: Int, rear_rate: Int }

pub fn estimate(tally: Tally, min_shared: MinShared) -> Estimate? {
  spec shared = tally.shared
  spec front = tally.shared + tally.front_only
  spec rear = tally.shared + tally.rear_only
  claim (result is none) == (shared < min_shared)
  claim if result is some(found) {
    is_nearest(found.herds + 1, (front + 1) * (rear + 1), shared + 1)
      and found.missed == found.herds - (front + rear - shared)
  }

  // An observer's rate is the share of the other's herds that they saw too.
  claim if result is some(found) {
    is_nearest(found.front_rate, 100 * shared, rear)
      and is_nearest(found.rear_rate, 100 * shared, front)
  }

  // Nobody is told that there were fewer herds than were seen, or that over 100% were detected.
  claim if result is some(found) {
    found.herds >= front + rear - shared and found.front_rate <= 100 and found.rear_rate <= 100
  }

  claim if result is some(found) and found.range is some(range) {
    front + rear - shared <= range.low <= found.herds <= range.high
  }

  if tally.shared < min_shared { return none }

  // Chapman's estimate less the herds that were seen comes to this, which can't be negative.
  missed = divide_to_nearest(tally.front_only * tally.rear_only, tally.shared + 1)
  Estimate {
    herds: tally.distinct() + missed,
    missed,
    range: range_around(tally, missed),
    front_rate: divide_to_nearest(100 * tally.shared, tally.seen_from(:rear)),
    rear_rate: divide_to_nearest(100 * tally.shared, tally.seen_from(:front)),
  }
}

// Whether `whole` is the nearest to the fraction. A half rounds up, so only one number is.
pub spec fn is_nearest(whole: Int, numerator: Int, denominator: Int) -> Bool {
  -denominator < 2 * (whole * denominator - numerator) <= denominator
}

// The largest surveys' numerators need more than 64 bits.
pub fn divide_to_nearest(numerator: i128, denominator: Int) -> Int {
  Int((2 * numerator + denominator) / (2 * denominator))
}

// Chao's log-normal interval, with Seber's variance. It's an interval for the missed herds, so
// unlike the estimate plus or minus an error, it can't reach below those that were seen.
fn range_around(tally: Tally, missed: Int) -> Range? {
  // If either observer saw all that the other did, the variance is 0. That isn't certainty.
  if tally.front_only == 0 or tally.rear_only == 0 { return none }

  shared = F64(tally.shared)
  exact = F64(tally.front_only * tally.rear_only) / (shared + 1.0)
  both_logs = F64((tally.seen_from(:front) + 1) * (tally.seen_from(:rear) + 1))
  variance = exact * both_logs / ((shared + 1.0) * (shared + 2.0))
  spread = (1.96 * (1.0 + variance / (exact * exact)).ln().sqrt()).exp()
  Range {
    low: tally.distinct() + (exact / spread).floor().to_int_clamped(0, missed),
    high: tally.distinct() + (exact * spread).ceil().to_int_clamped(missed, Int.max_value()),
  }
}
