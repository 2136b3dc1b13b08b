// Works out which sightings in two logs are of the same herd.
//
// Giving each sighting its nearest partner isn't good enough, since that can take the only partner
// of another sighting, and every lost pair inflates the estimate. So both logs are sorted, and then
// aligned as a diff aligns two texts. In that order, there's always a best pairing in which no two
// pairs cross.
import ../share/sighting { Herd, Sighting }
import ../share/survey { Tolerance }

// Returns the distinct herds, in no order that a caller should rely on.
pub fn pair_up(front: [Sighting], rear: [Sighting], tolerance: Tolerance) -> List<Herd> {
  // Each sighting is in exactly one herd, so it has at most one partner, and none is lost.
  claim is_permutation(result.filter_map(herd => herd.seen_from(:front)), front)
  claim is_permutation(result.filter_map(herd => herd.seen_from(:rear)), rear)
  claim every herd in result { is_fair(herd, tolerance) }
  claim is_unbeaten(result, front, rear, tolerance)

  align(in_order(front), in_order(rear), tolerance)
}

// Makes as many pairs as `pair_up` in far less time, but not the closest ones, so it's only for
// counting. In sorted logs, pairing the earliest two sightings that fit never loses a pair.
pub fn pair_earliest(front: [Sighting], rear: [Sighting], tolerance: Tolerance) -> List<Herd> {
  claim is_permutation(result.filter_map(herd => herd.seen_from(:front)), front)
  claim is_permutation(result.filter_map(herd => herd.seen_from(:rear)), rear)
  claim every herd in result { is_fair(herd, tolerance) }

  merge(in_order(front), in_order(rear), tolerance)
}

// A pair is of one species, and within the tolerance.
pub spec fn is_fair(herd: Herd, tolerance: Int) -> Bool {
  :both(front, rear) = herd else return true
  front.species == rear.species
    and -tolerance <= front.time.seconds - rear.time.seconds <= tolerance
}

// Whether `herds` is one of the ways to pair the two logs.
spec fn is_pairing(herds: [Herd], front: [Sighting], rear: [Sighting], tolerance: Int) -> Bool {
  is_permutation(herds.filter_map(herd => herd.seen_from(:front)), front)
    and is_permutation(herds.filter_map(herd => herd.seen_from(:rear)), rear)
    and every herd in herds { is_fair(herd, tolerance) }
}

// No way of pairing the two logs is better than `herds`.
pub spec fn is_unbeaten(
  herds: [Herd],
  front: [Sighting],
  rear: [Sighting],
  tolerance: Int,
) -> Bool {
  every other: List<Herd> {
    if is_pairing(other, front, rear, tolerance) { not is_better(other, herds) }
  }
}

// The most pairs win, then the fewest seconds apart in all, and then the least difference in size.
spec fn is_better(one: [Herd], other: [Herd]) -> Bool {
  if pair_count(one) != pair_count(other) { return pair_count(one) > pair_count(other) }
  if one.sum(time_gap) != other.sum(time_gap) { return one.sum(time_gap) < other.sum(time_gap) }
  one.sum(size_gap) < other.sum(size_gap)
}

spec fn pair_count(herds: [Herd]) -> Int { herds.count(herd => herd is :both(_, _)) }

spec fn time_gap(herd: Herd) -> Int {
  if herd is :both(front, rear) { (front.time.seconds - rear.time.seconds).abs() } else { 0 }
}

spec fn size_gap(herd: Herd) -> Int {
  if herd is :both(front, rear) { (front.size - rear.size).abs() } else { 0 }
}

fn in_order(log: [Sighting]) -> List<Sighting> {
  log.sorted_by(seen => (seen.species[..], seen.time.seconds, seen.size))
}

fn comes_before(one: Sighting, other: Sighting) -> Bool {
  (one.species[..], one.time.seconds) < (other.species[..], other.time.seconds)
}

fn merge(front: [Sighting], rear: [Sighting], tolerance: Tolerance) -> List<Herd> {
  claim result.filter_map(herd => herd.seen_from(:front)) == front
  claim result.filter_map(herd => herd.seen_from(:rear)) == rear
  claim every herd in result { is_fair(herd, tolerance) }

  var herds = List<Herd>(), i = 0, j = 0
  while i < front.size or j < rear.size {
    if i < front.size and j < rear.size and can_pair(front[i], rear[j], tolerance) {
      herds.push(:both(front[i], rear[j]))
      i += 1
      j += 1
    } else if j == rear.size or (i < front.size and comes_before(front[i], rear[j])) {
      herds.push(:front_only(front[i]))
      i += 1
    } else {
      herds.push(:rear_only(rear[j]))
      j += 1
    }
  }

  herds
}

fn align(front: [Sighting], rear: [Sighting], tolerance: Tolerance) -> List<Herd> {
  claim result.filter_map(herd => herd.seen_from(:front)) == front
  claim result.filter_map(herd => herd.seen_from(:rear)) == rear
  claim every herd in result { is_fair(herd, tolerance) }

  steps = best_steps(front, rear, tolerance)
  var herds = List<Herd>(), i = 0, j = 0
  while i < front.size or j < rear.size {
    step: Step = if i == front.size {
      :skip_rear
    } else if j == rear.size {
      :skip_front
    } else {
      steps[i][j]
    }

    if step is :pair and can_pair(front[i], rear[j], tolerance) {
      herds.push(:both(front[i], rear[j]))
      i += 1
      j += 1
    } else if step is :skip_rear {
      herds.push(:rear_only(rear[j]))
      j += 1
    } else {
      herds.push(:front_only(front[i]))
      i += 1
    }
  }

  herds
}

fn can_pair(front: Sighting, rear: Sighting, tolerance: Tolerance) -> Bool {
  front.seconds_from(rear) <= tolerance and front.species == rear.species
}

// What to do with the first sighting that's left in each log.
type Step = pair | skip_front | skip_rear

// How good a pairing is. The gaps are summed over its pairs.
data Score { pairs: Int = 0, time_gap: Int = 0, size_gap: Int = 0 }

fn Score.beats(self, other: Score) -> Bool {
  (@pairs, other.time_gap, other.size_gap) > (other.pairs, @time_gap, @size_gap)
}

fn Score.with_pair(self, front: Sighting, rear: Sighting) -> Score {
  Score {
    pairs: @pairs + 1,
    time_gap: @time_gap + front.seconds_from(rear),
    size_gap: @size_gap + (front.size - rear.size).abs(),
  }
}

// `result[i][j]` is the first step of the best pairing of `front[i..]` with `rear[j..]`.
fn best_steps(front: [Sighting], rear: [Sighting], tolerance: Tolerance) -> List<List<Step>> {
  var steps = List.filled(front.size, List.filled(rear.size, Step.skip_front))
  var scores_below = List.filled(rear.size + 1, Score {})
  for i in reverse 0..front.size {
    var scores = copy scores_below
    for j in reverse 0..rear.size {
      if scores[j + 1].beats(scores[j]) { (scores[j], steps[i][j]) = (scores[j + 1], :skip_rear) }
      if not can_pair(front[i], rear[j], tolerance) { continue }
      paired = scores_below[j + 1].with_pair(front[i], rear[j])
      if not scores[j].beats(paired) { (scores[j], steps[i][j]) = (paired, :pair) }
    }

    scores_below = scores
  }

  steps
}
