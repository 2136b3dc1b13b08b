import random
import ../share/clock_time { ClockTime, Seconds }
import ../share/method { Tolerance, WatchCorrection }
import ../share/sighting { HerdSize, seen }

fn within(tolerance: Tolerance) -> Method { Method { tolerance } }

fn pairs_in(herds: [Herd]) -> List<Herd> { herds.filter(herd => herd is :both(_, _)) }

test "sightings pair up to the tolerance exactly, and only within a species" {
  zebra = seen("07:00:20", "Zebra")
  expect pair_up([zebra], [seen(each("07:00:00", "07:00:40"), "Zebra")], within(20)).size == 1
  expect pair_up([zebra], [seen(each("06:59:59", "07:00:41"), "Zebra")], within(20)).size == 2
  expect pair_up([zebra], [seen("07:00:20", "Eland")], within(300)).size == 2
  expect pair_up([zebra], [zebra], within(0)) == [Herd.both(zebra, zebra)]
}

test "an empty log pairs with nothing" {
  zebra = seen("07:00:20", "Zebra")
  expect pair_up([], [], within(20)).is_empty()
  expect pair_up([zebra], [], within(20)) == [Herd.front_only(zebra)]
  expect pair_up([], [zebra], within(20)) == [Herd.rear_only(zebra)]
}

test "a sighting gives up its nearest partner if that makes another pair" {
  front = [seen("07:00:10", "Zebra"), seen("07:00:00", "Zebra")]
  rear = [seen("07:00:09", "Zebra"), seen("07:00:19", "Zebra")]
  expect pair_up(front, rear, within(10))
    == [Herd.both(front[1], rear[0]), Herd.both(front[0], rear[1])]
}

test "of two possible partners the nearer in time wins, and then the nearer in size" {
  herd = seen("07:00:10", "Zebra", 30)
  (early, close) = (seen("07:00:00", "Zebra", 30), seen("07:00:12", "Zebra", 5))
  expect pairs_in(pair_up([herd], [early, close], within(20))) == [Herd.both(herd, close)]

  (small, alike) = (seen("07:00:05", "Zebra", 5), seen("07:00:15", "Zebra", 28))
  expect pairs_in(pair_up([herd], [small, alike], within(20))) == [Herd.both(herd, alike)]
}

test "one second outweighs any difference in size, and one pair any gaps" {
  herd = seen("07:05:00", "Zebra", 100_000)
  (near, alike) = (seen("07:05:00", "Zebra", 1), seen("07:05:01", "Zebra", 100_000))
  expect pairs_in(pair_up([herd], [near, alike], within(300))) == [Herd.both(herd, near)]

  // There could be 49 exact pairs, or else 50 that are each 300 seconds apart.
  front = List.filled_by(50, i => zebra_at(300 * i, if i % 2 == 0 { 1 } else { 100_000 }))
  rear = List.filled_by(50, i => zebra_at(300 * (i + 1), if i % 2 == 0 { 100_000 } else { 1 }))
  expect pairs_in(pair_up(front, rear, within(300))).size == 50
}

fn zebra_at(second: Int, size: Int) -> Sighting {
  Sighting { time: ClockTime { seconds: Seconds(second) }, species: "Zebra", size: HerdSize(size) }
}

test "herds that are first seen in the same second are listed by species, and then by size" {
  (zebra, eland) = (seen("07:00:00", "Zebra", 9), seen("07:00:00", "Eland", 20))
  small = seen("07:00:00", "Zebra", 2)
  expect pair_up([zebra], [zebra, small, eland], within(20))
    == [Herd.rear_only(eland), Herd.rear_only(small), Herd.both(zebra, zebra)]
}

// ## Against a slow model

type Small = Int where 0 <= it <= 12
type Slight = Int where -12 <= it <= 12
data Drawn { second: Small, is_zebra: Bool, size: HerdSize }
type ShortLog = List<Drawn> where it.size <= 6

fn log_of(drawn: ShortLog) -> List<Sighting> {
  drawn.map(it => Sighting {
    time: ClockTime { seconds: it.second },
    species: if it.is_zebra { "Zebra" } else { "Eland" },
    size: it.size,
  })
}

// A pairing's pairs, and then its total gaps in time and in size as negative numbers. So the
// greater rank is the better one.
type Rank = (Int, Int, Int)

fn gap_between(front: Sighting, rear: Sighting, method: Method) -> Int {
  (front.time.seconds - (rear.time.seconds - method.watch_correction)).abs()
}

fn with_pair(rank: Rank, one: Sighting, other: Sighting, method: Method) -> Rank {
  (rank.0 + 1, rank.1 - gap_between(one, other, method), rank.2 - (one.size - other.size).abs())
}

fn rank_of(herds: [Herd], method: Method) -> Rank {
  var rank: Rank = (0, 0, 0)
  for herd in herds {
    if herd is :both(front, rear) { rank = with_pair(rank, front, rear, method) }
  }

  rank
}

// Tries every pairing, even those that cross.
fn best_by_trying_all(front: [Sighting], rear: [Sighting], method: Method) -> Rank {
  first = front.first() else return (0, 0, 0)
  var best = best_by_trying_all(front[1..], rear, method)
  for j, other in rear {
    gap = gap_between(first, other, method)
    if other.species != first.species or gap > method.tolerance { continue }
    rest = best_by_trying_all(front[1..], rear[..j] + rear[j + 1..], method)
    best = max(best, with_pair(rest, first, other, method))
  }

  best
}

test "no pairing has more pairs, or else closer times, or else closer sizes" (
  front: ShortLog,
  rear: ShortLog,
  tolerance: Small,
  watch_correction: Slight,
) {
  method = Method { tolerance, watch_correction }
  expect rank_of(pair_up(log_of(front), log_of(rear), method), method)
    == best_by_trying_all(log_of(front), log_of(rear), method)
}

test "pairing the earliest makes the most pairs too" (
  front: ShortLog,
  rear: ShortLog,
  tolerance: Small,
  watch_correction: Slight,
) {
  method = Method { tolerance, watch_correction }
  pairs = pairs_in(pair_earliest(log_of(front), log_of(rear), method))
  expect pairs.size == best_by_trying_all(log_of(front), log_of(rear), method).0
}

test "the order of typing makes no difference" (
  front: ShortLog,
  rear: ShortLog,
  tolerance: Small,
  watch_correction: Slight,
) {
  method = Method { tolerance, watch_correction }
  expect pair_up(log_of(front).reversed(), log_of(rear).reversed(), method)
    == pair_up(log_of(front), log_of(rear), method)
}

// ## Longer logs

// Up to 60 sightings in one minute, with so few sizes that ties and repeated lines are common.
fn crowded_log(edit rng: random.Rng) -> List<Sighting> {
  List.filled_by(rng.below(61), _ => zebra_at(rng.below(60), 1 + rng.below(5)))
}

// These are too long to try every pairing, but `pair_up` panics unless it can show that it has the
// best one.
test "crowded logs pair the same in any order, and as well from either seat" (
  seed: u32,
  tolerance: Small,
  watch_correction: Slight,
) {
  method = Method { tolerance, watch_correction }
  var rng = random.new(seed)
  var front = crowded_log(edit rng), rear = crowded_log(edit rng)
  herds = pair_up(front, rear, method)
  expect pairs_in(herds).size == pairs_in(pair_earliest(front, rear, method)).size
  swapped = Method { tolerance, watch_correction: -watch_correction }
  expect rank_of(herds, method) == rank_of(pair_up(rear, front, swapped), swapped)

  rng.shuffle(edit front)
  rng.shuffle(edit rear)
  expect pair_up(front, rear, method) == herds
}

fn later_by(seconds: Int, it: Sighting) -> Sighting { zebra_at(it.time.seconds + seconds, it.size) }

test "a watch that's off and is corrected gives just the pairs that a true one would" (
  seed: u32,
  tolerance: Small,
  watch_correction: WatchCorrection,
) {
  var rng = random.new(seed)
  front = crowded_log(edit rng).map(it => later_by(3_600, it))
  rear = crowded_log(edit rng).map(it => later_by(3_600, it))
  typed = rear.map(it => later_by(watch_correction, it))
  set_back = pair_up(front, typed, Method { tolerance, watch_correction }).map(herd => match herd {
    :both(one, other) => Herd.both(one, later_by(-watch_correction, other))
    :front_only(_) => herd
    :rear_only(other) => Herd.rear_only(later_by(-watch_correction, other))
  })

  expected = pair_up(front, rear, within(tolerance))
  expect set_back.sorted_by(key_of) == expected.sorted_by(key_of)
}

fn key_of(herd: Herd) -> List<(Int, Int)> {
  Seat.all.map(
    seat => herd.seen_from(seat).map(it => (Int(it.time.seconds), Int(it.size))) else (0, 0)
  )
}
