// Works out which sightings in two logs are of the same herd.
//
// Giving each sighting its nearest partner isn't good enough, since that can take the only partner
// of another sighting, and every lost pair inflates the estimate. Nor is keeping the pairs in order
// of time, since two that cross may be as close in time, and closer in size. So each possible pair
// is given a worth, and matching.stet searches for the pairing that's worth the most.
//
// The two logs' times are compared after the watch correction, but the herds keep them as typed.
import ../share/method { Method }
import ../share/plan { Seat }
import ../share/sighting { Herd, Sighting, seconds_apart }
import ./matching { best_matching }
import ./sighting_log { max_entries }

part proofs/earliest
part proofs/pairing

// Returns the distinct herds, by species and then by time.
pub fn pair_up(front: [Sighting], rear: [Sighting], method: Method) -> List<Herd> {
  proved require front.size <= max_entries and rear.size <= max_entries

  // Each sighting is in exactly one herd, so it has at most one partner, and none is lost.
  claim is_permutation(result.filter_map(herd => herd.seen_from(:front)), front)
  claim is_permutation(result.filter_map(herd => herd.seen_from(:rear)), rear)
  claim every herd in result { is_fair(herd, method) }
  claim is_unbeaten(result, front, rear, method)

  // Sorting keeps the order of typing from settling a tie.
  claim result == search(in_order(front), in_order(rear), method).herds

  // The search isn't proved to find the best, so its answer is checked.
  Found { herds, prices } = search(in_order(front), in_order(rear), method)
  if not is_surely_best(herds, front, rear, method, prices) {
    panic("the search missed the best pairing")
  }

  herds
}

// The order of typing never settles a tie.
pub proof fn typing_order_is_ignored(
  front: [Sighting],
  rear: [Sighting],
  retyped_front: [Sighting],
  retyped_rear: [Sighting],
  method: Method,
) {
  require front.size <= max_entries and rear.size <= max_entries
  require is_permutation(front, retyped_front) and is_permutation(rear, retyped_rear)
  claim if pair_up(front, rear, method) returns herds
      and pair_up(retyped_front, retyped_rear, method) returns others {
    herds == others
  }

  one_order(front, retyped_front)  // The search is given the same front log either way,
  one_order(rear, retyped_rear)    // and the same rear log.
}

// Makes as many pairs as `pair_up` in far less time, but not the closest ones, so it's only for
// counting. In sorted logs, pairing the earliest two sightings that fit never loses a pair.
pub fn pair_earliest(front: [Sighting], rear: [Sighting], method: Method) -> List<Herd> {
  claim is_permutation(result.filter_map(herd => herd.seen_from(:front)), front)
  claim is_permutation(result.filter_map(herd => herd.seen_from(:rear)), rear)
  claim every herd in result { is_fair(herd, method) }
  claim has_most_pairs(result, front, rear, method)

  (rows, columns) = (in_order(front), in_order(rear))
  prove every other: List<Herd> {
    if is_pairing(other, front, rear, method) {
      pair_count(other) <= earliest_pairs(rows, columns, method)
    }
  } by {
    // Any other pairing takes its pairs from the same two logs.
    log_supplies_its_pairs(other, :front, rows)
    log_supplies_its_pairs(other, :rear, columns)
    earliest_makes_most(other, rows, columns, method)
  }

  merge(rows, columns, method)
}

// ## The rule

// A rear sighting's time, less the correction.
spec fn corrected(rear: Sighting, method: Method) -> Int {
  rear.time.seconds - method.watch_correction
}

// A pair is of one species, and within the tolerance.
pub spec fn is_fair(herd: Herd, method: Method) -> Bool {
  :both(front, rear) = herd else return true
  front.species == rear.species
    and -method.tolerance <= front.time.seconds - corrected(rear, method) <= method.tolerance
}

// Whether `herds` is one of the ways to pair the two logs.
pub spec fn is_pairing(herds: [Herd], front: [Sighting], rear: [Sighting], method: Method) -> Bool {
  is_permutation(herds.filter_map(herd => herd.seen_from(:front)), front)
    and is_permutation(herds.filter_map(herd => herd.seen_from(:rear)), rear)
    and every herd in herds { is_fair(herd, method) }
}

// No way of pairing the two logs is better than `herds`.
pub spec fn is_unbeaten(
  herds: [Herd],
  front: [Sighting],
  rear: [Sighting],
  method: Method,
) -> Bool {
  every other: List<Herd> {
    if is_pairing(other, front, rear, method) { not is_better(other, herds, method) }
  }
}

// No way of pairing the two logs has more pairs than `herds`.
pub spec fn has_most_pairs(
  herds: [Herd],
  front: [Sighting],
  rear: [Sighting],
  method: Method,
) -> Bool {
  every other: List<Herd> {
    if is_pairing(other, front, rear, method) { pair_count(other) <= pair_count(herds) }
  }
}

// The most pairs win, then the fewest seconds apart in all, and then the least difference in size.
spec fn is_better(one: [Herd], other: [Herd], method: Method) -> Bool {
  if pair_count(one) != pair_count(other) { return pair_count(one) > pair_count(other) }
  if time_gaps(one, method) != time_gaps(other, method) {
    return time_gaps(one, method) < time_gaps(other, method)
  }

  one.sum(size_gap) < other.sum(size_gap)
}

spec fn pair_count(herds: [Herd]) -> Int { herds.count(herd => herd is :both(_, _)) }

spec fn time_gaps(herds: [Herd], method: Method) -> Int {
  herds.sum(herd => time_gap(herd, method))
}

spec fn time_gap(herd: Herd, method: Method) -> Int {
  if herd is :both(front, rear) { (front.time.seconds - corrected(rear, method)).abs() } else { 0 }
}

spec fn size_gap(herd: Herd) -> Int {
  if herd is :both(front, rear) { (front.size - rear.size).abs() } else { 0 }
}

// ## Making the herds

fn in_order(log: [Sighting]) -> List<Sighting> {
  claim is_permutation(result, log) and is_in_order(result)
  claim result.sorted((one, other) => sort_key(one) < sort_key(other))

  log.sorted_by(seen => sort_key(seen))
}

// Sightings only tie in this if they're equal.
fn sort_key(seen: Sighting) -> (Str, Int, Int) { (seen.species, seen.time.seconds, seen.size) }

fn comes_first(front: Sighting, rear: Sighting, method: Method) -> Bool {
  (front.species[..], front.time.seconds)
    < (rear.species[..], rear.corrected_time(:rear, method.watch_correction))
}

data Found { herds: List<Herd>, prices: Prices }

fn search(front: [Sighting], rear: [Sighting], method: Method) -> Found {
  claim is_pairing(result.herds, front, rear, method)

  found = best_matching(front.size, rear.size, (i, j) => worth(front[i], rear[j], method))
  var herds = herds_of(front, rear, found.columns, method)
  spec unsorted = herds
  herds.sort_by(herd => (herd.species(), herd.first_seen().seconds, herd.size()))
  proof reordering_keeps_log(herds, unsorted, :front)
  proof reordering_keeps_log(herds, unsorted, :rear)

  var prices = Prices()
  for j, seen in rear { prices[seen] = Size(found.prices[j]) }
  Found { herds, prices }
}

fn merge(front: [Sighting], rear: [Sighting], method: Method) -> List<Herd> {
  claim result.filter_map(herd => herd.seen_from(:front)) == front
  claim result.filter_map(herd => herd.seen_from(:rear)) == rear
  claim every herd in result { is_fair(herd, method) }
  claim pair_count(result) == earliest_pairs(front, rear, method)

  var herds = List<Herd>(), i = 0, j = 0
  while i < front.size or j < rear.size {
    invariant 0 <= i <= front.size and 0 <= j <= rear.size
    invariant herds.filter_map(herd => herd.seen_from(:front)) == front[..i]
    invariant herds.filter_map(herd => herd.seen_from(:rear)) == rear[..j]
    invariant pair_count(herds) + earliest_pairs(front[i..], rear[j..], method)
      == earliest_pairs(front, rear, method)

    if i < front.size and j < rear.size and can_pair(front[i], rear[j], method) {
      herds.push(:both(front[i], rear[j]))
      i += 1
      j += 1
    } else if j == rear.size or (i < front.size and comes_first(front[i], rear[j], method)) {
      herds.push(:front_only(front[i]))
      i += 1
    } else {
      herds.push(:rear_only(rear[j]))
      j += 1
    }
  }

  herds
}

fn can_pair(front: Sighting, rear: Sighting, method: Method) -> Bool {
  seconds_apart(front, rear, method.watch_correction) <= method.tolerance
    and front.species == rear.species
}

// `partners` has the place in `rear` of each front sighting's partner. Nothing is proved of those,
// so a pair is only made if it's fair, and its rear sighting is still free.
fn herds_of(front: [Sighting], rear: [Sighting], partners: [Int?], method: Method) -> List<Herd> {
  claim result.filter_map(herd => herd.seen_from(:front)) == front
  claim is_permutation(result.filter_map(herd => herd.seen_from(:rear)), rear)
  claim every herd in result { is_fair(herd, method) }

  var herds = List<Herd>(), unpaired = rear.map(seen => some(seen))
  for i, seen in front {
    invariant is_permutation(
      herds.filter_map(herd => herd.seen_from(:rear)) + unpaired.filter_map(it => it),
      rear,
    )

    if partners[i] is some(j) and unpaired[j] is some(other) and can_pair(seen, other, method) {
      proof taking_one_out(unpaired, j, other)
      herds.push(:both(seen, other))
      unpaired[j] = none
    } else {
      herds.push(:front_only(seen))
    }
  }

  left_over = unpaired.filter_map(it => it)
  alone = left_over.map(seen => Herd.rear_only(seen))
  prove alone.filter_map(herd => herd.seen_from(:rear)) == left_over
  herds + alone
}

// ## The rule as one number

// One second outweighs all of a flight's differences in size, and one pair outweighs all of its
// gaps of both kinds. `better_is_worth_more` proves that, for the largest herd and tolerance.
const second_worth = max_entries * 100_000
const pair_worth = max_entries * 301 * second_worth

// It's 0 if the two can't pair.
fn worth(front: Sighting, rear: Sighting, method: Method) -> Int {
  if not can_pair(front, rear, method) { return 0 }
  seconds = seconds_apart(front, rear, method.watch_correction)
  pair_worth - second_worth * seconds - (front.size - rear.size).abs()
}

fn herd_worth(herd: Herd, method: Method) -> Int {
  if herd is :both(front, rear) { worth(front, rear, method) } else { 0 }
}

// ## Checking the search

// The search's price for each sighting in the rear log. Equal sightings end up at equal prices.
type Prices = Map<Sighting, Size>

// Whatever the prices, a pair is worth at most its rear sighting's price plus its front sighting's
// best gain. So the sum of all those is a ceiling, and a pairing that reaches it can't be beaten.
fn is_surely_best(
  herds: [Herd],
  front: [Sighting],
  rear: [Sighting],
  method: Method,
  prices: Prices,
) -> Bool {
  proved require front.size <= max_entries and is_pairing(herds, front, rear, method)
  claim if result { is_unbeaten(herds, front, rear, method) }

  gains = front.sum(seen => best_gain(seen, rear, method, prices))
  ceiling = gains + rear.sum(seen => price(prices, seen))
  prove every other: List<Herd> {
    if is_pairing(other, front, rear, method) and is_better(other, herds, method) {
      total_worth(herds, method) < ceiling
    }
  } by {
    better_is_worth_more(other, herds, front, rear, method)
    ceiling_holds(other, front, rear, method, prices)
  }

  herds.sum(herd => herd_worth(herd, method)) >= ceiling
}

fn price(prices: Prices, rear: Sighting) -> Size { prices.get(rear) else 0 }

// The most by which a pair with `front` is worth more than its partner's price.
fn best_gain(front: Sighting, rear: [Sighting], method: Method, prices: Prices) -> Int {
  claim result >= 0
  claim every other in rear { worth(front, other, method) - price(prices, other) <= result }

  var best = 0
  for other in rear {
    offered = worth(front, other, method)
    if offered > best { best = max(best, offered - price(prices, other)) }
  }

  best
}
