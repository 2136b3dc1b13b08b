// Why pairing the earliest two sightings that fit never loses a pair. Any other pairing can be
// changed, a step at a time, to make the same choices, and no step costs it more than it gains.
part of pairing

// Of two sightings in the same log.
spec fn comes_before(one: Sighting, other: Sighting) -> Bool {
  (one.species[..], one.time.seconds) < (other.species[..], other.time.seconds)
}

spec fn is_in_order(log: [Sighting]) -> Bool {
  every i in 0..log.size {
    every j in i..log.size { not comes_before(log[j], log[i]) }
  }
}

// How many pairs `merge` makes.
spec fn earliest_pairs(front: [Sighting], rear: [Sighting], method: Method) -> Int {
  if front.is_empty() or rear.is_empty() { return 0 }
  if can_pair(front[0], rear[0], method) {
    1 + earliest_pairs(front[1..], rear[1..], method)
  } else if comes_first(front[0], rear[0], method) {
    earliest_pairs(front[1..], rear, method)
  } else {
    earliest_pairs(front, rear[1..], method)
  }
}

spec fn is_pair_with(herd: Herd, seat: Seat, seen: Sighting) -> Bool {
  herd is :both(_, _) and herd.seen_from(seat) == seen
}

spec fn times_paired(herds: [Herd], seat: Seat, seen: Sighting) -> Int {
  herds.count(herd => is_pair_with(herd, seat, seen))
}

// The log has a sighting for each of the pairs.
spec fn supplies(log: [Sighting], seat: Seat, herds: [Herd]) -> Bool {
  every seen: Sighting { times_paired(herds, seat, seen) <= log.count_of(seen) }
}

spec fn can_make(herds: [Herd], front: [Sighting], rear: [Sighting], method: Method) -> Bool {
  supplies(front, :front, herds)
    and supplies(rear, :rear, herds)
    and every herd in herds { is_fair(herd, method) }
}

proof fn log_supplies_its_pairs(herds: [Herd], seat: Seat, log: [Sighting]) {
  require is_permutation(herds.filter_map(herd => herd.seen_from(seat)), log)
  claim supplies(log, seat, herds)

  prove every seen: Sighting { times_paired(herds, seat, seen) <= log.count_of(seen) } by {
    times_seen(herds, seat, seen)
  }
}

proof fn pairs_are_from_log(herds: [Herd], seat: Seat, log: [Sighting]) {
  require supplies(log, seat, herds)
  claim every herd in herds {
    if herd is :both(_, _) and herd.seen_from(seat) is some(seen) { log.has(seen) }
  }
}

proof fn first_is_spare(herds: [Herd], seat: Seat, log: [Sighting]) {
  require supplies(log, seat, herds) and not log.is_empty()
  require every herd in herds { not is_pair_with(herd, seat, log[0]) }
  claim supplies(log[1..], seat, herds)
}

proof fn replacing(herds: [Herd], at: Int, other: Herd) {
  require 0 <= at < herds.size
  claim pair_count(herds.with_item_at(at, other))
    == pair_count(herds) - Int(herds[at] is :both(_, _)) + Int(other is :both(_, _))
  claim every seat: Seat {
    every seen: Sighting {
      times_paired(herds.with_item_at(at, other), seat, seen)
        == times_paired(herds, seat, seen)
          - Int(is_pair_with(herds[at], seat, seen))
          + Int(is_pair_with(other, seat, seen))
    }
  }
}

// Frees two sightings from their pairs. If each had another partner, those two pair up instead.
spec fn freeing(herds: [Herd], front: Sighting, rear: Sighting) -> [Herd] {
  at_front = herds.find_where(herd => is_pair_with(herd, :front, front))
  at_rear = herds.find_where(herd => is_pair_with(herd, :rear, rear))
  undone = (at_front else at_rear) else return herds
  remade = at_rear else undone
  if herds[undone] is :both(_, later_rear) and herds[remade] is :both(later_front, _) {
    herds
      .with_item_at(remade, Herd.both(later_front, later_rear))
      .with_item_at(undone, Herd.front_only(front))
  } else {
    herds
  }
}

proof fn freeing_costs_one_pair(
  herds: [Herd],
  front: [Sighting],
  rear: [Sighting],
  method: Method,
) {
  require is_in_order(front) and is_in_order(rear) and can_make(herds, front, rear, method)
  require not front.is_empty() and not rear.is_empty() and can_pair(front[0], rear[0], method)

  spec rest = freeing(herds, front[0], rear[0])
  claim pair_count(rest) >= pair_count(herds) - 1
  claim supplies(front[1..], :front, rest)
  claim supplies(rear[1..], :rear, rest)
  claim every herd in rest { is_fair(herd, method) }

  pairs_are_from_log(herds, :front, front)
  pairs_are_from_log(herds, :rear, rear)
  prove every seen: Sighting {
    front.count_of(seen) == front[1..].count_of(seen) + Int(front[0] == seen)
  }

  prove every seen: Sighting {
    rear.count_of(seen) == rear[1..].count_of(seen) + Int(rear[0] == seen)
  }

  at_front = herds.find_where(herd => is_pair_with(herd, :front, front[0]))
  at_rear = herds.find_where(herd => is_pair_with(herd, :rear, rear[0]))
  prove if at_front is none { times_paired(herds, :front, front[0]) == 0 }
  prove if at_rear is none { times_paired(herds, :rear, rear[0]) == 0 }
  if (at_front else at_rear) is some(undone) {
    remade = at_rear else undone
    if herds[undone] is :both(_, later_rear) and herds[remade] is :both(later_front, _) {
      // Each partner is no earlier than the sighting that it stands in for, so the two fit.
      prove front.has(later_front) and rear.has(later_rear)
      prove not comes_before(later_front, front[0]) and not comes_before(later_rear, rear[0])
      prove is_fair(herds[undone], method) and is_fair(herds[remade], method)
      prove is_fair(Herd.both(later_front, later_rear), method)
      replacing(herds, remade, Herd.both(later_front, later_rear))
      replacing(
        herds.with_item_at(remade, Herd.both(later_front, later_rear)),
        undone,
        Herd.front_only(front[0]),
      )
    }
  }
}

proof fn earliest_makes_most(herds: [Herd], front: [Sighting], rear: [Sighting], method: Method) {
  require is_in_order(front) and is_in_order(rear) and can_make(herds, front, rear, method)
  claim pair_count(herds) <= earliest_pairs(front, rear, method)
  decreases front.size + rear.size

  pairs_are_from_log(herds, :front, front)
  pairs_are_from_log(herds, :rear, rear)
  if front.is_empty() or rear.is_empty() {
    prove pair_count(herds) == 0  // Every pair needs a sighting from each log.
  } else if can_pair(front[0], rear[0], method) {
    freeing_costs_one_pair(herds, front, rear, method)
    earliest_makes_most(freeing(herds, front[0], rear[0]), front[1..], rear[1..], method)
  } else if comes_first(front[0], rear[0], method) {
    // It's too early for the first in the rear, and so for all the rest.
    prove every seen in rear { not can_pair(front[0], seen, method) }
    first_is_spare(herds, :front, front)
    earliest_makes_most(herds, front[1..], rear, method)
  } else {
    // The same goes the other way round.
    prove every seen in front { not can_pair(seen, rear[0], method) }
    first_is_spare(herds, :rear, rear)
    earliest_makes_most(herds, front, rear[1..], method)
  }
}
