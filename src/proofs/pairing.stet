// The lemmas that pairing.stet's proofs use.
part of pairing

// ## No pairing is better

spec fn total_worth(herds: [Herd], method: Method) -> Int {
  herds.sum(herd => herd_worth(herd, method))
}

// The weights put pairings in the same order as the rule does.
proof fn better_is_worth_more(
  one: [Herd],
  other: [Herd],
  front: [Sighting],
  rear: [Sighting],
  method: Method,
) {
  require front.size <= max_entries
  require is_pairing(one, front, rear, method) and is_pairing(other, front, rear, method)
  claim if is_better(one, other, method) { total_worth(one, method) > total_worth(other, method) }

  worth_by_parts(one, method)
  worth_by_parts(other, method)
}

proof fn worth_by_parts(herds: [Herd], method: Method) {
  require every herd in herds { is_fair(herd, method) }
  claim total_worth(herds, method)
    == pair_worth * pair_count(herds)
      - second_worth * time_gaps(herds, method)
      - herds.sum(size_gap)
  claim 0 <= time_gaps(herds, method) <= 300 * pair_count(herds)
  claim 0 <= herds.sum(size_gap) <= 99_999 * pair_count(herds)
  claim pair_count(herds) <= herds.filter_map(herd => herd.seen_from(:front)).size
}

// No pairing is worth more than the front log's best gains and the rear log's prices.
proof fn ceiling_holds(
  herds: [Herd],
  front: [Sighting],
  rear: [Sighting],
  method: Method,
  prices: Prices,
) {
  require is_pairing(herds, front, rear, method)
  claim total_worth(herds, method)
    <= front.sum(seen => best_gain(seen, rear, method, prices))
      + rear.sum(seen => price(prices, seen))

  herd_by_herd(herds, rear, method, prices)

  // The herds have the front log's sightings in another order, which doesn't change a sum.
  permutation_sum(
    herds.filter_map(herd => herd.seen_from(:front)),
    front,
    seen => best_gain(seen, rear, method, prices),
  )

  // The same goes for the rear log's.
  permutation_sum(
    herds.filter_map(herd => herd.seen_from(:rear)),
    rear,
    seen => price(prices, seen),
  )
}

proof fn herd_by_herd(herds: [Herd], rear: [Sighting], method: Method, prices: Prices) {
  require every herd in herds {
    if herd is :both(_, seen) { rear.has(seen) }
  }

  claim total_worth(herds, method)
    <= herds
        .filter_map(herd => herd.seen_from(:front))
        .sum(seen => best_gain(seen, rear, method, prices))
      + herds.filter_map(herd => herd.seen_from(:rear)).sum(seen => price(prices, seen))
}

// ## No sighting is lost or used twice

proof fn reordering_keeps_log(one: [Herd], other: [Herd], seat: Seat) {
  require is_permutation(one, other)
  claim is_permutation(
    one.filter_map(herd => herd.seen_from(seat)),
    other.filter_map(herd => herd.seen_from(seat)),
  )

  prove every seen: Sighting {
    one.filter_map(herd => herd.seen_from(seat)).count_of(seen)
      == other.filter_map(herd => herd.seen_from(seat)).count_of(seen)
  } by {
    times_seen(one, seat, seen)
    times_seen(other, seat, seen)  // Both counts are sums over the herds,

    // and a sum is the same in any order.
    permutation_sum(one, other, herd => if herd.seen_from(seat) == seen { 1 } else { 0 })
  }
}

proof fn times_seen(herds: [Herd], seat: Seat, seen: Sighting) {
  claim herds.filter_map(herd => herd.seen_from(seat)).count_of(seen)
    == herds.sum(herd => if herd.seen_from(seat) == seen { 1 } else { 0 })
}

proof fn taking_one_out(slots: [Sighting?], at: Int, seen: Sighting) {
  require 0 <= at < slots.size and slots[at] == seen
  claim is_permutation(
    slots.with_item_at(at, none).filter_map(it => it) + [seen],
    slots.filter_map(it => it),
  )

  prove slots == slots[..at] + [some(seen)] + slots[at + 1..]
  prove slots.with_item_at(at, none) == slots[..at] + [none] + slots[at + 1..]
}

// ## The order of typing is ignored

proof fn one_order(log: [Sighting], retyped: [Sighting]) {
  require is_permutation(log, retyped)
  claim identical(in_order(log), in_order(retyped))

  // Different sightings never tie, so there's only one way to sort them.
  permutation_sorted(
    in_order(log),
    in_order(retyped),
    (one, other) => sort_key(one) < sort_key(other),
  )
}
