// Everything that two sealed logs show together, as a pure function of them.
import ../share/method { Method, MinShared }
import ../share/sighting { Herd, Sighting }
import ../share/tally { Tally }
import ./estimate { Estimate, estimate }
import ./pairing { has_most_pairs, is_pairing, is_unbeaten, pair_earliest, pair_up }
import ./proofs/grouping { adds_up_to, rows_add_up }
import ./sighting_log { max_entries }

pub data Logs { front: List<Sighting>, rear: List<Sighting> }

pub data Outcome { tally: Tally, estimate: Estimate? }

pub data SpeciesOutcome { species: Text, animals: Int, outcome: Outcome }

// `by_species` has the most herds first.
pub data Comparison {
  method: Method,
  herds: List<Herd>,
  outcome: Outcome,
  by_species: List<SpeciesOutcome>,
}

pub fn compare(logs: Logs, method: Method) -> Comparison {
  proved require logs.front.size <= max_entries and logs.rear.size <= max_entries
  claim is_comparison_of(result, logs.front, logs.rear, method)
  claim if result.outcome.estimate is some(found) { found.herds >= result.herds.size }
  claim (result.outcome.estimate is none)
    == (result.herds.count(herd => herd is :both(_, _)) < method.min_shared)

  herds = pair_up(logs.front, logs.rear, method)
  outcome = outcome_of(herds, method.min_shared)
  Comparison { method, by_species: by_species(herds, method.min_shared), herds, outcome }
}

// Just the figures for the whole flight. They depend on how many pairs there are, and not on which.
pub fn outcome(logs: Logs, method: Method) -> Outcome {
  claim result.tally.seen_from(:front) == logs.front.size
  claim result.tally.seen_from(:rear) == logs.rear.size
  claim is_safe_to_show(result, method.min_shared)
  claim is_outcome_for(result, logs.front, logs.rear, method)

  outcome_of(pair_earliest(logs.front, logs.rear, method), method.min_shared)
}

// The list of flights and the tolerance chart can't disagree with the results.
pub proof fn outcomes_agree(logs: Logs, method: Method) {
  require logs.front.size <= max_entries and logs.rear.size <= max_entries
  claim if compare(logs, method) returns full and outcome(logs, method) returns quick {
    quick == full.outcome
  }
}

// ## The rules

// Whether `found` has the best pairing of the two logs, and all of that pairing's figures.
pub spec fn is_comparison_of(
  found: Comparison,
  front: [Sighting],
  rear: [Sighting],
  method: Method,
) -> Bool {
  found.method == method
    and is_pairing(found.herds, front, rear, method)
    and is_unbeaten(found.herds, front, rear, method)
    and is_outcome_of(found.outcome, found.herds, method.min_shared)
    and is_split_by_species(found.by_species, found.herds, method.min_shared)
    and adds_up_to(found.by_species, row => row.outcome.tally, found.outcome.tally)
}

// There's an estimate just when enough were shared, and it's never below the distinct herds seen.
// Nor is the low end of its range.
pub spec fn is_safe_to_show(outcome: Outcome, min_shared: Int) -> Bool {
  seen = outcome.tally.shared + outcome.tally.front_only + outcome.tally.rear_only
  found = outcome.estimate else return outcome.tally.shared < min_shared
  outcome.tally.shared >= min_shared
    and found.herds >= seen
    and (found.range?.low else seen) >= seen
}

// Whether `outcome` has the figures for a pairing of the two logs that has the most pairs.
pub spec fn is_outcome_for(
  outcome: Outcome,
  front: [Sighting],
  rear: [Sighting],
  method: Method,
) -> Bool {
  any herds: List<Herd> {
    is_pairing(herds, front, rear, method)
      and has_most_pairs(herds, front, rear, method)
      and is_outcome_of(outcome, herds, method.min_shared)
  }
}

// Whether `outcome` counts just these herds, and has the estimate for those counts.
pub spec fn is_outcome_of(outcome: Outcome, herds: [Herd], min_shared: MinShared) -> Bool {
  outcome.tally.shared == herds.count(herd => herd is :both(_, _))
    and outcome.tally.front_only == herds.count(herd => herd is :front_only(_))
    and outcome.tally.rear_only == herds.count(herd => herd is :rear_only(_))
    and outcome.estimate == estimate(outcome.tally, min_shared)
    and is_safe_to_show(outcome, min_shared)
}

// Each species that was seen has one row, with the figures for its own herds.
spec fn is_split_by_species(rows: [SpeciesOutcome], herds: [Herd], min_shared: MinShared) -> Bool {
  (every herd in herds { rows.any(row => row.species == herd.species()) })
    and (every i, row in rows {
      every j, other in rows { i == j or row.species != other.species }
    })
    and every row in rows {
      own = herds.filter(herd => herd.species() == row.species)
      not own.is_empty()
        and is_outcome_of(row.outcome, own, min_shared)
        and row.animals == own.sum(herd => herd.size())
    }
}

// ## Counting

pub fn outcome_of(herds: [Herd], min_shared: MinShared) -> Outcome {
  claim is_outcome_of(result, herds, min_shared)
  claim if result.estimate is some(found) { found.herds >= herds.size }

  tally = Tally.of(herds)
  Outcome { tally, estimate: estimate(tally, min_shared) }
}

fn by_species(herds: [Herd], min_shared: MinShared) -> List<SpeciesOutcome> {
  claim is_split_by_species(result, herds, min_shared)
  claim adds_up_to(result, row => row.outcome.tally, Tally.of(herds))

  groups = herds.group_by(herd => Text(herd.species()))
  var outcomes = groups.map((species, group) => SpeciesOutcome {
    species,
    animals: group.sum(herd => herd.size()),
    outcome: outcome_of(group, min_shared),
  })

  proof rows_add_up(outcomes, row => row.outcome.tally, groups, herds, herd => Text(herd.species()))
  prove is_split_by_species(outcomes, herds, min_shared)
  outcomes.sort_by(it => (-it.outcome.tally.distinct(), it.species[..]))
  outcomes
}
