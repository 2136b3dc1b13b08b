// Everything that two sealed logs show together, as a pure function of them.
import ../share/sighting { Herd, Sighting }
import ../share/survey { Method, MinShared, Tolerance }
import ../share/tally { Tally }
import ./estimate { Estimate, estimate }
import ./pairing { is_fair, is_unbeaten, pair_earliest, pair_up }
import ./sighting_log { max_entries }

pub data Logs { front: List<Sighting>, rear: List<Sighting> }

pub data Outcome { tally: Tally, estimate: Estimate? }

pub data SpeciesOutcome { species: Text, animals: Int, outcome: Outcome }

// `by_species` has the most herds first.
pub data Comparison {
  method: Method,
  herds: List<Herd>,
  outcome: Outcome,
  by_species: List<SpeciesOutcome>,
}

pub fn compare(logs: Logs, method: Method) -> Comparison {
  proved require logs.front.size <= max_entries
  claim is_permutation(result.herds.filter_map(herd => herd.seen_from(:front)), logs.front)
  claim is_permutation(result.herds.filter_map(herd => herd.seen_from(:rear)), logs.rear)
  claim every herd in result.herds { is_fair(herd, method.tolerance) }
  claim is_unbeaten(result.herds, logs.front, logs.rear, method.tolerance)
  claim if result.outcome.estimate is some(found) { found.herds >= result.herds.size }
  claim (result.outcome.estimate is none)
    == (result.herds.count(herd => herd is :both(_, _)) < method.min_shared)

  herds = pair_up(logs.front, logs.rear, method.tolerance)
  outcome = outcome_of(herds, method.min_shared)
  Comparison { method, by_species: by_species(herds, method.min_shared), herds, outcome }
}

// Just the figures for the whole flight. They depend on how many pairs there are, and not on which.
pub fn outcome(logs: Logs, method: Method) -> Outcome {
  outcome_of(pair_earliest(logs.front, logs.rear, method.tolerance), method.min_shared)
}

fn outcome_of(herds: [Herd], min_shared: MinShared) -> Outcome {
  claim if result.estimate is some(found) { found.herds >= herds.size }

  tally = Tally.of(herds)
  Outcome { tally, estimate: estimate(tally, min_shared) }
}

fn by_species(herds: [Herd], min_shared: MinShared) -> List<SpeciesOutcome> {
  var groups = Map<Text, List<Herd>>()
  for herd in herds { groups.get_or_insert(herd.species(), []).push(herd) }

  var outcomes = groups.map((species, group) => SpeciesOutcome {
    species,
    animals: group.sum(herd => herd.size()),
    outcome: outcome_of(group, min_shared),
  })

  outcomes.sort_by(it => (-it.outcome.tally.distinct(), it.species[..]))
  outcomes
}
