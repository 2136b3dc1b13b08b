// Everything that a survey's counted flights show together, as a pure function of their herds.
import ../share/sighting { Herd }
import ../share/survey { MinShared, Plan, Species }
import ../share/tally { Tally }
import ./comparison { Outcome, outcome_of }
import ./estimate { divide_to_nearest }
import ./flight { FlightId }
import ./spelling { SpeciesKeys }

// A counted flight, whose two logs have been paired with each other.
pub data PairedFlight { id: FlightId, plan: Plan, species: List<Species>, herds: List<Herd> }

pub data PooledSpecies { species: Text, outcome: Outcome }

// They saw `shared` of their partners' herds too. `rate` is a whole percentage.
pub data PooledObserver { id: Text, shared: Int, partners_herds: Int, rate: Int? }

// `by_species` has the most herds first.
pub data Pooled {
  outcome: Outcome,
  by_species: List<PooledSpecies>,
  observers: List<PooledObserver>,
}

// A species is spelled as on the first of `flights` that lists it.
pub fn pool(flights: [PairedFlight], min_shared: MinShared) -> Pooled {
  herds = flights.flat_map(it => it.herds)
  Pooled {
    outcome: outcome_of(herds, min_shared),
    by_species: by_species(flights, herds, min_shared),
    observers: observers(flights, min_shared),
  }
}

// ## Species

fn by_species(
  flights: [PairedFlight],
  herds: [Herd],
  min_shared: MinShared,
) -> List<PooledSpecies> {
  names = flights.flat_map(it => it.species)
  keys = SpeciesKeys(names)
  spellings = names.group_by(name => keys.of(name))
  var groups = herds.group_by(herd => keys.of(herd.species()))
  for name in names { _ = groups.get_or_insert(keys.of(name), []) }

  var rows = groups.map((key, own) => {
    listed = spellings.get(key) else panic("a sighting's species is on its flight's list")
    PooledSpecies { species: listed[0], outcome: outcome_of(own, min_shared) }
  })

  rows.sort_by(it => (-it.outcome.tally.distinct(), it.species[..]))
  rows
}

// ## Observers

fn observers(flights: [PairedFlight], min_shared: MinShared) -> List<PooledObserver> {
  var ids = Set<Text>()
  for it in flights {
    ids.add(it.plan.front_id)
    ids.add(it.plan.rear_id)
  }

  ids.into_list().map(id => observer(flights, id, min_shared))
}

fn observer(flights: [PairedFlight], id: Str, min_shared: MinShared) -> PooledObserver {
  var shared = 0, partners_herds = 0
  for it in flights {
    seat = it.plan.seat_of(id) else continue
    tally = Tally.of(it.herds)
    shared += tally.shared
    partners_herds += tally.seen_from(seat.other())
  }

  rate: Int? = if shared >= min_shared {
    divide_to_nearest(100 * shared, partners_herds)
  } else {
    none
  }

  PooledObserver { id, shared, partners_herds, rate }
}
