// Everything that a survey's counted flights show together, as a pure function of their herds.
import ../share/sighting { Herd }
import ../share/survey { MinShared, Plan, Species, SquareKm }
import ../share/tally { Tally }
import ./comparison { Outcome, outcome_of }
import ./estimate { divide_to_nearest }
import ./flight { FlightId }
import ./spelling { SpeciesKeys }

// A counted flight, whose two logs have been paired with each other.
pub data PairedFlight { id: FlightId, plan: Plan, species: List<Species>, herds: List<Herd> }

pub type PerSquareKm = Decimal(2)

pub type Density = known(PerSquareKm) | needs_area(flight_ids: List<FlightId>)

// The last two are none if there's no estimate of herds.
pub data PooledSpecies {
  species: Text,
  outcome: Outcome,
  animals_seen: Int,
  estimated_animals: Int?,
  density: Density?,
}

// They saw `shared` of their partners' herds too. `rate` is a whole percentage.
pub data PooledObserver { id: Text, shared: Int, partners_herds: Int, rate: Int? }

// `by_species` has the most herds first.
pub data Pooled {
  outcome: Outcome,
  by_species: List<PooledSpecies>,
  observers: List<PooledObserver>,
}

// A species is spelled as on the first of `flights` that lists it.
pub fn pool(flights: [PairedFlight], min_shared: MinShared) -> Pooled {
  herds = flights.flat_map(it => it.herds)
  Pooled {
    outcome: outcome_of(herds, min_shared),
    by_species: by_species(flights, herds, min_shared),
    observers: observers(flights, min_shared),
  }
}

// ## Species

fn by_species(
  flights: [PairedFlight],
  herds: [Herd],
  min_shared: MinShared,
) -> List<PooledSpecies> {
  names = flights.flat_map(it => it.species)
  keys = SpeciesKeys(names)
  spellings = names.group_by(name => keys.of(name))
  var groups = herds.group_by(herd => keys.of(herd.species()))
  for name in names { _ = groups.get_or_insert(keys.of(name), []) }

  lists = flights.map(it => Set.of(it.species.map(name => keys.of(name))))
  var rows = groups.map((key, own) => {
    listed = spellings.get(key) else panic("a sighting's species is on its flight's list")
    species_row(listed[0], own, searched_for(key, flights, lists), min_shared)
  })

  rows.sort_by(it => (-it.outcome.tally.distinct(), it.species[..]))
  rows
}

fn species_row(
  species: Str,
  herds: [Herd],
  searched: Searched,
  min_shared: MinShared,
) -> PooledSpecies {
  outcome = outcome_of(herds, min_shared)
  animals_seen = herds.sum(herd => herd.size())
  estimated_animals = outcome.estimate.map(it => animals_seen + animals_missed(herds, it.missed))
  density = estimated_animals.map(animals => density_of(animals, searched))
  PooledSpecies { species, outcome, animals_seen, estimated_animals, density }
}

// A herd that both observers missed is taken to be like those that one of them missed.
fn animals_missed(herds: [Herd], missed_herds: Int) -> Int {
  // Unless some were missed, there may be no sizes to average.
  if missed_herds == 0 { return 0 }
  seen_once = herds.filter(herd => herd is not :both(_, _))
  divide_to_nearest(i128(missed_herds) * seen_once.sum(herd => herd.size()), seen_once.size)
}

// ## Density

// The total area of the flights that list a species, and those of them that have none.
data Searched { area: SquareKm = 0, unmeasured: List<FlightId> = [] }

// `lists` has the keys of each flight's species.
fn searched_for(key: Str, flights: [PairedFlight], lists: [Set<Text>]) -> Searched {
  var searched = Searched {}
  for at, it in flights {
    if not lists[at].has(key) { continue }
    if it.plan.area is some(area) { searched.area += area } else { searched.unmeasured.push(it.id) }
  }

  searched
}

fn density_of(animals: Int, searched: Searched) -> Density {
  if not searched.unmeasured.is_empty() { return :needs_area(searched.unmeasured) }

  // The area and the density are both counted in hundredths.
  :known(PerSquareKm.units(divide_to_nearest(i128(animals) * 10_000, searched.area.units)))
}

// ## Observers

fn observers(flights: [PairedFlight], min_shared: MinShared) -> List<PooledObserver> {
  var ids = Set<Text>()
  for it in flights {
    ids.add(it.plan.front_id)
    ids.add(it.plan.rear_id)
  }

  ids.into_list().map(id => observer(flights, id, min_shared))
}

fn observer(flights: [PairedFlight], id: Str, min_shared: MinShared) -> PooledObserver {
  var shared = 0, partners_herds = 0
  for it in flights {
    seat = it.plan.seat_of(id) else continue
    tally = Tally.of(it.herds)
    shared += tally.shared
    partners_herds += tally.seen_from(seat.other())
  }

  rate: Int? = if shared >= min_shared {
    divide_to_nearest(100 * shared, partners_herds)
  } else {
    none
  }

  PooledObserver { id, shared, partners_herds, rate }
}
