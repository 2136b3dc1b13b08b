// Everything that a survey's counted flights show together, as a pure function of their herds.
import ../share/method { MinShared }
import ../share/plan { Plan, Species, SquareKm }
import ../share/sighting { Herd }
import ../share/tally { Tally }
import ./comparison { Outcome, is_outcome_of, outcome_of }
import ./estimate { divide_to_nearest, is_nearest }
import ./flight { FlightId }
import ./proofs/grouping { Groups, adds_up_to, is_grouping, rows_add_up }
import ./spelling { SpeciesKeys, key_of }

// A counted flight, whose two logs have been paired with each other.
pub data PairedFlight { id: FlightId, plan: Plan, species: List<Species>, herds: List<Herd> }

pub type PerSquareKm = Decimal(2)

pub type Density = known(PerSquareKm) | needs_area(flight_ids: List<FlightId>)

// The last two are none if there's no estimate of herds.
pub data PooledSpecies {
  species: Text,
  outcome: Outcome,
  animals_seen: Int,
  estimated_animals: Int?,
  density: Density?,
}

// They saw `shared` of their partners' herds too. `rate` is a whole percentage.
pub data PooledObserver { id: Text, shared: Int, partners_herds: Int, rate: Int? }

// `by_species` has the most herds first.
pub data Pooled {
  outcome: Outcome,
  by_species: List<PooledSpecies>,
  observers: List<PooledObserver>,
}

// A species is spelled as on the first of `flights` that lists it.
pub fn pool(flights: [PairedFlight], min_shared: MinShared) -> Pooled {
  claim is_pool_of(result, flights, min_shared)
  claim is_never_below_seen(result)

  herds = flights.flat_map(it => it.herds)
  Pooled {
    outcome: outcome_of(herds, min_shared),
    by_species: by_species(flights, herds, min_shared),
    observers: observers(flights, min_shared),
  }
}

// ## Species

fn by_species(
  flights: [PairedFlight],
  herds: [Herd],
  min_shared: MinShared,
) -> List<PooledSpecies> {
  claim has_row_for_each_species(result, flights.flat_map(it => it.species))
  claim every row in result { is_species_row(row, flights, herds, min_shared) }
  claim adds_up_to(result, row => row.outcome.tally, Tally.of(herds))

  names = flights.flat_map(it => it.species)
  keys = SpeciesKeys(names)
  groups = herds_by_key(herds, names, keys)
  var rows = rows_for(groups, flights, keys, min_shared)
  proof rows_add_up(rows, row => row.outcome.tally, groups, herds, herd => key_of(herd.species()))
  proof one_row_each(rows, names, groups)
  prove every row in rows { is_species_row(row, flights, herds, min_shared) }
  rows.sort_by(it => (-it.outcome.tally.distinct(), it.species[..]))
  rows
}

fn rows_for(
  groups: Groups,
  flights: [PairedFlight],
  keys: SpeciesKeys,
  min_shared: MinShared,
) -> List<PooledSpecies> {
  spec entries = groups.entry_list()
  claim result.size == entries.size
  claim every i, row in result { key_of(row.species) == entries[i].key }
  claim every i, row in result { is_outcome_of(row.outcome, entries[i].value, min_shared) }
  claim every i, row in result { has_animals_of(row, entries[i].value) }
  claim every i, row in result {
    has_density(row, area_for(entries[i].key, flights), unmeasured_for(entries[i].key, flights))
  }

  spellings = first_spellings(flights.flat_map(it => it.species), keys)
  lists = flights.map(it => Set.of(it.species.map(name => keys.of(name))))
  groups.map((key, own) => {
    species = spellings.get(key) else panic("a sighting's species is on its flight's list")
    species_row(species, own, searched_for(key, flights, lists), min_shared)
  })
}

fn first_spellings(names: [Species], keys: SpeciesKeys) -> Map<Text, Species> {
  claim every key, name in result { key_of(name) == key }

  var spellings = Map<Text, Species>()
  for name in names { _ = spellings.get_or_insert(keys.of(name), name) }
  spellings
}

// Each listed species has a group, even if none was seen.
fn herds_by_key(herds: [Herd], listed: [Species], keys: SpeciesKeys) -> Groups {
  claim is_grouping(result, herds, herd => key_of(herd.species()))
  claim every name in listed { result.has(key_of(name)) }

  var groups = herds.group_by(herd => keys.of(herd.species()))
  for name in listed {
    invariant is_grouping(groups, herds, herd => key_of(herd.species()))

    _ = groups.get_or_insert(keys.of(name), [])
  }

  groups
}

fn species_row(
  species: Str,
  herds: [Herd],
  searched: Searched,
  min_shared: MinShared,
) -> PooledSpecies {
  claim result.species == species and is_outcome_of(result.outcome, herds, min_shared)
  claim has_animals_of(result, herds)
  claim has_density(result, searched.area.units, searched.unmeasured)

  outcome = outcome_of(herds, min_shared)
  animals_seen = herds.sum(herd => herd.size())
  estimated_animals = outcome.estimate.map(it => animals_seen + animals_missed(herds, it.missed))
  density = estimated_animals.map(animals => density_of(animals, searched))
  PooledSpecies { species, outcome, animals_seen, estimated_animals, density }
}

// A herd that both observers missed is taken to be like those that one of them missed.
fn animals_missed(herds: [Herd], missed_herds: Int) -> Int {
  claim if missed_herds >= 0 { result >= 0 }

  // Unless some were missed, there may be no sizes to average.
  if missed_herds == 0 { return 0 }
  seen_once = herds.filter(herd => herd is not :both(_, _))
  divide_to_nearest(i128(missed_herds) * seen_once.sum(herd => herd.size()), seen_once.size)
}

// ## Density

// The total area of the flights that list a species, and those of them that have none.
type Searched { area: SquareKm = 0, unmeasured: List<FlightId> = [] }
  claim @area >= 0

// `lists` has the keys of each flight's species.
fn searched_for(key: Str, flights: [PairedFlight], lists: [Set<Text>]) -> Searched {
  proved require lists.size == flights.size
  proved require every at, it in flights { lists[at].has(key) == is_listed(key, it) }
  claim result.area.units == area_for(key, flights)
  claim result.unmeasured == unmeasured_for(key, flights)

  var searched = Searched {}
  for at, it in flights {
    if not lists[at].has(key) { continue }
    if it.plan.area is some(area) { searched.area += area } else { searched.unmeasured.push(it.id) }
  }

  searched
}

fn density_of(animals: Int, searched: Searched) -> Density {
  if not searched.unmeasured.is_empty() { return :needs_area(searched.unmeasured) }

  // The area and the density are both counted in hundredths.
  :known(PerSquareKm.units(divide_to_nearest(i128(animals) * 10_000, searched.area.units)))
}

// ## Observers

fn observers(flights: [PairedFlight], min_shared: MinShared) -> List<PooledObserver> {
  claim has_row_for_each_observer(result, flights)
  claim every row in result { is_observer_row(row, flights, min_shared) }

  var ids = Set<Text>()
  for it in flights {
    ids.add(it.plan.front_id)
    ids.add(it.plan.rear_id)
  }

  ids.into_list().map(id => observer(flights, id, min_shared))
}

fn observer(flights: [PairedFlight], id: Str, min_shared: MinShared) -> PooledObserver {
  claim result.id == id and is_observer_row(result, flights, min_shared)

  var shared = 0, partners_herds = 0
  for it in flights {
    seat = it.plan.seat_of(id) else continue
    tally = Tally.of(it.herds)
    shared += tally.shared
    partners_herds += tally.seen_from(seat.other())
  }

  rate: Int? = if shared >= min_shared {
    divide_to_nearest(100 * shared, partners_herds)
  } else {
    none
  }

  PooledObserver { id, shared, partners_herds, rate }
}

// ## The rules

// Whether `found` has all the figures for just these flights' herds.
pub spec fn is_pool_of(found: Pooled, flights: [PairedFlight], min_shared: MinShared) -> Bool {
  herds = flights.flat_map(it => it.herds)
  is_outcome_of(found.outcome, herds, min_shared)
    and has_row_for_each_species(found.by_species, flights.flat_map(it => it.species))
    and (every row in found.by_species { is_species_row(row, flights, herds, min_shared) })
    and adds_up_to(found.by_species, row => row.outcome.tally, found.outcome.tally)
    and has_row_for_each_observer(found.observers, flights)
    and every row in found.observers { is_observer_row(row, flights, min_shared) }
}

// Nobody is told that there were fewer herds or animals than were seen.
pub spec fn is_never_below_seen(found: Pooled) -> Bool {
  (if found.outcome.estimate is some(it) { it.herds >= found.outcome.tally.distinct() })
    and every row in found.by_species {
      (if row.outcome.estimate is some(it) { it.herds >= row.outcome.tally.distinct() })
        and (if row.estimated_animals is some(animals) { animals >= row.animals_seen })
    }
}

spec fn has_row_for_each_species(rows: [PooledSpecies], listed: [Species]) -> Bool {
  (every name in listed { rows.any(row => key_of(row.species) == key_of(name)) })
    and every i, row in rows {
      every j, other in rows { i == j or key_of(row.species) != key_of(other.species) }
    }
}

proof fn one_row_each(rows: [PooledSpecies], listed: [Species], groups: Groups) {
  spec entries = groups.entry_list()

  require every name in listed { groups.has(key_of(name)) }
  require rows.size == entries.size
  require every i, row in rows { key_of(row.species) == entries[i].key }

  claim has_row_for_each_species(rows, listed)
}

spec fn is_species_row(
  row: PooledSpecies,
  flights: [PairedFlight],
  herds: [Herd],
  min_shared: MinShared,
) -> Bool {
  key = key_of(row.species)
  own = herds.filter(herd => key_of(herd.species()) == key)
  is_outcome_of(row.outcome, own, min_shared)
    and has_animals_of(row, own)
    and has_density(row, area_for(key, flights), unmeasured_for(key, flights))
}

spec fn has_animals_of(row: PooledSpecies, herds: [Herd]) -> Bool {
  opaque

  if row.animals_seen != herds.sum(herd => herd.size()) { return false }
  missed = row.outcome.estimate?.missed else return row.estimated_animals is none
  animals = row.estimated_animals else return false
  if animals < row.animals_seen { return false }
  if missed == 0 { return animals == row.animals_seen }
  alone = herds.filter(herd => herd is not :both(_, _))
  is_nearest(animals - row.animals_seen, missed * alone.sum(herd => herd.size()), alone.size)
}

spec fn has_density(row: PooledSpecies, hundredths_searched: Int, unmeasured: [FlightId]) -> Bool {
  opaque

  animals = row.estimated_animals else return row.density is none
  match row.density {
    some(:known(it)) =>
      unmeasured.is_empty() and is_nearest(it.units, animals * 10_000, hundredths_searched)
    some(:needs_area(ids)) => not unmeasured.is_empty() and ids == unmeasured
    none => false
  }
}

spec fn is_listed(key: Str, flight: PairedFlight) -> Bool {
  flight.species.any(name => key_of(name) == key)
}

spec fn area_for(key: Str, flights: [PairedFlight]) -> Int {
  opaque

  flights.sum(it => if is_listed(key, it) and it.plan.area is some(area) { area.units } else { 0 })
}

spec fn unmeasured_for(key: Str, flights: [PairedFlight]) -> [FlightId] {
  opaque

  flights.filter(it => is_listed(key, it) and it.plan.area is none).map(it => it.id)
}

spec fn has_row_for_each_observer(rows: [PooledObserver], flights: [PairedFlight]) -> Bool {
  (every it in flights {
    rows.any(row => row.id == it.plan.front_id) and rows.any(row => row.id == it.plan.rear_id)
  })
    and every i, row in rows {
      every j, other in rows { i == j or row.id != other.id }
    }
}

spec fn is_observer_row(
  row: PooledObserver,
  flights: [PairedFlight],
  min_shared: MinShared,
) -> Bool {
  row.shared == flights.sum(it => shared_by(row.id, it))
    and row.partners_herds == row.shared + flights.sum(it => missed_by(row.id, it))
    and (row.rate is none) == (row.shared < min_shared)
    and if row.rate is some(rate) {
      is_nearest(rate, 100 * row.shared, row.partners_herds) and rate <= 100
    }
}

spec fn shared_by(id: Str, flight: PairedFlight) -> Int {
  if id != flight.plan.front_id and id != flight.plan.rear_id { return 0 }
  flight.herds.count(herd => herd is :both(_, _))
}

spec fn missed_by(id: Str, flight: PairedFlight) -> Int {
  if id == flight.plan.front_id { return flight.herds.count(herd => herd is :rear_only(_)) }
  if id == flight.plan.rear_id { flight.herds.count(herd => herd is :front_only(_)) } else { 0 }
}
