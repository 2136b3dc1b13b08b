import ../share/method { Method }
import ../share/plan { Area }
import ../share/sighting { HerdSize, seen }
import ./comparison { Logs, compare }
import ./samples { Saw, herds_of, plan_for, sample }

test "no flights give no estimate and no rows" {
  expect pool([], 3) == Pooled {
    outcome: Outcome { tally: Tally {}, estimate: none },
    by_species: [],
    observers: [],
  }
}

test "two flights that each share too few have an estimate together" {
  found = pool([sample(1), sample(2)], 7)
  expect found.outcome.tally == Tally { shared: 9, front_only: 5, rear_only: 5 }
  expect found.outcome.estimate?.herds == 22
  expect found.by_species.map(it => "{it.species} {it.outcome.tally.distinct()}")
    == ["Zebra 18", "Eland 1", "Giraffe 0"]
}

// A flight that lists only Zebra.
fn zebra_flight(area: Area?, runs: [(Saw, Size, HerdSize)]) -> PairedFlight {
  herds = herds_of(runs.map(((saw, count, size)) => (saw, count, size, Species("Zebra"))))
  PairedFlight { id: 1, plan: Plan { ..plan_for("Ann", "Bo"), area }, species: ["Zebra"], herds }
}

test "only the estimate of animals is rounded, and a half rounds up there and in the density" {
  // One herd was missed, and those that were seen once average 1.5. 11 over 8 is 1.375.
  row = pool([zebra_flight(8, [(:both, 3, 1), (:front, 2, 2), (:rear, 2, 1)])], 3).by_species[0]
  expect (row.animals_seen, row.estimated_animals, row.density) == (9, 11, :known(1.38))

  // Four were missed, which makes six animals and not eight.
  more = pool([zebra_flight(8, [(:both, 3, 1), (:front, 4, 2), (:rear, 4, 1)])], 3).by_species[0]
  expect (more.animals_seen, more.estimated_animals) == (15, 21)
}

test "if both saw every herd, no animals were missed" {
  row = pool([zebra_flight(10, [(:both, 7, 5)])], 7).by_species[0]
  expect (row.animals_seen, row.estimated_animals, row.density) == (35, 35, :known(3.50))
}

test "a flight that lists a species adds its area, or is named, even if it saw none" {
  (area, density): (Area?, Density) = if each(false, true) {
    (10, :known(1.75))
  } else {
    (none, :needs_area([2]))
  }

  empty = PairedFlight { ..zebra_flight(area, []), id: 2 }
  expect pool([zebra_flight(10, [(:both, 7, 5)]), empty], 7).by_species[0].density == density
}

// An earlier release could save such a flight.
test "a flight that lists both apostrophes keeps its own figures, and has one row in a pool" {
  species: List<Species> = ["Grant's gazelle", "Grant’s gazelle"]
  logs = species.map(name => List.filled_by(10, i => seen("07:0{i}", name)))
  own = compare(Logs { front: logs[0], rear: logs[1] }, Method {})
  expect own.outcome.tally == Tally { shared: 0, front_only: 10, rear_only: 10 }
  expect own.by_species.map(it => it.species) == ["Grant's gazelle", "Grant’s gazelle"]

  pooled = pool([PairedFlight { ..sample(1), species, herds: own.herds }], 7)
  expect pooled.by_species.map(it => (it.outcome.tally.distinct(), it.outcome.estimate))
    == [(20, none)]
}

test "the most animals on the least ground are worked out exactly" {
  it = seen("07:00", "Zebra", 100_000)
  flights = List.filled_by(200, i => {
    shared = if i == 0 { 3 } else { 0 }
    herds = List.filled(shared, Herd.both(it, it))
      + List.filled(1_000 - shared, Herd.front_only(it))
      + List.filled(1_000 - shared, Herd.rear_only(it))
    PairedFlight { ..zebra_flight(0.01, []), id: i + 1, herds }
  })

  row = pool(flights, 3).by_species[0]
  expect row.outcome.estimate?.herds == 10_000_099_999  // 200,001 squared over 4, less 1
  expect row.estimated_animals == 1_000_009_999_900_000
  expect row.density == :known(500_004_999_950_000)
}

// ## Against a plain model

// Names of the same kind are one species.
table Name   | text: Str         | kind: Int {
  zebra      | "Zebra"           | 0
  shouted    | "ZEBRA"           | 0
  gazelle    | "Grant gazelle"   | 1
  with_comma | "grant,  Gazelle" | 1
  eland      | "Eland"           | 2
  straight   | "Grant's gazelle" | 3
  right      | "Grant’s gazelle" | 3
  left       | "grant‘s gazelle" | 3
  letter     | "GRANTʼS GAZELLE" | 3
}

type Few = Int where 0 <= it <= 5
type Small = Int where 1 <= it <= 30
type Runs = List<(Saw, Few, Small, Name)> where it.size <= 8

// A flight lists its runs' names, even one that has no herds. So it may list two spellings of a
// species, as one that an earlier release saved can.
data Drawn { crew: Few, area: Area?, runs: Runs }
type DrawnFlights = List<Drawn> where it.size <= 5

const crews = [("a", "b"), ("b", "a"), ("a", "c"), ("c", "a"), ("b", "c"), ("c", "b")]

fn Drawn.paired(self, id: FlightId) -> PairedFlight {
  PairedFlight {
    id,
    plan: Plan { ..plan_for(crews[@crew].0, crews[@crew].1), area: @area },
    species: @runs.map(run => Species(run.3.text)),
    herds: herds_of(
      @runs.map(
        ((saw, count, size, name)) => (saw, Size(count), HerdSize(size), Species(name.text))
      )
    ),
  }
}

fn herds_seen_by(runs: [(Saw, Few, Small, Name)], saw: Saw) -> Size {
  Size(runs.filter(run => run.0 == saw).sum(run => Int(run.1)))
}

fn plain_outcome(runs: [(Saw, Few, Small, Name)], fewest: MinShared) -> Outcome {
  tally = Tally {
    shared: herds_seen_by(runs, :both),
    front_only: herds_seen_by(runs, :front),
    rear_only: herds_seen_by(runs, :rear),
  }

  Outcome { tally, estimate: estimate.estimate(tally, fewest) }
}

// Rounds by looking at the remainder.
fn nearest(numerator: Int, denominator: Int) -> Int {
  numerator / denominator + if 2 * (numerator % denominator) >= denominator { 1 } else { 0 }
}

fn plain_species(drawn: [Drawn], kind: Int, fewest: MinShared) -> PooledSpecies? {
  runs = drawn.flat_map(it => it.runs).filter(run => run.3.kind == kind)
  species = (try runs.first()).3.text
  outcome = plain_outcome(runs, fewest)
  animals_seen = runs.sum(run => run.1 * run.2)
  alone = runs.filter(run => run.0 != :both)
  count = max(1, alone.sum(run => Int(run.1)))
  estimated_animals = outcome.estimate.map(it => {
    nearest(animals_seen * count + it.missed * alone.sum(run => run.1 * run.2), count)
  })

  density = estimated_animals.map(animals => plain_density(drawn, kind, animals))
  PooledSpecies { species, outcome, animals_seen, estimated_animals, density }
}

fn plain_density(drawn: [Drawn], kind: Int, animals: Int) -> Density {
  ids = List
    .filled_by(drawn.size, i => i + 1)
    .filter(id => drawn[id - 1].runs.any(run => run.3.kind == kind))
  blank = ids.filter(id => drawn[id - 1].area is none)
  if not blank.is_empty() { return :needs_area(blank) }
  hundredths = ids.filter_map(id => drawn[id - 1].area).sum(area => area.units)
  :known(PerSquareKm.from_ratio(100 * animals, hundredths, :half_up) else panic("that fits"))
}

fn plain_observer(drawn: [Drawn], id: Str, fewest: MinShared) -> PooledObserver? {
  in_front = drawn.filter(it => crews[it.crew].0 == id)
  in_rear = drawn.filter(it => crews[it.crew].1 == id)
  if in_front.is_empty() and in_rear.is_empty() { return none }
  shared = (in_front + in_rear).sum(it => herds_seen_by(it.runs, :both))
  partners_herds = shared
    + in_front.sum(it => herds_seen_by(it.runs, :rear))
    + in_rear.sum(it => herds_seen_by(it.runs, :front))
  rate: Int? = if shared < fewest { none } else { nearest(100 * shared, partners_herds) }
  PooledObserver { id, shared, partners_herds, rate }
}

test "a pool's figures follow a plain model" (drawn: DrawnFlights, more: Few) {
  fewest = MinShared(3 + more)
  found = pool(List.filled_by(drawn.size, i => drawn[i].paired(i + 1)), fewest)
  expect found.outcome == plain_outcome(drawn.flat_map(it => it.runs), fewest)
  expect found.by_species
    == [0, 1, 2, 3]
      .filter_map(kind => plain_species(drawn, kind, fewest))
      .sorted_by(it => (-it.outcome.tally.distinct(), it.species[..]))
  expect found.observers.sorted_by(it => it.id[..])
    == ["a", "b", "c"].filter_map(id => plain_observer(drawn, id, fewest))
}
