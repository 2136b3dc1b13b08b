// The tables of species and of distinct herds.
import fields
import extra/data_table { DataTable, FilterOption }
import ../../share/method { WatchCorrection }
import ../../share/sighting { Herd, Sighting, seconds_apart }
import ../../src/comparison { Comparison, SpeciesOutcome }
import ../../src/flights { ShownFlight }
import ./figures { range_text }
import ./table_parts { TooFewShared }

data SpeciesRow {
  species: Text,
  front: Int,
  rear: Int,
  shared: Int,
  seen: Int,
  animals: Int,
  front_rate: Int?,
  rear_rate: Int?,
  estimate: Int?,
  range: Text?,
}

SpeciesRow is fields.Fields

fn species_row(it: SpeciesOutcome) -> SpeciesRow {
  (counted, estimate) = (it.outcome.tally, it.outcome.estimate)
  SpeciesRow {
    species: it.species,
    front: counted.seen_from(:front),
    rear: counted.seen_from(:rear),
    shared: counted.shared,
    seen: counted.distinct(),
    animals: it.animals,
    front_rate: estimate?.front_rate,
    rear_rate: estimate?.rear_rate,
    estimate: estimate?.herds,
    range: estimate.map(range_text),
  }
}

pub view SpeciesTable(flight: ShownFlight, found: Comparison) {
  live columns = [
    data_table.column("species", "Species"),
    data_table.column("front", flight.front.name),
    data_table.column("rear", flight.rear.name),
    data_table.column("shared", "Shared"),
    data_table.column("seen", "Herds seen"),
    data_table.column("animals", "Animals seen"),
    data_table.column("estimate", "Estimated herds"),
    data_table.column("range", "95% range", sortable: false, numeric: true),
  ]
  live table = data_table.table(
    found.by_species.map(species_row),
    row => row.species,
    @columns,
    data_table.Query { page_size: 100 },
  )

  <data_table.Table table={@table} label="Species" empty="Neither observer saw a herd.">
    view cell(row, field) {
      match field {
        "front" => <Count herds={row.front} rate={row.front_rate}/>
        "rear" => <Count herds={row.rear} rate={row.rear_rate}/>
        "animals" => "{row.animals.with_commas()}"
        "estimate" if row.estimate is none => <TooFewShared/>
        else => "{@table.cell_text(row, field)}"
      }
    }
  </data_table.Table>
}

view Count(herds: Int, rate: Int?) {
  <span>
    if rate is some(percent) { <span class="muted">"{percent}% detected · "</span> }
    "{herds}"
  </span>
}

type SeenBy = both | front | rear

data HerdRow {
  id: Int,
  time: Text,
  species: Text,
  seen_by: SeenBy,
  front: Sighting?,
  rear: Sighting?,
  gap: Int?,

  // What each observer's cell is found by.
  front_words: Text,
  rear_words: Text,
}

HerdRow is fields.Fields

fn herd_row(id: Int, herd: Herd, correction: WatchCorrection) -> HerdRow {
  HerdRow {
    id,
    time: "{herd.first_seen()}",
    species: herd.species(),
    seen_by: match herd {
      :both(_, _) => :both
      :front_only(_) => :front
      :rear_only(_) => :rear
    },
    front: herd.seen_from(:front),
    rear: herd.seen_from(:rear),
    gap: if herd is :both(front, rear) { seconds_apart(front, rear, correction) } else { none },
    front_words: search_words(herd.seen_from(:front)),
    rear_words: search_words(herd.seen_from(:rear)),
  }
}

fn search_words(seen: Sighting?) -> Text {
  it = seen else return ""
  "{it.size} {it.size.with_commas()} at {it.time}"
}

pub view HerdTable(flight: ShownFlight, found: Comparison) {
  live rows = List.filled_by(
    found.herds.size,
    i => herd_row(i, found.herds[i], found.method.watch_correction),
  )
  live seen_by = [
    FilterOption { value: "both", label: "Both" },
    FilterOption { value: "front", label: "Only {flight.front.name}" },
    FilterOption { value: "rear", label: "Only {flight.rear.name}" },
  ]
  live columns = [
    data_table.column("time", "First seen"),
    data_table.column("species", "Species", filter: true, cell_class: "card-top"),
    data_table.column("seen_by", "Seen by", options: @seen_by, cell_class: "wide-only"),
    data_table.column("front_log", flight.front.name, also_shows: ["front_words"], has_data: false),
    data_table.column("rear_log", flight.rear.name, also_shows: ["rear_words"], has_data: false),
    data_table.column("gap", "Seconds apart", cell_class: "wide-only"),
  ]
  live table = data_table.table(@rows, row => "{row.id}", @columns, default_sort: "time")

  <DataTable table={@table} label="Herds" empty="Neither observer saw a herd.">
    view cell(row, field) {
      match field {
        "seen_by" => {
          <span class="swatch fill-{row.seen_by.name}"></span>
          {@table.cell_text(row, field)}
        }
        "front_log" => <Logged seen={row.front}/>
        "rear_log" => <Logged seen={row.rear}/>
        else => "{@table.cell_text(row, field)}"
      }
    }
  </DataTable>
}

view Logged(seen: Sighting?) {
  if seen is some(it) {
    <span>{it.size.with_commas()}<span class="muted">" at {it.time}"</span></span>
  } else {
    <span class="muted">"—"</span>
  }
}
