// A survey's tables of species, observers and flights.
import fields
import locale
import extra/data_table
import ../../src/pooling { Density, PerSquareKm, PooledObserver, PooledSpecies }
import ../../src/survey_results { SurveyFlight, SurveyResults }
import ./figures { range_text }
import ./table_parts { Pager, TooFewShared }

data SpeciesRow {
  pooled: PooledSpecies,
  seen: Int,
  estimate: Int?,
  range: Text?,
  density: PerSquareKm?,
}

SpeciesRow is fields.Fields

fn species_row(pooled: PooledSpecies) -> SpeciesRow {
  SpeciesRow {
    pooled,
    seen: pooled.outcome.tally.distinct(),
    estimate: pooled.outcome.estimate?.herds,
    range: pooled.outcome.estimate.map(range_text),
    density: if pooled.density is some(:known(density)) { density } else { none },
  }
}

pub view SpeciesTable(species: List<PooledSpecies>) {
  live columns = [
    data_table.column("pooled.species", "Species", cell_class: "wrap"),
    data_table.column("pooled.outcome.tally.shared", "Shared"),
    data_table.column("seen", "Herds seen"),
    data_table.column("estimate", "Estimated herds"),
    data_table.column("range", "95% range", sortable: false, numeric: true),
    data_table.column("pooled.animals_seen", "Animals seen"),
    data_table.column("pooled.estimated_animals", "Estimated animals"),
    data_table.column("density", "Per km²"),
  ]
  live table = data_table.table(species.map(species_row), row => row.pooled.species, @columns)

  <data_table.Table table={@table} label="Species" empty="No flight counts yet.">
    view cell(row, field) {
      match field {
        "estimate" if row.estimate is none => <TooFewShared/>
        "density" => if row.pooled.density is some(density) { <DensityCell density={density}/> }
        "pooled.species" | "range" => "{@table.cell_text(row, field)}"
        else => "{@table.cell_text(row, field).with_commas()}"
      }
    }
  </data_table.Table>
  <Pager table={@table} label="Pages of species"/>
}

view DensityCell(density: Density) {
  match density {
    :known(animals) => "{animals.text().with_commas()}"
    :needs_area(ids) => <span class="muted no-area">
      "No area for {if ids.size == 1 { "flight" } else { "flights" }} {locale.list(ids.map(id => Text("{id}")))}"
    </span>
  }
}

data ObserverRow { name: Text, pooled: PooledObserver }

ObserverRow is fields.Fields

pub view ObserverTable(found: SurveyResults) {
  live columns = [
    data_table.column("name", "Observer", cell_class: "wrap"),
    data_table.column("pooled.shared", "Partners' herds seen"),
    data_table.column("pooled.rate", "Detection rate"),
  ]
  live rows = List.filled_by(found.observer_names.size, i => ObserverRow {
    name: found.observer_names[i],
    pooled: found.pooled.observers[i],
  })

  live table = data_table.table(@rows, row => row.pooled.id, @columns, default_sort: "name")

  <data_table.Table table={@table} label="Observers" empty="No flight counts yet.">
    view cell(row, field) {
      match field {
        "pooled.shared" => "{row.pooled.shared.with_commas()} of {row.pooled.partners_herds.with_commas()}"
        "pooled.rate" => if row.pooled.rate is some(percent) {
          "{percent}%"
        } else {
          <TooFewShared/>
        }
        else => "{row.name}"
      }
    }
  </data_table.Table>
  <Pager table={@table} label="Pages of observers"/>
}

data FlightRow { flight: SurveyFlight, shared: Int?, front_only: Int?, rear_only: Int? }

FlightRow is fields.Fields

fn flight_row(flight: SurveyFlight) -> FlightRow {
  counts = flight.tally
  FlightRow {
    flight,
    shared: counts?.shared,
    front_only: counts?.front_only,
    rear_only: counts?.rear_only,
  }
}

pub view FlightTable(flights: List<SurveyFlight>) {
  live columns = [
    data_table.column("flight.strip", "Strip", cell_class: "wrap"),
    data_table.column("flight.id", "Flight"),
    data_table.column("flight.date", "Date"),
    data_table.column("flight.tolerance", "Tolerance"),
    data_table.column("flight.watch_correction", "Watch correction"),
    data_table.column("flight.area", "Area"),
    data_table.column("shared", "Shared"),
    data_table.column("front_only", "Front only"),
    data_table.column("rear_only", "Rear only"),
    data_table.column("marks", "Status", has_data: false),
  ]
  live table = data_table.table(flights.map(flight_row), row => "{row.flight.id}", @columns)

  <data_table.Table table={@table} label="Flights" empty="This survey has no flights yet.">
    view cell(row, field) {
      flight = row.flight
      match field {
        "flight.strip" => <a class="row-link" href="/flights/{flight.id}">{flight.strip}</a>
        "flight.date" => "{locale.date(flight.date)}"
        "flight.tolerance" => "{flight.tolerance} s"
        "flight.watch_correction" => "{flight.watch_correction.with_commas()} s"
        "flight.area" => if flight.area is some(area) {
          "{area.text().with_commas()} km²"
        } else {
          <span class="muted">"Not given"</span>
        }
        "marks" => <Marks flight={flight}/>
        else => "{@table.cell_text(row, field)}"
      }
    }
  </data_table.Table>
  <Pager table={@table} label="Pages of flights"/>
}

view Marks(flight: SurveyFlight) {
  <span class="marks">
    if flight.tally is none {
      <span class="badge warning">"Waiting"</span>
    } else {
      <span class="badge success">"Counted"</span>
    }
    if flight.is_archived { " " <span class="badge muted">"Archived"</span> }
    if flight.is_changed_after_sealing {
      " " <span class="badge warning">"Changed after sealing"</span>
    }
  </span>
}
