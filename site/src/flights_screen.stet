// The first screen: the logs that someone still has to seal, and every flight that they may see.
import fields
import icons { Icon }
import locale
import time
import extra/data_table { DataTable }
import ../../src/account
import ../../src/flights { ListedFlight, ShownFlight }
import ./layout { Shell }
import ./stage { Stage, StageBadge, is_mine_to_seal, stage_of }
import ./table_parts { TooFewShared }

view FlightsScreen(edit archived: Bool = false) at "/" in Shell {
  live listed = await Server.flights.list()
  live is_ecologist = await Server.account.is_ecologist()
  live to_seal = @listed.map(it => it.flight).filter(is_mine_to_seal)
  live archived_count = @listed.count(it => it.flight.is_archived)

  <title>"Flights · Herd Count"</title>
  <header>
    <h1>"Survey flights"</h1>
    if @is_ecologist {
      <a class="button primary" href="/plan"><Icon name={icons.plus}/>"Plan a flight"</a>
    }
  </header>
  if not @to_seal.is_empty() {
    <ul class="to-seal" aria-label="Your open logs">
      for flight in @to_seal { <OpenLogCard flight={flight}/> }
    </ul>
  }
  if @listed.is_empty() {
    <NoFlights is_ecologist={@is_ecologist}/>
  } else {
    <FlightTable listed={@listed.filter(it => @archived or not it.flight.is_archived)}/>
  }
  if @archived_count > 0 {
    <label>
      <input type="checkbox" checked={edit @archived}/>
      "Show {@archived_count.with_noun("archived flight", "archived flights")}"
    </label>
  }
}

view OpenLogCard(flight: ShownFlight) {
  <li>
    <a class="card" href="/flights/{flight.id}" aria-label="Open your log for {flight.plan.strip}">
      <Icon name={icons.notebook_pen}/>
      <span>
        <strong>{flight.plan.strip}</strong>
        <small class="muted">
          "{locale.date(flight.plan.date)}, {flight.plan.starts.short()} · Your log is open"
        </small>
      </span>
      <Icon name={icons.arrow_right} class="end"/>
    </a>
  </li>
}

view NoFlights(is_ecologist: Bool) {
  <div class="empty">
    <Icon name={icons.plane}/>
    if is_ecologist {
      <p>
        "Plan your first flight, and choose its two observers. You can invite them under People."
      </p>
    } else {
      <p>"You aren't on a flight yet. When an ecologist puts you on one, it will appear here."</p>
    }
  </div>
}

data Row {
  id: Int,
  strip: Text,
  date: time.Date,
  starts: Text,
  departure: Text,  // The date and the start together, to sort by.
  observers: Text,
  stage: Stage,
  seen: Int?,
  estimate: Int?,
}

Row is fields.Fields

fn row_for(listed: ListedFlight) -> Row {
  flight = listed.flight
  Row {
    id: flight.id,
    strip: flight.plan.strip,
    date: flight.plan.date,
    starts: flight.plan.starts.short(),
    departure: "{flight.plan.date} {flight.plan.starts}",
    observers: "{flight.front.name} and {flight.rear.name}",
    stage: stage_of(flight),
    seen: listed.outcome?.tally.distinct(),
    estimate: listed.outcome?.estimate?.herds,
  }
}

view FlightTable(listed: List<ListedFlight>) {
  live columns = [
    data_table.column("strip", "Strip", cell_class: "wrap"),
    data_table.column("departure", "Date", also_shows: ["date", "starts"]),
    data_table.column("observers", "Observers", cell_class: "wrap"),
    data_table.column("stage", "Logs", options: Stage.all.map(it => data_table.FilterOption {
      value: it.name,
      label: it.title,
    })),
    data_table.column("seen", "Herds seen"),
    data_table.column("estimate", "Estimate"),
  ]
  live table = data_table.table(listed.map(row_for), row => "{row.id}", @columns)

  <DataTable table={@table} label="Flights" empty="Every flight is archived.">
    view cell(row, field) {
      match field {
        "strip" => <a class="row-link" href="/flights/{row.id}">{row.strip}</a>
        "departure" => "{locale.date(row.date)}, {row.starts}"
        "stage" => <StageBadge stage={row.stage}/>
        "estimate" if row.seen is not none and row.estimate is none => <TooFewShared/>
        else => "{@table.cell_text(row, field)}"
      }
    }
  </DataTable>
}
