// One flight, with its plan and its observers. Below those is the reader's own log, and once both
// are sealed, the results.
import icons { Icon }
import locale
import ../../share/method { Tolerance }
import ../../share/plan { Seat }
import ../../src/amendments
import ../../src/flights { ShownFlight }
import ../../src/planning
import ../../src/results
import ../../src/seats
import ../../src/watches
import ./change_record { ChangeRecord }
import ./layout { Shell }
import ./log_panel { LogPanel }
import ./results_panel { ResultsPanel }
import ./stage { has_seal, is_mine_to_seal, observer_in }
import ./tolerance_panel { ThresholdsEditor }
import ./watch_panel { WatchEditor, WatchNotice }

// `trying` is a tolerance to show the results for, in place of the saved one.
view FlightScreen(id: Int, edit trying: Tolerance? = none) at "/flights/{id}" in Shell {
  live flight = await Server.flights.one(id)
  live found = await Server.results.of_flight(id, @trying)
  live trials = await Server.results.trials(id)
  live changes = await Server.amendments.of_flight(id)
  live moved = await Server.watches.moved(id)
  live plan = @flight.plan

  <title>"{@plan.strip} · Herd Count"</title>
  <header>
    <hgroup>
      <h1>{@plan.strip}</h1>
      <p>
        "Flight {id} · {locale.date(@plan.date)} · {@plan.starts.short()} to {@plan.ends.short()}"
        if @plan.area is some(area) { " · {area.text().with_commas()} km²" }
      </p>
    </hgroup>
    if @flight.may_change {
      <FlightButtons flight={@flight} on.new_thresholds={@trying = none}/>
    }
  </header>
  if @flight.is_archived {
    <p class="alert warning">
      "This flight is archived. Its logs can't be written or sealed until an ecologist restores it."
    </p>
  }
  if @flight.method.watch_correction != 0 { <WatchNotice flight={@flight} moved={@moved}/> }
  if not @plan.briefing.is_blank() { <p class="briefing">{@plan.briefing}</p> }
  <ul class="seats" aria-label="Observers">
    for seat in Seat.all { <SeatCard flight={@flight} seat={seat}/> }
  </ul>
  if @found is none {
    <SpeciesList flight={@flight}/>
    <p class="alert waiting"><Icon name={icons.eye_off}/>{waiting_note(@flight)}</p>
  }
  if not @changes.is_empty() { <ChangeRecord changes={@changes}/> }
  if @found is some(found) {
    <ResultsPanel
      flight={@flight}
      found={found}
      trials={@trials}
      on.trial={@trying = if value == @flight.method.tolerance { none } else { value }}
    />
  } else if @flight.my_seat is not none {
    <LogPanel flight={@flight} is_open={is_mine_to_seal(@flight)}/>
  }
}

// Says whose seal the results are waiting for.
fn waiting_note(flight: ShownFlight) -> Text {
  names = Seat.all
    .filter(seat => observer_in(flight, seat).sealed_at is none)
    .map(seat => if flight.my_seat == seat { Text("you") } else { observer_in(flight, seat).name })
  "Each log is hidden from everyone else until both are sealed. Waiting for {names.join(" and ")}."
}

view FlightButtons(flight: ShownFlight, on.new_thresholds) {
  var is_choosing = false
  var is_correcting = false

  <div class="row">
    <button class="ghost" on.click={@is_choosing = true}>
      <Icon name={icons.timer}/>"Tolerance: {flight.method.tolerance} s"
    </button>
    if @is_choosing {
      <ThresholdsEditor
        flight={flight}
        on.saved={on.new_thresholds()}
        on.close={@is_choosing = false}
      />
    }
    <button class="ghost" on.click={@is_correcting = true}>
      <Icon name={icons.watch}/>"Watch correction: {flight.method.watch_correction.with_commas()} s"
    </button>
    if @is_correcting {
      <WatchEditor key={flight.id} flight={flight} on.close={@is_correcting = false}/>
    }
    <a class="button ghost" href="/flights/{flight.id}/plan"><Icon name={icons.pencil}/>"Change"</a>
    <button
      class="ghost"
      on.click={await Server.planning.set_archived(flight.id, not flight.is_archived)}
    >
      <Icon name={icons.archive}/>
      if flight.is_archived { "Restore" } else { "Archive" }
    </button>
  </div>
}

view SeatCard(flight: ShownFlight, seat: Seat) {
  live observer = observer_in(flight, seat)

  <li class="card seat-{seat.name}">
    <div>
      <strong>
        {@observer.name}
        if flight.my_seat == seat { " (you)" }
      </strong>
      <small class="muted">"{seat.title} seat"</small>
    </div>
    if @observer.sealed_at is some(moment) {
      <span class="badge success">
        <Icon name={icons.lock}/>"Sealed {locale.date_time(moment)}"
      </span>
    } else {
      <span class="badge"><Icon name={icons.lock_open}/>"Log open"</span>
      if flight.my_seat == seat {
        <OwnOffer flight_id={flight.id} is_offered={@observer.has_offered_seat}/>
      } else if @observer.has_offered_seat {
        <p class="offer warning">"{@observer.name} has offered to give up this seat."</p>
      }
    }
  </li>
}

view OwnOffer(flight_id: Int, is_offered: Bool) {
  if is_offered {
    <p class="offer warning">
      "You've offered to give up this seat. You can still write and seal, until an ecologist replaces you."
    </p>
  }
  <p class="offer">
    <button class="small" on.click={await Server.seats.set_offered(flight_id, not is_offered)}>
      if is_offered { "Take back my offer" } else { "Offer to give up my seat" }
    </button>
  </p>
}

view SpeciesList(flight: ShownFlight) {
  <div class="row species">
    <span class="muted">"Counting"</span>
    <ul aria-label="Species">
      for species in flight.species { <li class="badge">{species}</li> }
    </ul>
    if flight.may_change and not has_seal(flight) {
      <form
        class="row"
        on.submit={
          await Server.planning.add_species(flight.id, form)
          form.reset()
        }
      >
        <div>
          <input
            name="species"
            aria-label="Another species"
            placeholder="Another species"
            required
          />
        </div>
        <button>"Add species"</button>
      </form>
    }
  </div>
}
