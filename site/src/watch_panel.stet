// A flight's watch correction, as its people see it and an ecologist sets it.
import editing { Draft }
import icons { Icon }
import ../../src/flights { ShownFlight }
import ../../src/watches { Moved }
import ./layout { Field, FormDialog }

// `moved` is none for someone who may not read the rear log yet.
pub view WatchNotice(flight: ShownFlight, moved: Moved?) {
  live seconds = flight.method.watch_correction
  live side = if @seconds > 0 { "ahead of" } else { "behind" }

  <p class="alert warning watches">
    <Icon name={icons.watch}/>
    <span>
      "{flight.rear.name}'s watch was {@seconds.abs().with_commas()} s {@side} {flight.front.name}'s. "
      if moved is some(it) {
        "Sightings moved: {it.sightings.with_commas()}. Outside the flight's times: {it.outside.with_commas()}."
      } else {
        "How many sightings that moves is shown once both logs are sealed."
      }
    </span>
  </p>
}

pub view WatchEditor(flight: ShownFlight, on.close) {
  var opened = flight  // This keeps the crew that the dialog was opened for.
  var draft = Draft.of(flight.method.watch_correction)

  <FormDialog label="Watch correction" on.close={on.close()}>
    <form
      edits={edit @draft}
      key={flight.id}
      on.submit={
        // The server checks this too, but the form would first ask about the reset to 0.
        typed_for = @opened.plan.observers()
        flight.plan.check_observers(typed_for)
        await Server.watches.set_correction(flight.id, typed_for, form)
        on.close()
      }
    >
      <h2>"Watch correction"</h2>
      // This has no `inputmode`, since a phone's number pad may have no minus sign.
      <Field
        label="Seconds that {@opened.rear.name}'s watch was ahead of {@opened.front.name}'s"
        hint="They're taken off the rear log's times before pairing. If that watch was behind, use a minus sign."
        value={edit @draft}
        required
      />
      <footer>
        <button class="primary">"Save"</button>
        <button type="button" on.click={on.close()}>"Cancel"</button>
      </footer>
    </form>
  </FormDialog>
}
