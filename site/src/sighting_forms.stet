// The forms that add sightings and correct one.
import editing { Draft }
import widgets/toasts
import ../../share/plan { Species }
import ../../share/sighting { Sighting }
import ../../src/flights { ShownFlight }
import ../../src/logs
import ../../src/sighting_log { Entry }
import ./layout { Field, FormDialog }

// A whole log can be typed without the mouse, since the focus goes back to the time after each.
pub view NewSightingForm(flight: ShownFlight) {
  var draft = Draft<Sighting>.blank()

  <form
    id="new-sighting"
    class="card entry"
    edits={edit @draft}
    key={flight.id}
    on.submit={
      await Server.logs.add(flight.id, form)
      form.reset()
      Window.focus_match("#new-sighting input", 0)
    }
  >
    <SightingFields sighting={edit @draft} species={flight.species}/>
    <button class="primary">"Add sighting"</button>
    <small class="muted">
      "Type 071530 for 07:15:30, Tab to the species and type its first letters, then the size and Enter."
    </small>
  </form>
}

pub view SightingEditor(flight: ShownFlight, entry: Entry, on.close) {
  var draft = Draft.of(entry.sighting)

  <FormDialog label="Correct a sighting" on.close={on.close()}>
    <form
      edits={edit @draft}
      key={entry.id}
      on.submit={
        await Server.logs.correct(flight.id, entry.id, form)
        on.close()
      }
    >
      <h2>"Correct a sighting"</h2>
      <SightingFields sighting={edit @draft} species={flight.species}/>
      <footer>
        <button class="primary">"Save"</button>
        <button type="button" on.click={on.close()}>"Cancel"</button>
      </footer>
    </form>
  </FormDialog>
}

pub view PasteDialog(flight: ShownFlight, on.close) {
  live example = "07:15:30, {flight.species.first() else ""}, 14"

  <FormDialog label="Paste sightings" on.close={on.close()}>
    <form
      on.submit={
        count = await Server.logs.paste(flight.id, form)
        toasts.show("Added {count.with_noun("sighting", "sightings")}", kind: :success)
        on.close()
      }
    >
      <h2>"Paste sightings"</h2>
      <p class="muted">
        "Copy the time, species and herd size from a spreadsheet, without its headings, or type them as below."
      </p>
      <div>
        <label>
          "One sighting to a line"
          <textarea name="lines" placeholder={@example} required></textarea>
        </label>
      </div>
      <footer>
        <button class="primary">"Add them"</button>
        <button type="button" on.click={on.close()}>"Cancel"</button>
      </footer>
    </form>
  </FormDialog>
}

view SightingFields(edit sighting: Draft<Sighting>, species: [Species]) {
  <Field
    label="Time"
    placeholder="hh:mm:ss"
    inputmode="numeric"
    autocomplete="off"
    value={edit @sighting.time}
    required
  />
  <div>
    <label>
      "Species"
      <select value={edit @sighting.species} required>
        <option value="">"Choose…"</option>
        for name in species { <option value={name}>{name}</option> }
      </select>
    </label>
  </div>
  <Field
    label="Herd size"
    inputmode="numeric"
    autocomplete="off"
    value={edit @sighting.size}
    required
  />
}
