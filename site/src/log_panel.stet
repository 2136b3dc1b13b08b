// An observer's own log, which they type in and then seal.
import calls
import form_state
import icons { Icon }
import widgets/dialog
import ../../src/flights { ShownFlight }
import ../../src/logs { OwnLog }
import ./log_table { LogTable }
import ./sighting_forms { NewSightingForm, PasteDialog }

pub view LogPanel(flight: ShownFlight, is_open: Bool) {
  live loaded = Server.logs.mine(flight.id)
  var is_pasting = false

  <section class="stack">
    if @loaded is some(log) {
      <div class="row">
        <hgroup>
          <h2>"Your log"</h2>
          <p role="status">{totals(log)}</p>
        </hgroup>
        if is_open {
          <div class="row end">
            <button class="ghost" on.click={@is_pasting = true}>
              <Icon name={icons.clipboard_paste}/>"Paste many"
            </button>
            <SealButton flight={flight} log={log}/>
          </div>
        }
      </div>
      if is_open { <NewSightingForm flight={flight}/> }
      if is_open and @is_pasting {
        <PasteDialog flight={flight} on.close={@is_pasting = false}/>
      }
      <LogTable flight={flight} entries={log.entries} is_open={is_open} key={is_open}/>
    }
  </section>
}

fn totals(log: OwnLog) -> Text {
  animals = log.entries.sum(entry => Int(entry.sighting.size))
  "{log.entries.size.with_noun("herd", "herds")}, {animals.with_noun("animal", "animals")}"
}

view SealButton(flight: ShownFlight, log: OwnLog) {
  live decision = calls.deciding_on(log.revision)

  <button
    on.click={
      detail = seal_warning(flight, log, has_unsent: form_state.is_dirty("new-sighting"))
      if await dialog.confirm(
        "Seal your log?",
        detail: detail,
        accept: "Seal it",
        decline: "Not yet",
      ) {
        await Server.logs.seal(flight.id, @decision.seen)
      }
    }
  >
    <Icon name={icons.lock}/>"Seal my log"
  </button>
}

// This is the last chance to notice a slip, so it names the likely ones.
fn seal_warning(flight: ShownFlight, log: OwnLog, has_unsent: Bool = false) -> Text {
  var warning = "It has {totals(log)}."
  strays = log.entries.count(entry => not flight.plan.covers(entry.sighting.time))
  if strays > 0 {
    warning.add(" {strays.with_noun("sighting is", "sightings are")} outside the flight's times.")
  }

  if has_unsent {
    warning.add(" The sighting that you were typing hasn't been added.")
  }

  "{warning} Once it's sealed, nobody can change it or reopen it."
}
