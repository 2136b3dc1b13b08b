// Choosing a flight's thresholds, with a chart of how the estimate depends on the time tolerance.
import calls { Edit }
import editing { Draft }
import ../../share/method { Thresholds, Tolerance }
import ../../src/flights { ShownFlight }
import ../../src/results { Trial }
import ./layout { Field, FormDialog }

const plot_height = 140  // in pixels

// `shown` is the tolerance that the screen's figures use, which may not be the saved one.
pub view ToleranceChart(flight: ShownFlight, trials: List<Trial>, shown: Int, on.pick: Tolerance) {
  live tallest = max(1, trials.map(height_of).max() else 0)

  <div class="chart" role="group" aria-label="Tolerances to try">
    for trial in trials key trial.tolerance {
      estimate = trial.outcome.estimate
      <button
        class="plain"
        aria-label={describe(trial)}
        aria-pressed={trial.tolerance == shown}
        on.click={on.pick(trial.tolerance)}
      >
        <span class="plot">
          <strong>
            if estimate is some(it) { {it.herds.with_commas()} } else { "–" }
          </strong>
          if estimate is some(it) and it.missed > 0 {
            <span
              class="bar fill-missed"
              style.height="{plot_height * it.missed / @tallest}px"
            ></span>
          }
          <span
            class="bar seen"
            style.height="{plot_height * trial.outcome.tally.distinct() / @tallest}px"
          ></span>
        </span>
        <span>"{trial.tolerance} s"</span>
        <small class="muted">{trial.outcome.tally.shared.with_noun("pair", "pairs")}</small>
        <small class="saved">
          if trial.tolerance == flight.method.tolerance { "Saved" }
        </small>
      </button>
    }
  </div>
  <ul class="legend">
    <li><span class="swatch seen"></span>"Distinct herds seen"</li>
    <li><span class="swatch fill-missed"></span>"Missed by both (estimated)"</li>
  </ul>
}

fn height_of(trial: Trial) -> Int {
  trial.outcome.estimate?.herds else trial.outcome.tally.distinct()
}

fn describe(trial: Trial) -> Text {
  estimate =
    trial.outcome.estimate.map(it => it.herds.with_noun("herd", "herds")) else "no estimate"
  "{trial.tolerance} s: {trial.outcome.tally.shared.with_noun("pair", "pairs")}, {estimate}"
}

// Keeps a tolerance that's only being tried from being taken for the flight's result.
pub view TrialNotice(flight: ShownFlight, trying: Tolerance, on.finish) {
  <div class="alert primary trial" role="status">
    <span>"You're trying {trying} s. The saved tolerance is {flight.method.tolerance} s."</span>
    <span class="row">
      if flight.may_change {
        <button
          class="primary"
          on.click={
            saved = flight.method.thresholds()
            chosen = Thresholds { ..saved, tolerance: trying }
            await Server.results.set_method(flight.id, Edit.of(saved, chosen))
            await on.finish()
          }
        >
          "Save {trying} s"
        </button>
      }
      <button on.click={on.finish()}>"Back to {flight.method.tolerance} s"</button>
    </span>
  </div>
}

pub view ThresholdsEditor(flight: ShownFlight, on.saved, on.close) {
  var draft = Draft.of(flight.method.thresholds())

  <FormDialog label="Pairing" on.close={on.close()}>
    <form
      edits={edit @draft}
      key={flight.id}
      on.submit={
        await Server.results.set_method(flight.id, form)
        on.saved()
        on.close()
      }
    >
      <h2>"Pairing"</h2>
      <Field
        label="Time tolerance in seconds"
        hint="Two sightings of one species can pair if they're at most this far apart."
        inputmode="numeric"
        value={edit @draft.tolerance}
        required
      />
      <Field
        label="Fewest shared sightings for an estimate"
        hint="With fewer than 7, the estimate tends to be too low."
        inputmode="numeric"
        value={edit @draft.min_shared}
        required
      />
      <footer>
        <button class="primary">"Save"</button>
        <button type="button" on.click={on.close()}>"Cancel"</button>
      </footer>
    </form>
  </FormDialog>
}
