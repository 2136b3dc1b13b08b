// What a flight shows once both logs are sealed.
import icons { Icon }
import ../../share/method { Tolerance }
import ../../src/comparison { Comparison }
import ../../src/flights { ShownFlight }
import ../../src/results { Trial }
import ./figures { Figures, OverlapBar }
import ./result_tables { HerdTable, SpeciesTable }
import ./timeline { Timeline }
import ./tolerance_panel { ToleranceChart, TrialNotice }

pub view ResultsPanel(
  flight: ShownFlight,
  found: Comparison,
  trials: List<Trial>,
  on.trial: Tolerance?,
) {
  live shown = found.method.tolerance

  if @shown != flight.method.tolerance {
    <TrialNotice flight={flight} trying={@shown} on.finish={on.trial(none)}/>
  }
  <section class="stack">
    <hgroup>
      <h2>"How many herds were there?"</h2>
      <p>
        "Sightings of one species are paired if they're at most {@shown.with_noun("second", "seconds")} apart."
      </p>
    </hgroup>
    <Figures flight={flight} found={found}/>
    <OverlapBar flight={flight} outcome={found.outcome}/>
    <Explanation/>
  </section>
  <section class="stack">
    <hgroup>
      <h2>"Time tolerance"</h2>
      <p>
        "Too tight, and one herd counts as two. Too loose, and two count as one. Look for where the estimate levels off, and press a column to try it."
      </p>
    </hgroup>
    <ToleranceChart flight={flight} trials={trials} shown={@shown} on.pick={on.trial(value)}/>
  </section>
  if not found.herds.is_empty() {
    <section class="stack">
      <h2>"Along the strip"</h2>
      <Timeline flight={flight} found={found}/>
    </section>
  }
  <section class="stack">
    <hgroup>
      <h2>"By species"</h2>
      <p>
        "Each species is estimated by itself, so these needn't add up to the flight's estimate."
      </p>
    </hgroup>
    <SpeciesTable flight={flight} found={found}/>
  </section>
  <section class="stack">
    <div class="row">
      <h2>"Both logs, side by side"</h2>
      // The sheet always uses the saved tolerance.
      if @shown == flight.method.tolerance {
        <a class="button ghost end" href="/downloads/{flight.id}" rel="external">
          <Icon name={icons.download}/>"Download CSV"
        </a>
      }
    </div>
    <HerdTable flight={flight} found={found}/>
  </section>
}

view Explanation() {
  <details>
    <summary>"How this is worked out"</summary>
    <div class="stack prose">
      <p>
        "Each sighting pairs with at most one from the other log. Of all the ways to do that, those with the most pairs come first. Of those, the ones whose pairs' seconds apart add up to the least are kept. Of those, one whose pairs' differences in herd size add up to the least is used."
      </p>
      <p>
        "An observer's detection rate is the share of the other's herds that they saw too. If the two saw F and R herds and shared S, the estimate is Chapman's: (F + 1) × (R + 1) ÷ (S + 1) − 1, to the nearest herd. The range is Chao's log-normal 95% interval."
      </p>
      <p>
        "This assumes that the observers worked independently, and that every herd was equally easy to see. Herds that are hard for both to spot, such as small ones in shade, make the estimate too low."
      </p>
    </div>
  </details>
}
