// What a flight shows once both logs are sealed.
import ../../src/comparison { Comparison }
import ../../src/flights { ShownFlight }
import ./figures { Figures, OverlapBar }
import ./result_tables { HerdTable, SpeciesTable }

pub view ResultsPanel(flight: ShownFlight, found: Comparison) {
  <section class="stack">
    <hgroup>
      <h2>"How many herds were there?"</h2>
      <p>
        "Sightings of one species are paired if they're at most {found.method.tolerance} s apart."
      </p>
    </hgroup>
    <Figures flight={flight} found={found}/>
    <OverlapBar flight={flight} outcome={found.outcome}/>
    <Explanation/>
  </section>
  <section class="stack">
    <hgroup>
      <h2>"By species"</h2>
      <p>
        "Each species is estimated by itself, so these needn't add up to the flight's estimate."
      </p>
    </hgroup>
    <SpeciesTable flight={flight} found={found}/>
  </section>
  <section class="stack">
    <h2>"Both logs, side by side"</h2>
    <HerdTable flight={flight} herds={found.herds}/>
  </section>
}

view Explanation() {
  <details>
    <summary>"How this is worked out"</summary>
    <div class="stack prose">
      <p>
        "Each sighting pairs with at most one from the other log. Of all the ways to do that, the one with the most pairs is used, and then the one with the closest times."
      </p>
      <p>
        "An observer's detection rate is the share of the other's herds that they saw too. If the two saw F and R herds and shared S, the estimate is Chapman's: (F + 1) × (R + 1) ÷ (S + 1) − 1, to the nearest herd. The range is Chao's log-normal 95% interval."
      </p>
      <p>
        "This assumes that the observers worked independently, and that every herd was equally easy to see. Herds that are hard for both to spot, such as small ones in shade, make the estimate too low."
      </p>
    </div>
  </details>
}
