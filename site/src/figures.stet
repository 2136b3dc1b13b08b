// The headline figures, and the bar that shows who saw what.
import ../../share/plan { Seat }
import ../../share/tally { Tally }
import ../../src/comparison { Comparison, Outcome }
import ../../src/estimate { Estimate }
import ../../src/flights { ShownFlight }
import ./stage { observer_in }

pub view Figures(flight: ShownFlight, found: Comparison) {
  live counted = found.outcome.tally

  if found.outcome.estimate is some(estimate) {
    <dl class="stats figures">
      <EstimatedHerds
        estimate={estimate}
        no_range="No range, since one log has all of the other's herds"
      />
      <div>
        <dt>"Missed by both"</dt>
        <dd>{estimate.missed.with_commas()}</dd>
        <dd>"beyond the {@counted.distinct().with_commas()} seen"</dd>
      </div>
      <Rate flight={flight} seat={:front} percent={estimate.front_rate} counted={@counted}/>
      <Rate flight={flight} seat={:rear} percent={estimate.rear_rate} counted={@counted}/>
    </dl>
  } else {
    <div class="alert warning too-few">
      <strong>"Too few shared sightings for an estimate"</strong>
      <p>
        "The observers shared {@counted.shared}, and this flight needs {found.method.min_shared}. Between them they saw {@counted.distinct().with_noun("herd", "herds")}."
      </p>
    </div>
  }
}

// The first figure in a flight's or a survey's `dl`. `no_range` is shown if there's no range.
pub view EstimatedHerds(estimate: Estimate, no_range: Str) {
  <div class="headline">
    <dt>"Estimated herds"</dt>
    <dd>{estimate.herds.with_commas()}</dd>
    <dd>
      if estimate.range is not none { "95% range {range_text(estimate)}" } else { {no_range} }
    </dd>
  </div>
}

pub fn range_text(estimate: Estimate) -> Text {
  range = estimate.range else return ""
  "{range.low.with_commas()} to {range.high.with_commas()}"
}

view Rate(flight: ShownFlight, seat: Seat, percent: Int, counted: Tally) {
  <div class="rate seat-{seat.name}">
    <dt>"{observer_in(flight, seat).name}'s detection rate"</dt>
    <dd>"{percent}%"</dd>
    <dd>
      "saw {counted.shared} of {observer_in(flight, seat.other()).name}'s {counted.seen_from(seat.other())}"
    </dd>
  </div>
}

data Part { key tone: Literal, label: Text, count: Int }

fn parts_of(flight: ShownFlight, outcome: Outcome) -> List<Part> {
  var parts: List<Part> = [
    Part { tone: "front", label: "Only {flight.front.name}", count: outcome.tally.front_only },
    Part { tone: "both", label: "Both", count: outcome.tally.shared },
    Part { tone: "rear", label: "Only {flight.rear.name}", count: outcome.tally.rear_only },
  ]
  if outcome.estimate is some(estimate) {
    parts.push(Part { tone: "missed", label: "Neither (estimated)", count: estimate.missed })
  }

  parts
}

pub view OverlapBar(flight: ShownFlight, outcome: Outcome) {
  live parts = parts_of(flight, outcome)

  <div class="overlap" aria-hidden="true">
    for part in @parts if part.count > 0 {
      <div class="fill-{part.tone}" style.flex-grow="{part.count}"></div>
    }
  </div>
  <ul class="legend" aria-label="Who saw the herds">
    for part in @parts {
      <li>
        <span class="swatch fill-{part.tone}"></span>
        "{part.label} "
        <strong>{part.count.with_commas()}</strong>
      </li>
    }
  </ul>
}
