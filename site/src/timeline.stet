// A drawing of the flight, with a lane for each species. The front observer's sightings are along a
// lane's top and the rear's along its bottom, and a line joins each pair. Each is drawn at its
// corrected time.
import ../../share/clock_time { ClockTime, Seconds }
import ../../share/method { WatchCorrection }
import ../../share/plan { Plan, Seat }
import ../../share/sighting { Herd, Sighting }
import ../../src/comparison { Comparison }
import ../../src/flights { ShownFlight }
import ./stage { observer_in }

// What's drawn, in seconds from midnight. A corrected time can take it past either end of the day.
data Span { from: Int, to: Int }

// A stray sighting widens the drawing, so that every herd that's counted is in it.
fn span_of(plan: Plan, herds: [Herd], correction: WatchCorrection) -> Span {
  var span = Span { from: plan.starts.seconds, to: plan.ends.seconds }
  for herd in herds {
    for time in Seat.all.filter_map(
      seat => herd.seen_from(seat)?.corrected_time(seat, correction)
    ) {
      span = Span { from: min(span.from, time), to: max(span.to, time) }
    }
  }

  span
}

// How far across the drawing a time is, as a percentage.
fn Span.place(self, time: Int) -> F64 {
  (1_000.0 * F64(time - @from) / F64(@to - @from)).round() / 10.0
}

// Round times to label, of which there are at most nine.
fn Span.ticks(self) -> List<Int> {
  minutes = [1, 2, 5, 10, 15, 30, 60, 120].first_where(it => (@to - @from) <= 8 * 60 * it) else 180
  step = minutes * 60
  var ticks = List<Int>()
  for i in @from.ceil_div(step)..=@to / step { ticks.push(i * step) }
  ticks
}

// Outside the day, it's what a clock would show then.
fn label_of(tick: Int) -> Text {
  ClockTime { seconds: Seconds(tick.floor_mod(86_400)) }.short()
}

pub view Timeline(flight: ShownFlight, found: Comparison) {
  live correction = found.method.watch_correction
  live span = span_of(flight.plan, found.herds, @correction)
  live ticks = @span.ticks()

  <div class="scroller" tabindex="0" role="group" aria-label="Sightings over time">
    <div class="timeline">
      for lane in found.by_species key lane.species {
        <span class="lane-name">{lane.species}</span>
        <svg height="56" role="img" aria-label="{lane.species} sightings">
          for tick in @ticks key tick {
            <line class="grid" x1="{@span.place(tick)}%" x2="{@span.place(tick)}%" y1="0" y2="56"/>
          }
          for i, herd in found.herds if herd.species() == lane.species key i {
            <HerdMark flight={flight} herd={herd} span={@span} correction={@correction}/>
          }
        </svg>
      }
      <span></span>
      <svg height="24" class="axis" aria-hidden="true">
        for tick in @ticks key tick {
          <text x="{@span.place(tick)}%" y="18">{label_of(tick)}</text>
        }
      </svg>
    </div>
  </div>
  <ul class="legend">
    <li><span class="swatch fill-front"></span>"{flight.front.name}, above"</li>
    <li>
      <span class="swatch fill-rear"></span>
      "{flight.rear.name}, below"
      if @correction != 0 { ", at corrected times" }
    </li>
    <li class="muted">
      "A line joins each pair. A hollow dot has no partner, and a larger dot is a larger herd."
    </li>
  </ul>
}

table height_in_lane(seat: Seat) -> Int {
  :front => 16
  :rear  => 40
}

view HerdMark(flight: ShownFlight, herd: Herd, span: Span, correction: WatchCorrection) {
  <g class.alone={herd is not :both(_, _)}>
    if herd is :both(front, rear) {
      <line
        class="pair"
        x1="{span.place(front.corrected_time(:front, correction))}%"
        y1="{height_in_lane(:front)}"
        x2="{span.place(rear.corrected_time(:rear, correction))}%"
        y2="{height_in_lane(:rear)}"
      />
    }
    for seat in Seat.all {
      seen = herd.seen_from(seat) else continue
      <circle
        class="seat-{seat.name}"
        cx="{span.place(seen.corrected_time(seat, correction))}%"
        cy="{height_in_lane(seat)}"
        r="{radius_of(seen)}"
      >
        <title>"{observer_in(flight, seat).name}: {seen.size.with_commas()} at {seen.time}"</title>
      </circle>
    }
  </g>
}

fn radius_of(seen: Sighting) -> F64 { min(10.0, (3.0 + 0.9 * F64(seen.size).ln()).round()) }
