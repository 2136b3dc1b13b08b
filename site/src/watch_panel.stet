// A flight's watch correction, as its people see it.
import icons { Icon }
import ../../src/flights { ShownFlight }
import ../../src/watches { Moved }

// `moved` is none for someone who may not read the rear log yet.
pub view WatchNotice(flight: ShownFlight, moved: Moved?) {
  live seconds = flight.method.watch_correction
  live side = if @seconds > 0 { "ahead of" } else { "behind" }

  <p class="alert warning watches">
    <Icon name={icons.watch}/>
    <span>
      "{flight.rear.name}'s watch was {@seconds.abs().with_commas()} s {@side} {flight.front.name}'s. "
      if moved is some(it) {
        "Sightings moved: {it.sightings.with_commas()}. Outside the flight's times: {it.outside.with_commas()}."
      } else {
        "The sightings that this moves are counted once both logs are sealed."
      }
    </span>
  </p>
}
