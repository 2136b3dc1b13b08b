import ./clock_time { clock }

pub fn seen(time: Str, species: Species, size: HerdSize = 10) -> Sighting {
  Sighting { time: clock(time), species, size }
}
