// The plans, logs and flights that several modules' tests use, as plain values.
import time
import ../share/clock_time { ClockTime, clock }
import ../share/plan { Plan, Species }
import ../share/sighting { Herd, HerdSize, Sighting, seen }
import ./flight { FlightId }
import ./pooling { PairedFlight }

pub fn plan_for(front_id: Str, rear_id: Str, strip: Str = "Naabi Plain") -> Plan {
  date = time.Date.of(2027, 3, 1) else panic("that's a date")
  Plan { strip, date, starts: clock("07:00"), ends: clock("08:00"), front_id, rear_id }
}

// That many species with long names, and then Gnu.
pub fn many_species(count: Size) -> List<Species> {
  List.filled_by(count, i => Species("Éland à grandes cornes {i}")) + ["Gnu"]
}

// Kind 01 to Kind 60, which is as many as a flight can list.
pub fn sixty_kinds() -> List<Species> {
  List.filled_by(60, i => Species("Kind {(i + 1).zero_pad(2)}"))
}

// ## Logs

// Herds of one size, with `apart` seconds from each to the next.
pub fn zebras(from: Str, count: Size = 10, apart: Int = 60, size: HerdSize = 10) -> List<Sighting> {
  List.filled_by(count, i => Sighting {
    time: ClockTime { seconds: clock(from).seconds + apart * i },
    species: "Zebra",
    size,
  })
}

// Each sighting is a size, and its seconds after 07:00:00.
pub fn zebra_log(sightings: [(HerdSize, Int)]) -> List<Sighting> {
  sightings.map(((size, second)) => seen("07:00:{second.zero_pad(2)}", "Zebra", size))
}

// Ann saw 12 herds and Bo 11. Within 20 seconds they share seven of zebra and one of wildebeest,
// and within 30 a second of wildebeest. At 07:45 they saw different species.
pub fn anns_log() -> List<Sighting> {
  zebras(from: "07:01:00", count: 7) + [
    seen("07:10:00", "Zebra", 4),
    seen("07:20:00", "Wildebeest", 100),
    seen("07:30:00", "Wildebeest", 60),
    seen("07:40:00", "Zebra", 2),
    seen("07:45:00", "Eland", 3),
  ]
}

pub fn bos_log() -> List<Sighting> {
  zebras(from: "07:01:05", count: 7, size: 12) + [
    seen("07:19:45", "Wildebeest", 121),
    seen("07:30:25", "Wildebeest", 50),
    seen("07:45:00", "Wildebeest", 9),
    seen("07:50:00", "Zebra", 6),
  ]
}

// ## Flights for a survey

pub type Saw = both | front | rear

// So many herds of one size and species.
pub type Run = (Saw, Size, HerdSize, Species)

// The herds are on successive minutes from 07:00.
pub fn herds_of(runs: [Run]) -> List<Herd> {
  var herds = List<Herd>()
  for (saw, count, size, species) in runs {
    for _ in 0..count {
      it = seen("{7 + herds.size / 60}:{(herds.size % 60).zero_pad(2)}", species, size)
      herds.push(match saw {
        :both => :both(it, it)
        :front => :front_only(it)
        :rear => :rear_only(it)
      })
    }
  }

  herds
}

// Flight 1, 2 or 3, none of which has an estimate of its own. An observer's id here is their name.
pub fn sample(id: FlightId) -> PairedFlight {
  match id {
    1 => PairedFlight {
      id,
      plan: Plan { ..plan_for("Ann", "Bo"), area: 10 },
      species: ["Zebra", "Eland"],
      herds: herds_of([(:both, 4, 10, "Zebra"), (:front, 3, 4, "Zebra"), (:rear, 2, 2, "Zebra")])
        + [Herd.both(seen("07:09", "Eland", 6), seen("07:09", "Eland", 7))],
    }
    2 => PairedFlight {
      id,
      plan: Plan { ..plan_for("Bo", "Cy", strip: "Gol"), area: 15 },
      species: ["zebra", "Giraffe"],
      herds: herds_of([(:both, 4, 20, "zebra"), (:front, 2, 5, "zebra"), (:rear, 3, 1, "zebra")]),
    }
    else => PairedFlight {
      id,
      plan: Plan { ..plan_for("Ann", "Bo", strip: "Moru"), area: 5 },
      species: ["Eland"],
      herds: herds_of([(:both, 6, 3, "Eland"), (:front, 2, 2, "Eland"), (:rear, 2, 1, "Eland")]),
    }
  }
}
