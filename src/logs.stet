// An observer's own log. Nothing here reads the other observer's, so no answer or refusal can give
// it away.
import calls { Edit, Seen }
import server/backend { Tx, User }
import server/private_rows { Private }
import ../share/sighting { Sighting }
import ./access { saved_log }
import ./flight { Flight }
import ./pasted_lines
import ./sighting_log { Entry, SightingLog, max_entries }
import ./state { State }

// The entries are in order of time.
pub data OwnLog { entries: List<Entry>, revision: Int }

export query mine(user: User, db: State, flight_id: Int) -> OwnLog {
  claim if succeeds {
    is_permutation(result.entries.map(entry => entry.sighting), saved_log(db, flight_id, user.id))
  }

  log = access.own_log(db, user, flight_id)
  OwnLog {
    entries: log.entries.sorted_by(entry => entry.sighting.time.seconds),
    revision: log.revision,
  }
}

export mutation add(user: User, edit db: State, flight_id: Int, sighting: Sighting) {
  spec logged = saved_log(old db, flight_id, user.id)
  claim succeeds
    == ((old db).flights.row(flight_id) is some(saved)
      and is_open_for(user, saved)
      and saved.species.has(sighting.species)
      and logged.size < max_entries)
  claim if succeeds { saved_log(db, flight_id, user.id) == logged + [sighting] }

  var log = access.log_to_write(db, user, flight_id)
  check_species(access.flight(db, user, flight_id), sighting)
  check_room(log, 1)
  log.add(sighting)
  save(edit db, user, flight_id, log)
}

pub type PastedText = Text where it.size <= 200_000, "That's too much to paste at once."

// Adds every line or none, and returns how many.
export mutation paste(user: User, edit db: State, flight_id: Int, lines: PastedText) -> Int {
  claim if succeeds {
    only_adds_new(saved_log(old db, flight_id, user.id), saved_log(db, flight_id, user.id), result)
  }

  var log = access.log_to_write(db, user, flight_id)
  listed = access.flight(db, user, flight_id).species
  sightings = pasted_lines.read(lines, listed, log.sightings()) catch bad {
    fail calls.invalid("Line {bad.number} {bad.problem}. Nothing was added.", field: "lines")
  }

  if sightings.is_empty() {
    fail calls.invalid("Paste at least one sighting.", field: "lines")
  }

  check_room(log, sightings.size)
  log.add_all(sightings)
  save(edit db, user, flight_id, log)
  sightings.size
}

export mutation correct(
  user: User,
  edit db: State,
  flight_id: Int,
  entry_id: Int,
  change: Edit<Sighting>,
) -> Sighting {
  var log = access.log_to_write(db, user, flight_id)
  entry = log.find(entry_id) else fail calls.not_found("That sighting has been removed.")
  sighting = change.over(entry.sighting)
  check_species(access.flight(db, user, flight_id), sighting)
  log.correct(entry_id, sighting)
  save(edit db, user, flight_id, log)
  sighting
}

export mutation remove(user: User, edit db: State, flight_id: Int, seen: Seen<Entry>) {
  var log = access.log_to_write(db, user, flight_id)
  entry = log.find(seen.value.id) else fail calls.not_found("That sighting has been removed.")
  seen.check_unchanged(entry)
  log.remove(entry.id)
  save(edit db, user, flight_id, log)
}

// Sealing is for good, so it's refused if the log has changed since the observer last saw it.
export mutation seal(user: User, edit db: State, edit tx: Tx, flight_id: Int, revision: Seen<Int>) {
  claim if succeeds {
    db.flights.row(flight_id) is some(saved)
      and (if user.id == saved.plan.front_id {
        saved.front_sealed_at
      } else {
        saved.rear_sealed_at
      }) is not none
  }

  log = access.log_to_write(db, user, flight_id)
  revision.check_unchanged(
    log.revision,
    message: "Your log has changed. Check it, and seal it again.",
  )
  var saved = access.flight(db, user, flight_id)
  saved.seal(access.own_seat(user, saved), tx.now)
  db.flights.put(flight_id, saved)
}

// Whether the user has a log on this flight that they can still write in.
spec fn is_open_for(user: User, saved: Flight) -> Bool {
  not saved.is_archived
    and ((user.id == saved.plan.front_id and saved.front_sealed_at is none)
      or (user.id == saved.plan.rear_id and saved.rear_sealed_at is none))
}

// Whether a log has kept all that it had, and gained `count` sightings that it has just once each.
spec fn only_adds_new(before: [Sighting], after: [Sighting], count: Int) -> Bool {
  after.size == before.size + count
    and (every i in 0..before.size { after[i] == before[i] })
    and (every later in before.size..after.size {
      every earlier in 0..later { after[earlier] != after[later] }
    })
}

fn check_species(saved: Flight, sighting: Sighting) {
  if not saved.species.has(sighting.species) {
    fail calls.invalid("{sighting.species} isn't on this flight's list.", field: "species")
  }
}

fn check_room(log: SightingLog, count: Size) {
  if log.entries.size + count > max_entries {
    fail calls.invalid("A log can hold up to {max_entries.with_commas()} sightings.")
  }
}

fn save(edit db: State, user: User, flight_id: Int, take log: SightingLog) {
  db.logs.put((flight_id, user.id), Private(user.id, log))
}
