// The rules for a flight's list of species.
part of state

fn no_species_is_removed(before: State, after: State, edit tx: Tx) {
  holds = after.flights.all_changes(before.flights, (_, old_flight, new_flight) => {
    keeps_species(old_flight, new_flight)
  })

  kept = tx.keeps_rule("a species isn't taken off a flight's list", holds)
  proved require kept
}

fn keeps_species(old_flight: Flight?, new_flight: Flight?) -> Bool {
  previous = old_flight else return true
  changed = new_flight else return true
  previous.species.all(species => changed.species.has(species))
}

fn seal_fixes_species(before: State, after: State, edit tx: Tx) {
  holds = after.flights.all_changes(before.flights, (_, old_flight, new_flight) => {
    seals_of(old_flight) == (none, none) or old_flight?.species == new_flight?.species
  })

  kept = tx.keeps_rule("after a seal, a flight's list of species never changes", holds)
  proved require kept
}
