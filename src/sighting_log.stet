// One observer's log of one flight, as it's saved.
import server/store
import ../share/sighting { Sighting }

// This bounds the work of pairing two logs.
pub const max_entries = 1_000

pub data Entry { key id: Int, sighting: Sighting }

// `revision` goes up with each change. A new entry takes it as its id, so no id is used twice.
pub type SightingLog { pub readonly entries: List<Entry> = [], pub readonly revision: Int = 0 }
  // A longer log, once sealed, could never show its results.
  claim @entries.size <= max_entries

pub SightingLog is store.Row

pub fn SightingLog.new() -> SightingLog { SightingLog {} }

pub fn SightingLog.sightings(self) -> List<Sighting> { @entries.map(entry => entry.sighting) }

pub fn SightingLog.find(self, id: Int) -> Entry? { @entries.first_where(entry => entry.id == id) }

pub fn SightingLog.add(edit self, sighting: Sighting) {
  proved require @entries.size < max_entries

  @revision += 1
  @entries.push(Entry { id: @revision, sighting })
}

pub fn SightingLog.add_all(edit self, sightings: [Sighting]) {
  proved require @entries.size + sightings.size <= max_entries
  claim @sightings() == (old self).sightings() + sightings

  for at, sighting in sightings {
    invariant @sightings() == (old self).sightings() + sightings[..at]

    @add(sighting)
  }
}

pub fn SightingLog.correct(edit self, id: Int, sighting: Sighting) {
  @revision += 1
  for edit entry in @entries {
    if entry.id == id { entry.sighting = sighting }
  }
}

pub fn SightingLog.remove(edit self, id: Int) {
  @revision += 1
  @entries.retain(entry => entry.id != id)
}
