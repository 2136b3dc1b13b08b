// One observer's log of one flight, as it's saved.
import ../share/sighting { Sighting }

// This bounds the work of pairing two logs.
pub const max_entries = 1_000

pub data Entry { key id: Int, sighting: Sighting }

// `revision` goes up with each change. A new entry takes it as its id, so no id is used twice.
pub data SightingLog { entries: List<Entry> = [], revision: Int = 0 }

pub fn SightingLog.sightings(self) -> List<Sighting> { @entries.map(entry => entry.sighting) }

pub fn SightingLog.find(self, id: Int) -> Entry? { @entries.first_where(entry => entry.id == id) }

pub fn SightingLog.add(edit self, sighting: Sighting) {
  @revision += 1
  @entries.push(Entry { id: @revision, sighting })
}

pub fn SightingLog.correct(edit self, id: Int, sighting: Sighting) {
  @revision += 1
  for edit entry in @entries {
    if entry.id == id { entry.sighting = sighting }
  }
}

pub fn SightingLog.remove(edit self, id: Int) {
  @revision += 1
  @entries.retain(entry => entry.id != id)
}
