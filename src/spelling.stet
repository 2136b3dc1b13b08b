// When two names are of the same species. A flight's list and a pasted line both go by this, since
// sightings under two spellings would never pair. So do a survey's rows.
import unicode
import ../share/plan { Species }

// Finds a listed species by any of its spellings. Making a key is slow, and other people's saves
// wait for it, so each listed name's is made only once.
pub type SpeciesIndex { exact: Set<Text> = Set(), by_key: Map<Text, Species> = Map() }

pub fn SpeciesIndex.new(listed: [Species]) -> SpeciesIndex {
  var index = SpeciesIndex {}
  for species in listed { index.add(species) }
  index
}

pub fn SpeciesIndex.add(edit self, species: Species) {
  @exact.add(species)
  _ = @by_key.get_or_insert(key_of(species), species)
}

// The exact name comes first, since a list that an earlier release saved may have two spellings.
pub fn SpeciesIndex.find(self, name: Str) -> Species? {
  if @exact.has(name) { Species(name) } else { @by_key.get(key_of(name)) }
}

// The keys of several flights' lists, so that a survey needn't make one for each herd.
pub type SpeciesKeys { known: Map<Text, Text> }
  claim every name, key in @known { key == key_of(name) }

pub fn SpeciesKeys.new(names: [Species]) -> SpeciesKeys {
  var known = Map<Text, Text>()
  for name in names {
    if not known.has(name) { known[name] = key_of(name) }
  }

  SpeciesKeys { known }
}

pub fn SpeciesKeys.of(self, name: Str) -> Text {
  claim result == key_of(name)

  @known.get(name) else key_of(name)
}

// Names have the same key if they differ only in capitals, in characters that can't be seen, in
// what separates their words, or in which apostrophes they have.
pub fn key_of(name: Str) -> Text {
  var visible = ""
  for character in name.chars {
    if not unicode.is_default_ignorable(character) { visible.push_char(character) }
  }

  unicode.name_key(words_of(visible).join(" "))
    .replace("’", "'")
    .replace("‘", "'")
    .replace("ʼ", "'")
}

// Commas and semicolons separate words, as any kind of space does.
pub fn words_of(text: Str) -> List<Text> {
  unicode.words(text.replace(",", " ").replace(";", " ")).map(word => Text(word))
}
