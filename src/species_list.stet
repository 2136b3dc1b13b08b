// A flight's list of species, which has each just once.
import calls
import unicode
import ../share/plan { Species }
import ./spelling { SpeciesIndex }

const max_species = 60

// Leaves out any name that spelling.stet takes for a species that's already listed.
pub fn with_more(listed: [Species], more: [Species]) -> List<Species> {
  claim if succeeds {
    every species in listed { result.has(species) }
  }

  var all = List<Species>(), index = SpeciesIndex(listed)
  all.extend(listed)
  for typed in more {
    name = Species.of(unicode.trim(typed))
      else fail calls.invalid("Name a species in up to 40 characters.", field: "species")
    if index.find(name) is not none { continue }
    if all.size >= max_species {
      fail calls.invalid("A flight can list up to {max_species} species.", field: "species")
    }

    index.add(name)
    all.push(name)
  }

  all
}
