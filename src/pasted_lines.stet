// Reads sightings that were pasted from a spreadsheet or a transcript, one to a line.
import ../share/clock_time { ClockTime }
import ../share/sighting { HerdSize, Sighting }
import ../share/survey { Species }
import ./spelling { key_of, words_of }

// `number` counts from 1, and `problem` finishes a sentence that begins with it.
pub data BadLine { number: Int, problem: Text }

// A line has a time, a species and a size, with tabs, commas, semicolons or spaces between them.
// One that's among `logged` is refused, since pasting a sheet twice would double its herds.
pub fn read(text: Str, listed: [Species], logged: [Sighting]) -> List<Sighting> {
  var sightings = List<Sighting>()
  for index, line in text.lines() {
    words = words_of(line)
    if words.is_empty() { continue }
    sighting = read_line(index + 1, words, listed)
    if logged.has(sighting) {
      fail BadLine { number: index + 1, problem: "is already in your log" }
    }

    sightings.push(sighting)
  }

  sightings
}

fn read_line(number: Int, words: [Text], listed: [Species]) -> Sighting {
  if words.size < 3 {
    fail BadLine { number, problem: "needs a time, a species and a herd size" }
  }

  last = words.size - 1
  time = ClockTime.read(words[0])
    else fail BadLine { number, problem: "doesn't begin with a time, such as 07:15:30" }
  size = HerdSize.of(words[last].to_int() else 0)
    else fail BadLine { number, problem: "doesn't end with a herd size from 1 to 100,000" }
  name = words[1..last].join(" ")
  species = species_named(name, listed)
    else fail BadLine { number, problem: "has “{name}”, which isn't on this flight's list" }
  Sighting { time, species, size }
}

// The exact name comes first, since a list that an earlier release saved may have two spellings.
fn species_named(name: Str, listed: [Species]) -> Species? {
  listed.first_where(it => it == name) else listed.first_where(it => key_of(it) == key_of(name))
}
