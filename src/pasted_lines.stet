// Reads sightings that were pasted from a spreadsheet or a transcript, one to a line.
import unicode
import ../share/clock_time { ClockTime }
import ../share/plan { Species }
import ../share/sighting { HerdSize, Sighting }
import ./spelling { SpeciesIndex, words_of }

// `number` counts from 1, and `problem` finishes a sentence that begins with it.
pub data BadLine { number: Int, problem: Text }

// A line has a time, a species and a size, with tabs, commas, semicolons or spaces between them.
// One that's among `logged` or repeats an earlier line is refused, since pasting a sheet twice
// would double its herds.
pub fn read(text: Str, listed: [Species], logged: [Sighting]) -> List<Sighting> {
  claim if succeeds { are_all_new(result, logged) }

  (species, known) = (SpeciesIndex(listed), Set.of(logged))
  var sightings = List<Sighting>(), line_numbers = Map<Sighting, Int>()
  for index, line in text.lines() {
    invariant are_all_new(sightings, logged) and every it in sightings { line_numbers.has(it) }

    fields = fields_of(line)
    if fields.is_empty() { continue }
    sighting = read_line(index + 1, fields, species)
    if known.has(sighting) {
      fail BadLine { number: index + 1, problem: "is already in your log" }
    }

    if line_numbers.get(sighting) is some(earlier) {
      fail BadLine {
        number: index + 1,
        problem: "repeats line {earlier}. A second herd just like it can be added in the form",
      }
    }

    line_numbers[sighting] = index + 1
    sightings.push(sighting)
  }

  sightings
}

spec fn are_all_new(sightings: [Sighting], logged: [Sighting]) -> Bool {
  every later, sighting in sightings {
    not logged.has(sighting) and every earlier in 0..later { sightings[earlier] != sighting }
  }
}

// A spreadsheet's row is only cut at its tabs, since a name or a size may have a comma or a space.
// In any other line, the species is all the words between the first and the last.
fn fields_of(line: Str) -> List<Text> {
  cells = line.split('\t').list().map(cell => Text(unicode.trim(cell)))
  if cells.size >= 3 {
    filled = cells.filter(cell => not cell.is_empty())
    if filled.first() is some(first) and ClockTime.read(first) is not none { return filled }
  }

  words = words_of(line)
  if words.size <= 3 { return words }
  last = words.size - 1
  [words[0], words[1..last].join(" "), words[last]]
}

fn read_line(number: Int, fields: [Text], listed: SpeciesIndex) -> Sighting {
  [typed_time, name, typed_size] = fields
    else fail BadLine { number, problem: "needs a time, a species and a herd size, and no more" }
  time = ClockTime.read(typed_time)
    else fail BadLine { number, problem: "doesn't begin with a time, such as 07:15:30" }
  size = read_size(typed_size)
    else fail BadLine { number, problem: "doesn't end with a herd size from 1 to 100,000" }
  species = listed.find(name)
    else fail BadLine { number, problem: "has “{name}”, which isn't on this flight's list" }
  Sighting { time, species, size }
}

// A comma may only set off the thousands, so that 12,5 isn't taken for 125.
fn read_size(typed: Str) -> HerdSize? {
  size = try typed.replace(",", "").to_int()
  if typed.has(',') and typed != size.with_commas() { return none }
  HerdSize.of(size)
}
