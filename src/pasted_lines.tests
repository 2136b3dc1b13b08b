import sim
import ../share/sighting { seen }
import ./samples { many_species }

const listed: List<Species> = ["Zebra", "Thomson's gazelle"]

test "lines are read whatever separates their parts, and however a species is capitalized" {
  text = "07:15:30\tZebra\t14\r\n\r\n0716, thomson's  GAZELLE, 30\n7.17;zebra;2\n071800 Zebra 1"
  expect read(text, listed, []) == [
    seen("07:15:30", "Zebra", 14),
    seen("07:16", "Thomson's gazelle", 30),
    seen("07:17", "Zebra", 2),
    seen("07:18", "Zebra", 1),
  ]
}

test "a bad line is named by its number, counting blank ones" {
  (line, problem) = each(
    ("0715 Zebra", "needs a time"),
    ("Time Species Size", "begin with a time"),
    ("0715 Zebra 0", "herd size from 1"),
    ("0715 Zebar 4", "“Zebar”"),
    ("0715 Zebra 1,200", "“Zebra 1”"),
    ("0700 Zebra 10", "already in your log"),
  )
  expect read("0701 Zebra 3\n\n{line}", listed, [seen("07:00", "Zebra", 10)]) fails e
    and e.number == 3
    and e.problem.contains(problem)
}

test "a line that repeats another is refused, but not one that differs in size" {
  expect read("07:00:00 Zebra 10\n\n07:00:00, zebra, 10", listed, []) fails e
    and e.number == 3
    and e.problem.starts_with("repeats line 1.")
  expect read("07:00:00 Zebra 10\n07:00:00 Zebra 11", listed, [])
    == [seen("07:00", "Zebra", 10), seen("07:00", "Zebra", 11)]
}

test "a sighting reads back from its line" (time: ClockTime, size: HerdSize) {
  species = listed[each(0, 1)]
  expect read("{time}\t{species}\t{size}", listed, []) == [Sighting { time, species, size }]
}

// An earlier release could save such a list.
test "if a list has two spellings of a species, a line gets the one that it has" {
  both: List<Species> = ["Gazelle, Grant's", "Gazelle Grant's"]
  expect read("0715 Gazelle Grant's 4", both, []) == [seen("07:15", "Gazelle Grant's", 4)]
}

// ## Repeats

// There are few of these, so that they often repeat, or differ in just one part.
data Drawn { is_late: Bool, is_gazelle: Bool, is_large: Bool }

fn Drawn.sighting(self) -> Sighting {
  seen(
    if @is_late { "07:15:01" } else { "07:15:00" },
    listed[if @is_gazelle { 1 } else { 0 }],
    if @is_large { 1_200 } else { 12 },
  )
}

type Style = spaces | commas | spreadsheet

fn Style.line(self, it: Sighting) -> Text {
  match self {
    :spaces => "{it.time} {it.species} {it.size}"
    :commas => "{"{it.time}".replace(":", "")}, {unicode.upper(it.species)}; 0{it.size}"
    :spreadsheet => "{"{it.time}"[1..].replace(":", ".")}\t{it.species}\t{it.size.with_commas()}\t"
  }
}

// A none is a blank line.
test "the first repeat is named with its original, however they're written" (
  lines: List<(Drawn, Style)?>,
) {
  meant = lines.map(line => line.map(it => it.0.sighting()))
  text = lines.map(line => line.map(it => it.1.line(it.0.sighting())) else "").join("\n")
  for later, sighting in meant {
    if sighting is not none and meant[..later].find(sighting) is some(earlier) {
      expect read(text, listed, []) fails e
        and e.number == later + 1
        and e.problem.starts_with("repeats line {earlier + 1}.")
      return
    }
  }

  expect read(text, listed, []) == meant.filter_map(it => it)
}

// ## Rows from a spreadsheet

const numbered: List<Species> = ["Zebra", "Unknown", "Unknown 1"]

test "a spreadsheet's size may have a comma, as the form's may" {
  species = numbered[each(0, 1)]
  expect read("07:15:00\t{species}\t1,200", numbered, []) == [seen("07:15", species, 1_200)]
}

test "a number in a species' name isn't taken for a size that was left out" {
  expect read("07:15:00\tUnknown 1\t", numbered, []) fails e and e.problem.starts_with("needs a")
}

test "a row with a fourth column is refused" {
  expect read("07:15:00\tUnknown\t1\t40", numbered, []) fails e and e.problem.ends_with("no more")
}

test "blank cells are ignored, and so are tabs round a typed line" {
  line = each("\t0715\t\tZebra\t4\t", "0715, Zebra, 4\t\t", "0715,\tZebra,\t4", "0715\tZebra 4")
  expect read("{line}\n\t\t\n", numbered, []) == [seen("07:15", "Zebra", 4)]
}

// Names that could be taken for another and a size, or that have a separator in them.
table Awkward | species: Str {
  plain       | "Unknown"
  one         | "Unknown 1"
  twelve      | "Unknown 12"
  thousand    | "Unknown 1,000"
  comma       | "Gazelle, Grant's"
  digits      | "7"
}

type Cell = blank | plain(HerdSize) | with_commas(HerdSize) | decimal(HerdSize)

test "a row is read as just what's in its cells, and refused unless it has a whole size" (
  time: ClockTime,
  name: Awkward,
  cell: Cell,
) {
  (written, size): (Text, HerdSize?) = match cell {
    :blank => ("", none)
    :plain(size) => ("{size}", size)
    :with_commas(size) => (size.with_commas(), size)
    :decimal(size) => ("{size},5", none)
  }

  row = "{time}\t{name.species}\t{written}{each("", "\t", "\r\n")}"
  all = Awkward.all.map(it => Species(it.species))
  if size is some(whole) {
    expect read(row, all, []) == [Sighting { time, species: Species(name.species), size: whole }]
  } else {
    expect read(row, all, []) fails BadLine { number: 1, .. }
  }
}

// ## Cost
// Everyone else's saves wait while a paste is read. These count the bytes that it allocates, which
// follow its work and, unlike its time, are the same on every machine.

fn cost_of(text: Str, species: [Species]) -> Int {
  sim.bytes_allocated(() => {
    _ = read(text, species, []) catch _ { [] }
  })
}

// Each line ends with its own size, since a paste is only read as far as its first repeat.
fn lines_of(start: Str, count: Size) -> Text {
  List.filled_by(count, i => Text("{start}{i + 1}\n")).join("")
}

test "a long paste costs little more on a flight with 60 species than on one with 1" {
  text = lines_of("715 gnu ", 1_000)
  expect read(text, many_species(59), []).size == 1_000
  expect cost_of(text, many_species(59)) <= 2 * cost_of(text, many_species(0))
}

type Repeats = Int where 1 <= it <= 100

test "the costs of a paste and of the species list add up, and don't multiply" (
  repeats: Repeats,
  name: Text,
) {
  text = each(
    lines_of("715 gnu ", repeats),
    lines_of("715\tGNU\t", repeats),
    "715 {"{name} É ".repeat(repeats)} 1",
    lines_of("715 {name} ", repeats),
  )

  // The short list has the species that the text uses, or it would be refused at its first line.
  long = many_species(59)
  used = (read(text, long, []) catch _ { [] }).map(it => it.species)
  short = long.filter(it => it == "Gnu" or used.has(it))
  expect cost_of(text, long) <= cost_of(text, short) + cost_of("715 gnu 1", long)
}
