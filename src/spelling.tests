import server/scenarios
import ../share/sighting { seen }
import ./flights
import ./helpers { Crew, crew, seal_log }
import ./logs
import ./main { play }
import ./pasted_lines
import ./planning
import ./results
import ./species_list { with_more }

// What might come between two words of a name that's typed, or copied from a document.
table Gap         | text: Str {
  space           | " "
  two_spaces      | "  "
  no_break_space  | "\u{a0}"
  invisible_space | " \u{200b}"
  soft_hyphen     | "\u{ad} "
  comma           | ", "
  semicolon       | ";"
}

table Apostrophe | text: Str {
  straight       | "'"
  right          | "’"
  left           | "‘"
  letter         | "ʼ"
}

// Each of these is a species of its own.
type Kind = plains | grevys | grevys_without_apostrophe | darnauds

data Spelling { kind: Kind, gap: Gap, marks: (Apostrophe, Apostrophe), is_in_capitals: Bool }

fn Spelling.text(self) -> Species {
  name: Text = match @kind {
    :plains => "Plains{@gap.text}zebra"
    :grevys => "Grévy{@marks.0.text}s{@gap.text}zebra"
    :grevys_without_apostrophe => "Grévys{@gap.text}zebra"
    :darnauds => "D{@marks.0.text}Arnaud{@marks.1.text}s{@gap.text}barbet"
  }

  Species(if @is_in_capitals { unicode.upper(name) } else { name })
}

test "however a species is spelled, it's listed once, and a pasted line finds it" (
  first: List<Spelling>,
  later: List<Spelling>,
  pasted: Spelling,
) {
  typed = first + later + [pasted]
  listed = with_more(with_more([], first.map(it => it.text())), typed.map(it => it.text()))
  expect listed.size == Set.of(typed.map(it => it.kind)).size

  earliest = typed.first_where(it => it.kind == pasted.kind) else panic("it's the last")
  expect pasted_lines.read("0715 {pasted.text()} 10", listed, [])
    == [seen("07:15", earliest.text())]
}

test "a herd pairs whether it's pasted or picked, though its species was added twice"
    with scenarios {
  play(() => {
    Crew { eve, ann, bo, .. } = crew()
    spellings: [Species] = ["Plains  zebra", "Plains zebra"]
    for species in spellings { eve.send(Server.planning.add_species(1, species)) }
    picked = bo.send(Server.flights.one(1)).species.last() else panic("it has species")
    _ = ann.send(Server.logs.paste(1, "0715 {picked} 10"))
    bo.send(Server.logs.add(1, seen("07:15", picked)))
    for observer in [ann, bo] { seal_log(observer) }
    expect eve.send(Server.results.of_flight(1, none))?.outcome.tally.shared == 1
  })
}

test "either apostrophe is the same species, in a paste and on the list" with scenarios {
  play(() => {
    Crew { eve, ann, plan, .. } = crew()
    id = eve.send(Server.planning.add(plan, ["Grant's gazelle"]))
    _ = ann.send(Server.logs.paste(id, "07:00:00 Grant’s gazelle 5"))
    expect ann.send(Server.logs.mine(id)).entries.map(it => it.sighting)
      == [seen("07:00", "Grant's gazelle", 5)]
    expect ann.send(Server.logs.paste(id, "07:00:00 Grant's gazelle 5")) fails e
      and e.message.contains("already in your log")

    more: [Species] = ["Grantʼs gazelle", "Grants gazelle"]
    for species in more { eve.send(Server.planning.add_species(id, species)) }
    expect eve.send(Server.flights.one(id)).species == ["Grant's gazelle", "Grants gazelle"]
  })
}
