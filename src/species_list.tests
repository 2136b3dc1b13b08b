import sim
import ./samples { many_species }

test "a species is listed once, and the list has a limit" {
  expect with_more(["Zebra"], [" zebra ", "Eland ", "ELAND"]) == ["Zebra", "Eland"]
  many: List<Species> = List.filled_by(60, i => "Species {i}")
  expect with_more([], many).size == 60
  expect with_more(many, ["Zebra"]) fails e and e.message == "A flight can list up to 60 species."
}

// Everyone else's saves wait for this too. pasted_lines.tests says why it counts bytes.
fn cost_of(listed: [Species], more: [Species]) -> Int {
  sim.bytes_allocated(() => { _ = with_more(listed, more) })
}

test "the costs of the species that are added and of those listed add up" (repeats: u8) {
  (long, more) = (many_species(59), List.filled(repeats, Species("gnu")))
  expect cost_of(long, more) <= cost_of(["Gnu"], more) + cost_of(long, ["gnu"])
}
