import tasks
import test_tabs { BrowserTab, css, role }
import server/scenarios { TestClient, becomes_true, kill, start, wait }
import ../share/sighting { seen }
import ./account { joined }
import ./flights
import ./helpers { Crew, cells, crew, log_of, seal_log, sightings_of }
import ./main { play }
import ./planning
import ./samples { zebras }

with scenarios

// Lines to paste, with a herd of 10 Zebra each minute.
fn sheet(from: Str, lines: Size = 10) -> PastedText {
  PastedText(zebras(from, count: lines).map(it => "{it.time} {it.species} {it.size}\n").join(""))
}

test "each observer adds to, corrects and removes from a log of their own" {
  play(() => {
    Crew { ann, bo, .. } = crew()
    (zebra, eland, fixed) = (seen("07:20", "Zebra"), seen("07:10", "Eland"), seen("07:30", "Eland"))
    for sighting in [zebra, eland] { ann.send(Server.logs.add(1, sighting)) }
    bo.send(Server.logs.add(1, zebra))
    expect sightings_of(ann) == [eland, zebra]

    _ = ann.send(Server.logs.correct(1, log_of(ann).entries[0].id, Edit.of(eland, fixed)))
    expect sightings_of(ann) == [zebra, fixed]
    ann.send(Server.logs.remove(1, Seen.of(log_of(ann).entries[0])))
    expect sightings_of(ann) == [fixed] and sightings_of(bo) == [zebra]
  })
}

test "only the flight's observers have a log on it" {
  play(() => {
    (Crew { eve, .. }, cy) = (crew(), joined("Cy"))
    adding = Server.logs.add(1, seen("07:20", "Zebra"))
    expect eve.send(adding) fails e and e.message == "You aren't an observer on this flight."
    expect cy.send(adding) fails e and e.kind is :not_found
    expect cy.send(Server.logs.mine(1)) fails e and e.kind is :not_found
  })
}

test "a sighting has to be of a listed species" {
  play(() => {
    ann = crew().ann
    (zebra, typo) = (seen("07:20", "Zebra"), seen("07:20", "Zebar"))
    expect ann.send(Server.logs.add(1, typo)) fails e and e.field == "species"
    ann.send(Server.logs.add(1, zebra))
    expect ann.send(Server.logs.correct(1, 1, Edit.of(zebra, typo))) fails e
      and e.message == "Zebar isn't on this flight's list."
  })
}

test "a screen that's out of date can't overwrite or remove a correction" {
  play(() => {
    ann = crew().ann
    (zebra, eland) = (seen("07:20", "Zebra"), seen("07:20", "Eland"))
    ann.send(Server.logs.add(1, zebra))
    stale = log_of(ann).entries[0]
    _ = ann.send(Server.logs.correct(1, stale.id, Edit.of(zebra, eland)))

    expect ann.send(
      Server.logs.correct(1, stale.id, Edit.of(zebra, seen("07:21", "Zebra")))
    ) fails e and e.code == "changed_elsewhere"
    expect ann.send(Server.logs.remove(1, Seen.of(stale))) fails e and e.code == "changed_elsewhere"
    expect sightings_of(ann) == [eland]
  })
}

test "a sighting is saved once, even if the server crashes or its disk fails" {
  play(() => {
    ann = crew().ann
    (same_call, zebra) = (ann.with_header("idempotency-key", "k1"), seen("07:20", "Zebra"))
    _ = simulate(() => same_call.post_call(Server.logs.add(1, zebra)))
    same_call.send(Server.logs.add(1, zebra))
    kill()
    start([])
    expect sightings_of(ann) == [zebra]
  })
}

test "a log holds 1,000 sightings and no more" {
  play(() => {
    (ann, refusal) = (crew().ann, "A log can hold up to 1,000 sightings.")
    expect ann.send(Server.logs.paste(1, sheet(from: "07:00", lines: 1_001))) fails e
      and e.message == refusal
    expect ann.send(Server.logs.paste(1, sheet(from: "07:00", lines: 1_000))) == 1_000
    expect ann.send(Server.logs.add(1, seen("07:30", "Eland"))) fails e and e.message == refusal
  })
}

test "a sheet that's pasted twice into one box is refused, and the form still takes a repeat" {
  play(() => {
    (ann, lines) = (crew().ann, sheet(from: "07:00"))
    expect ann.send(Server.logs.paste(1, "{lines}{lines}")) fails e
      and e.field == "lines"
      and e.message
        == "Line 11 repeats line 1. A second herd just like it can be added in the form. Nothing was added."
    expect sightings_of(ann).is_empty()
    expect ann.send(Server.logs.paste(1, lines)) == 10 and sightings_of(ann).size == 10
    ann.send(Server.logs.add(1, seen("07:00:00", "Zebra", 10)))
    expect sightings_of(ann).size == 11
  })
}

// ## Sealing

test "a sealed log refuses every change, even after a restart, and the other stays open" {
  play(() => {
    (Crew { ann, bo, .. }, zebra) = (crew(), seen("07:20", "Zebra"))
    ann.send(Server.logs.add(1, zebra))
    seal_log(ann)
    kill()
    start([])

    (entry, refusal) = (log_of(ann).entries[0], "Your log is sealed, so it can't be changed.")
    expect ann.send(Server.logs.add(1, zebra)) fails e and e.message == refusal
    expect ann.send(
      Server.logs.correct(1, entry.id, Edit.of(zebra, seen("07:21", "Eland")))
    ) fails e and e.message == refusal
    expect ann.send(Server.logs.remove(1, Seen.of(entry))) fails e and e.message == refusal
    expect ann.send(Server.logs.paste(1, "0730 Eland 2")) fails e and e.message == refusal
    expect seal_log(ann) fails e and e.message == refusal
    expect sightings_of(ann) == [zebra]
    bo.send(Server.logs.add(1, zebra))
  })
}

test "when a sighting and a seal are sent at once, just one of them is saved" {
  play(() => {
    ann = crew().ann
    racing = [Server.logs.add(1, seen("07:20", "Zebra")), Server.logs.seal(1, Seen.of(0))]
    simulate(only: [], () => {
      replies = tasks.map_index(2, i => ann.post_call(racing[i]))
      expect replies.count(reply => reply.status() == 200) == 1
    })

    is_sealed = ann.send(Server.flights.one(1)).front.sealed_at is not none
    expect is_sealed == sightings_of(ann).is_empty()
  })
}

test "two observers who seal at once both succeed" {
  play(() => {
    Crew { eve, ann, bo, .. } = crew()
    observers = [ann, bo]
    _ = simulate(only: [], () => {
      tasks.map_index(2, i => observers[i].post_call(Server.logs.seal(1, Seen.of(0))))
    })

    listed = eve.send(Server.flights.one(1))
    expect listed.front.sealed_at is not none and listed.rear.sealed_at is not none
  })
}

// ## Through the page

// The table's headers have the same words as the form's labels.
fn field(label: Str) -> Text { role(:field, label) }

fn fill_in(tab: BrowserTab, time: Str, species: Str, size: Str) {
  tab.type(field("Time"), time)
  tab.type(field("Species"), species)
  tab.type(field("Herd size"), size)
}

fn add_by_form(tab: BrowserTab, time: Str, species: Str, size: Str) {
  fill_in(tab, time, species, size)
  tab.click("Add sighting")
}

test "an observer types sightings, corrects one, and removes one by mistake" with test_tabs {
  play(() => {
    tab = crew().ann.open_tab("/flights/1")
    expect tab.is_visible("0 herds, 0 animals")
    add_by_form(tab, "071530", "Zebra", "14")
    expect tab.is_focused(field("Time"))
      and tab.value(field("Time")) == ""
      and tab.value(field("Species")) == ""
    add_by_form(tab, "19:20", "Wildebeest", "1200")
    expect cells(tab, "Your sightings")
      == ["19:20:00Outside flight | Wildebeest | 1,200 | ", "07:15:30 | Zebra | 14 | "]
    expect tab.is_visible("2 herds, 1,214 animals")

    tab.click("Correct Wildebeest at 19:20:00")
    tab.type(css("dialog input[placeholder]"), "0710")
    tab.click("Save")
    tab.click("Remove Zebra at 07:15:30")
    expect cells(tab, "Your sightings") == ["07:10:00 | Wildebeest | 1,200 | "]
    tab.click("Undo")
    expect cells(tab, "Your sightings")
      == ["07:15:30 | Zebra | 14 | ", "07:10:00 | Wildebeest | 1,200 | "]
  })
}

// Returns Ann's tab, on which she has just removed a herd of 37.
fn removed_by_mistake(ann: TestClient) -> BrowserTab {
  ann.send(Server.logs.add(1, seen("07:20", "Eland", 37)))
  tab = ann.open_tab("/flights/1")
  tab.click("Remove Eland at 07:20:00")
  tab
}

test "if Undo can't reach the server, the sighting is still there to type again" with test_tabs {
  play(() => {
    tab = removed_by_mistake(crew().ann)
    tab.set_network(:offline)
    tab.click("Undo")
    wait(2m)
    expect tab.screen().contains("37 Eland at 07:20:00")
  })
}

type Trouble = no_trouble | lost_reply | lost_requests | archived | sealed | full

test "after Undo, whatever happens, a sighting is back in the log once or is quoted in full"
    with test_tabs {
  set_time_limit(2m)
  play(() => {
    Crew { eve, ann, .. } = crew()
    tab = removed_by_mistake(ann)
    match Trouble.all[each(0..Trouble.all.size)] {
      :no_trouble => {}
      :lost_reply => tab.set_network(:lost_reply(1))
      :lost_requests => tab.set_network(:lost_request(1_000))
      :archived => eve.send(Server.planning.set_archived(1, true))
      :sealed => seal_log(ann)
      :full => _ = ann.send(Server.logs.paste(1, sheet(from: "07:00", lines: 1_000)))
    }

    wait(1s)
    tab.click("Undo")
    wait(2m)
    copies = sightings_of(ann).count(it => it == seen("07:20", "Eland", 37))
    expect copies == if tab.screen().contains("37 Eland at 07:20:00") { 0 } else { 1 }
  })
}

test "a mistyped sighting is explained, and what was typed stays" with test_tabs {
  play(() => {
    tab = crew().ann.open_tab("/flights/1")
    add_by_form(tab, "7:75", "Zebra", "0")
    expect tab.has_text(css("#new-sighting"), "a 24-hour time, such as 07:15:30")
    expect tab.is_visible("Enter a herd size from 1 to 100,000.")
      and tab.value(field("Time")) == "7:75"
  })
}

test "a sighting is added once, whatever the network does" with test_tabs {
  play(() => {
    ann = crew().ann
    tab = ann.open_tab("/flights/1")
    fill_in(tab, "0715", "Zebra", "10")
    tab.set_network(each(:lost_request(1), :lost_reply(1), :repeat(5s)))
    tab.click("Add sighting")
    wait(45s)
    expect sightings_of(ann) == [seen("07:15", "Zebra")] and tab.value(field("Time")) == ""
  })
}

test "sealing asks first, names likely slips, and leaves nothing to edit" with test_tabs {
  play(() => {
    Crew { ann, bo, .. } = crew()
    (tab, other) = (ann.open_tab("/flights/1"), bo.open_tab("/flights/1"))
    for time in ["0700", "0800", "080001"] { add_by_form(tab, time, "Zebra", "5") }
    tab.type(field("Time"), "0750")
    tab.click("Seal my log")
    expect tab.has_text(
      css("dialog"),
      "It has 3 herds, 15 animals. 1 sighting is outside the flight's times.",
    )
    expect tab.has_text(css("dialog"), "The sighting that you were typing hasn't been added.")
    tab.click("Not yet")
    expect tab.has_text(css(".waiting"), "Waiting for you and Bo.")

    tab.click("Seal my log")
    tab.click("Seal it")
    expect tab.has_text(css(".waiting"), "Waiting for Bo.")
      and cells(tab, "Your sightings").size == 3
    expect not tab.is_visible(each("Add sighting", "Seal my log", "Remove Zebra at 07:00:00"))
    expect becomes_true(5s, () => other.has_text(css(".waiting"), "Waiting for you."))
    expect not other.received_text().contains("08:00:01")
  })
}

test "a log isn't sealed if another device adds to it while the question is open" with test_tabs {
  play(() => {
    ann = crew().ann
    tab = ann.open_tab("/flights/1")
    tab.click("Seal my log")
    ann.send(Server.logs.add(1, seen("07:15", "Zebra")))
    wait(each(0s, 2s))
    tab.click("Seal it")
    expect tab.has_text(css("body"), "changed")
    expect ann.send(Server.flights.one(1)).front.sealed_at is none
  })
}

test "pasted lines are added all together, or not at all" with test_tabs {
  play(() => {
    tab = crew().ann.open_tab("/flights/1")
    tab.click("Paste many")
    tab.type("One sighting to a line", "0715\tZebra\t14\n0716\tOryx\t2")
    tab.click("Add them")
    expect tab.is_visible(
      "Line 2 has “Oryx”, which isn't on this flight's list. Nothing was added."
    )
    tab.type("One sighting to a line", "0715\tZebra\t14\n0716\tEland\t2")
    tab.click("Add them")
    expect cells(tab, "Your sightings") == ["07:16:00 | Eland | 2 | ", "07:15:00 | Zebra | 14 | "]
  })
}

// The backdrop counts as a part of its dialog.
fn click_outside(tab: BrowserTab) {
  tab.point_at(css("dialog"), -5.0, -5.0)
  tab.pointer_down()
  tab.pointer_up()
}

test "a stray click doesn't wipe the lines that were being typed" with test_tabs {
  play(() => {
    tab = crew().ann.open_tab("/flights/1")
    tab.click("Paste many")
    tab.type("One sighting to a line", "0715 Zebra 14\n0716 Eland 2")
    click_outside(tab)
    expect tab.count(css("textarea")) == 1
  })
}

test "a dialog that's been typed in asks before Escape or a click outside closes it"
    with test_tabs {
  set_time_limit(2m)
  play(() => {
    Crew { eve, ann, .. } = crew()
    ann.send(Server.logs.add(1, seen("07:20", "Zebra")))
    (person, button, input) = each(
      (copy ann, "Paste many", css("dialog textarea")),
      (copy ann, "Correct Zebra at 07:20:00", css("dialog input[placeholder]")),
      (copy eve, "Tolerance: 20 s", field("Time tolerance in seconds")),
    )

    (tab, by_key) = (person.open_tab("/flights/1"), each(true, false))
    tab.click(button)
    dismiss(tab, by_key)
    expect tab.count(input) == 0

    tab.click(button)
    tab.type(input, "0715")
    dismiss(tab, by_key)
    tab.click("Keep typing")
    expect tab.value(input) == "0715"
    dismiss(tab, by_key)
    tab.click("Discard")
    expect tab.count(input) == 0
  })
}

fn dismiss(tab: BrowserTab, by_key: Bool) {
  if by_key { tab.press("escape") } else { click_outside(tab) }
}
