import test_tabs { BrowserTab, css }
import server/scenarios { becomes_true, wait }
import ../share/method { MinShared }
import ../share/plan { Plan }
import ../share/sighting { seen }
import ../share/tally { Tally }
import ./account { joined }
import ./helpers {
  Crew, cells, change_plan, correct_watch, crew, finished_crew, first_edit, hand_in, lines_at,
  offer_seat, results_for, seal_log, survey_of, type_in,
}
import ./logs
import ./main { play }
import ./people { invited }
import ./samples { anns_log, bos_log, zebra_log, zebras }

with scenarios

test "nobody has results until the second seal, and then only the flight's people do" {
  play(() => {
    Crew { eve, ann, bo, .. } = crew()
    (first, second) = each((copy ann, copy bo), (copy bo, copy ann))
    people = [eve, ann, bo]
    asking = Server.results.of_flight(1, none)
    seal_log(first)
    for person in people { expect person.send(asking) is none }
    seal_log(second)
    for person in people { expect person.send(asking) is not none }
    expect joined("Cy").send(asking) fails e and e.kind is :not_found
  })
}

test "the results count each herd once, for the flight and for each species" {
  play(() => {
    found = results_for(finished_crew().eve)
    expect found.outcome.tally == Tally { shared: 8, front_only: 4, rear_only: 3 }
    expect found.outcome.estimate?.herds == 16  // 13 * 12 / 9 - 1 is 16.3.
    expect found.by_species.map(it => "{it.species} {it.outcome.tally.distinct()} {it.animals}")
      == ["Zebra 10 89", "Wildebeest 4 230", "Eland 1 3"]
    expect found.by_species.map(it => it.outcome.estimate?.herds) == [some(10), none, none]
  })
}

test "anyone on the flight can try a tolerance, but only an ecologist saves one" {
  play(() => {
    Crew { eve, ann, .. } = finished_crew()
    expect results_for(ann, trying: 30).outcome.tally.shared == 9
    expect results_for(eve).outcome.tally.shared == 8

    widening = Server.results.set_method(1, first_edit(tolerance: 30))
    expect ann.send(widening) fails e and e.kind is :forbidden
    _ = eve.send(widening)
    expect results_for(ann).outcome.tally.shared == 9
  })
}

test "the ecologist's minimum decides whether there's an estimate" {
  play(() => {
    eve = finished_crew().eve
    min_shared: MinShared = each(8, 9)
    _ = eve.send(Server.results.set_method(1, first_edit(min_shared: min_shared)))
    expect (results_for(eve).outcome.estimate is none) == (min_shared == 9)
  })
}

test "an ecologist who takes the other seat gets no early look" {
  play(() => {
    (Crew { ann, bo, plan, .. }, (flo, flo_id)) = (crew(), invited("Flo", :ecologist))
    hand_in(ann, anns_log())
    offer_seat(bo)
    change_plan(flo, 1, it => Plan { ..it, rear_id: flo_id })
    expect flo.send(Server.results.of_flight(1, none)) is none
    expect flo.send(Server.logs.mine(1)).entries.is_empty()
  })
}

// ## Through the page

test "the results appear on every open screen at the second seal" with test_tabs {
  play(() => {
    Crew { eve, ann, bo, .. } = crew()
    type_in(bo, bos_log())
    hand_in(ann, anns_log())
    tabs = [eve, ann, copy bo].map(person => person.open_tab("/flights/1"))
    for tab in tabs { expect not tab.is_visible("Estimated herds") }
    seal_log(bo)
    for tab in tabs {
      expect becomes_true(5s, () => tab.count(css(".figures")) == 1)
    }
  })
}

test "the figures, the bar and the tables show what was worked out by hand" with test_tabs {
  play(() => {
    tab = finished_crew().eve.open_tab("/flights/1")
    expect tab.texts(css(".figures dt, .figures dd")).chunks(3).map(it => it.join(" | ")) == [
      "Estimated herds | 16 | 95% range 15 to 23",
      "Missed by both | 1 | beyond the 15 seen",
      "Ann's detection rate | 73% | saw 8 of Bo's 11",
      "Bo's detection rate | 67% | saw 8 of Ann's 12",
    ]
    expect tab.texts(css("[aria-label='Who saw the herds'] li"))
      == ["Only Ann 4", "Both 8", "Only Bo 3", "Neither (estimated) 1"]
    for (tone, count) in [("front", 4), ("both", 8), ("rear", 3), ("missed", 1)] {
      expect (tab.attribute(css(".overlap .fill-{tone}"), "style") else "").contains(
        "flex-grow: {count}"
      )
    }

    expect cells(tab, "Species") == [
      "Zebra | 88% detected · 9 | 78% detected · 8 | 7 | 10 | 89 | 10 | 10 to 14",
      "Wildebeest | 2 | 3 | 1 | 4 | 230 | Too few shared | ",
      "Eland | 1 | 0 | 0 | 1 | 3 | Too few shared | ",
    ]

    herds = cells(tab, "Herds")
    expect herds.size == 15
      and herds[0] == "07:01:00 | Zebra | Both | 10 at 07:01:00 | 12 at 07:01:05 | 5"
    expect herds[7..11] == [
      "07:10:00 | Zebra | Only Ann | 4 at 07:10:00 | — | ",
      "07:19:45 | Wildebeest | Both | 100 at 07:20:00 | 121 at 07:19:45 | 15",
      "07:30:00 | Wildebeest | Only Ann | 60 at 07:30:00 | — | ",
      "07:30:25 | Wildebeest | Only Bo | — | 50 at 07:30:25 | ",
    ]
  })
}

test "the tables, the timeline and the sheet all show the pairs with the closest sizes"
    with test_tabs {
  play(() => {
    (anns, bos) = (zebra_log([(100, 0), (5, 12)]), zebra_log([(5, 15), (100, 18), (4, 18)]))
    eve = finished_crew(anns: anns, bos: bos).eve
    tab = eve.open_tab("/flights/1")
    expect cells(tab, "Herds") == [
      "07:00:00 | Zebra | Both | 100 at 07:00:00 | 100 at 07:00:18 | 18",
      "07:00:12 | Zebra | Both | 5 at 07:00:12 | 5 at 07:00:15 | 3",
      "07:00:18 | Zebra | Only Bo | — | 4 at 07:00:18 | ",
    ]
    expect cells(tab, "Species") == ["Zebra | 2 | 3 | 2 | 3 | 109 | Too few shared | "]
    expect tab.attribute(css(".timeline .pair[x1='0%']"), "x2") == "0.5%"
    expect tab.attribute(css(".timeline .pair[x1='0.3%']"), "x2") == "0.4%"
    expect lines_at(eve, "1")[1..] == [
      "Naabi Plain|2027-03-01|20|Zebra|Ann|07:00:00|100|Bo|07:00:18|100|no|0",
      "Naabi Plain|2027-03-01|20|Zebra|Ann|07:00:12|5|Bo|07:00:15|5|no|0",
      "Naabi Plain|2027-03-01|20|Zebra|Ann|||Bo|07:00:18|4|no|0",
    ]
  })
}

test "the explanation gives the three steps of pairing, in order" with test_tabs {
  play(() => {
    tab = finished_crew().eve.open_tab("/flights/1")
    tab.click("How this is worked out")
    expect tab.texts(css("details .prose p"))[0].split_text(". ").list()[1..] == [
      "Of all the ways to do that, those with the most pairs come first",
      "Of those, the ones whose pairs' seconds apart add up to the least are kept",
      "Of those, one whose pairs' differences in herd size add up to the least is used.",
    ]
  })
}

test "with too few shared there's no estimate and no rate, even if both logs are empty"
    with test_tabs {
  play(() => {
    count = each(0, 6)
    eve = finished_crew(anns: anns_log()[..count], bos: bos_log()[..count]).eve
    tab = eve.open_tab("/flights/1")
    expect tab.is_visible(
      "The observers shared {count}, and this flight needs 7. Between them they saw {count} herds."
    )
    expect tab.count(css(".figures")) == 0 and not tab.screen().contains("% detected")
  })
}

test "if both logs are empty, the page says so, and has no timeline" with test_tabs {
  play(() => {
    tab = finished_crew(anns: [], bos: []).eve.open_tab("/flights/1")
    expect tab.screen().contains("Neither observer saw a herd.")
    expect tab.is_visible("By species") and not tab.is_visible("Along the strip")
  })
}

test "if one log has all of the other's herds, neither the flight nor its survey has a range"
    with test_tabs {
  play(() => {
    eve = finished_crew(
      anns: zebras(from: "07:00", count: 9),
      bos: zebras(from: "07:00", count: 7),
    ).eve
    tab = eve.open_tab("/flights/1")
    expect tab.texts(css(".headline dd"))
      == ["9", "No range, since one log has all of the other's herds"]
    expect tab.texts(css(".rate dt, .rate dd:first-of-type"))
      == ["Ann's detection rate", "100%", "Bo's detection rate", "78%"]

    tab.visit("/surveys/{survey_of(eve, "Dry season", [1])}")
    expect tab.texts(css(".headline dd"))
      == ["9", "No range, since one seat saw all of the other's herds"]
  })
}

fn headline(tab: BrowserTab) -> Text { tab.texts(css(".headline dd"))[0] }

test "the chart has the pairs and the estimate for each tolerance" with test_tabs {
  play(() => {
    tab = finished_crew().eve.open_tab("/flights/1")
    expect tab.texts(css(".chart strong")).join(" ") == "– 19 19 16 16 15 15 15 15 15 15 15"
    for column in [
      "0 s: 0 pairs, no estimate",
      "15 s: 8 pairs, 16 herds",
      "300 s: 9 pairs, 15 herds",
    ] {
      expect tab.is_visible(column)
    }
  })
}

test "the chart's columns are drawn to one scale" with test_tabs {
  play(() => {
    // The tallest has the 23 herds that nothing pairs at 0 s, and is 140 pixels high.
    tab = finished_crew().eve.open_tab("/flights/1")
    expect tab.bounding_box(css(".chart button:first-child .seen")).height == 140.0
    expect tab.bounding_boxes(css("[aria-pressed=true] .bar")).map(box => box.height) == [6.0, 91.0]
  })
}

test "a tolerance is tried first, and only changes the others' figures once it's saved"
    with test_tabs {
  play(() => {
    Crew { eve, ann, .. } = finished_crew()
    (tab, anns) = (eve.open_tab("/flights/1"), ann.open_tab("/flights/1"))
    for it in [tab, anns] {
      it.click("30 s: 9 pairs, 15 herds")
      expect headline(it) == "15"
        and it.is_visible("You're trying 30 s. The saved tolerance is 20 s.")
    }

    expect not anns.is_visible("Save 30 s") and not anns.is_visible("Download CSV")
    anns.click("Back to 20 s")
    expect headline(anns) == "16" and anns.attribute("Download CSV", "href") == "/downloads/1"
    tab.click("Save 30 s")
    expect tab.count(css(".trial")) == 0 and tab.address() == "/flights/1"
    expect becomes_true(5s, () => headline(anns) == "15")
  })
}

test "an ecologist types an exact tolerance and a minimum" with test_tabs {
  play(() => {
    tab = finished_crew().eve.open_tab("/flights/1?trying=5")
    tab.click("Tolerance: 20 s")
    tab.type("Time tolerance in seconds", "301")
    tab.click("Save")
    expect tab.is_visible("Choose a tolerance from 0 to 300 seconds.")
    tab.type("Time tolerance in seconds", "24")
    tab.type("Fewest shared sightings for an estimate", "9")
    tab.click("Save")
    expect tab.has_text(css(".too-few"), "The observers shared 8, and this flight needs 9.")
    expect tab.attribute("24 s: 8 pairs, no estimate", "aria-pressed") == "true"
  })
}

test "the timeline puts each sighting at its time, and joins just the pairs" with test_tabs {
  play(() => {
    tab = finished_crew().eve.open_tab("/flights/1")
    expect tab.texts(css(".axis text")).join(" ") == "07:00 07:10 07:20 07:30 07:40 07:50 08:00"
    expect tab.count(css(".timeline .pair")) == 8 and tab.count(css(".timeline circle")) == 23
    expect tab.count(css(".alone .seat-front")) == 4 and tab.count(css(".alone .seat-rear")) == 3

    eland = css("[aria-label='Eland sightings'] .seat-front")
    expect tab.attribute(eland, "cx") == "75%" and tab.attribute(eland, "cy") == "16"
    pair = css("[aria-label='Wildebeest sightings'] .pair")
    expect tab.attribute(pair, "x1") == "33.3%" and tab.attribute(pair, "x2") == "32.9%"
  })
}

test "a sighting outside the flight's times widens the timeline" with test_tabs {
  play(() => {
    eve = finished_crew(anns: [seen("06:00", "Zebra")], bos: [seen("10:00", "Zebra")]).eve
    tab = eve.open_tab("/flights/1")
    expect tab.attribute(css("circle.seat-front"), "cx") == "0%"
    expect tab.attribute(css("circle.seat-rear"), "cx") == "100%"
  })
}

test "the list of flights uses each one's saved tolerance" with test_tabs {
  play(() => {
    eve = finished_crew().eve
    _ = eve.send(Server.results.set_method(1, first_edit(tolerance: 5)))
    expect cells(eve.open_tab("/"), "Flights")[0].ends_with("| 16 | 19")
  })
}

// ## Searching both logs

// The rows of the table of herds that this search finds.
fn search(tab: BrowserTab, words: Str) -> List<Text> {
  tab.type("Search", words)
  wait(1s)
  cells(tab, "Herds").filter(row => row.contains(" at "))
}

test "a herd is found by either observer's time as typed, or either's size" with test_tabs {
  play(() => {
    eve = finished_crew(
      anns: [seen("07:04:00", "Zebra", 135), seen("07:20:00", "Zebra", 1_200)],
      bos: [seen("07:04:05", "Zebra", 140), seen("07:30:00", "Zebra", 66)],
    ).eve
    tab = eve.open_tab("/flights/1")
    pair = "07:04:00 | Zebra | Both | 135 at 07:04:00 | 140 at 07:04:05 | 5"
    anns = "07:20:00 | Zebra | Only Ann | 1,200 at 07:20:00 | — | "
    bos = "07:30:00 | Zebra | Only Bo | — | 66 at 07:30:00 | "
    for words in ["07:04:00", "07:04:05", "135", "140"] { expect search(tab, words) == [pair] }
    for words in ["1200", "1,200"] { expect search(tab, words) == [anns] }
    expect search(tab, "66") == [bos] and search(tab, "Zebra") == [pair, anns, bos]

    correct_watch(eve, 10)
    corrected = eve.open_tab("/flights/1")
    expect search(corrected, "07:04:05") == [pair] and search(corrected, "07:03:55").is_empty()
  })
}

type Second = Int where 0 <= it <= 59
type ShortLog = List<(sighting.HerdSize, Second)> where 1 <= it.size <= 2

test "whatever a herd's row shows finds just the rows that show it, with or without commas" (
  anns: ShortLog,
  bos: ShortLog,
  is_corrected: Bool,
) with test_tabs {
  set_time_limit(2m)
  play(() => {
    logs = [anns, bos].map(log => zebra_log(log.map(((size, second)) => (size, Int(second)))))
    eve = finished_crew(anns: logs[0], bos: logs[1]).eve
    if is_corrected { correct_watch(eve, 10) }
    tab = eve.open_tab("/flights/1")
    rows = cells(tab, "Herds")
    shown = rows.join(" ").words().list().filter(word => word is not "|" | "—")
    for word in Set.of(shown.flat_map(word => [Text(word), word.replace(",", "")])) {
      expect search(tab, word)
        == rows.filter(row => row.contains(word) or row.replace(",", "").contains(word))
    }
  })
}

// ## The example in README.md

const front_lines = """
  07:02:10 Zebra 14
  07:05:30 Zebra 6
  07:09:00 Zebra 22
  07:14:45 Zebra 9
  07:18:20 Zebra 3
  07:23:05 Zebra 31
  07:29:40 Zebra 12
  07:34:15 Zebra 2
  07:41:00 Zebra 18
  07:47:30 Zebra 5
  07:55:10 Zebra 40
  """

const rear_lines = """
  07:02:14 Zebra 15
  07:09:06 Zebra 20
  07:11:30 Zebra 4
  07:14:41 Zebra 9
  07:23:12 Zebra 33
  07:26:50 Zebra 2
  07:29:43 Zebra 12
  07:41:09 Zebra 17
  07:51:20 Zebra 7
  07:55:02 Zebra 38
  """

test "the two logs in README.md give the figures that it says" with test_tabs {
  play(() => {
    Crew { eve, ann, bo, .. } = crew()
    for (observer, lines) in [(ann, front_lines), (bo, rear_lines)] {
      tab = observer.open_tab("/flights/1")
      tab.click("Paste many")
      tab.type("One sighting to a line", lines)
      for button in ["Add them", "Seal my log", "Seal it"] { tab.click(button) }
    }

    expect eve.open_tab("/flights/1").texts(css(".figures dd")).chunks(2).map(it => it.join(" | "))
      == [
        "16 | 95% range 14 to 23",
        "2 | beyond the 14 seen",
        "70% | saw 7 of Bo's 10",
        "64% | saw 7 of Ann's 11",
      ]
  })
}
