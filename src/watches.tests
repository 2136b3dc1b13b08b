import calls { Edit }
import tasks
import test_tabs { BrowserTab, css }
import server/scenarios { TestClient, kill, start, wait }
import ../share/clock_time { clock }
import ../share/method { Method }
import ../share/plan { Plan }
import ../share/sighting { seen }
import ./account { joined }
import ./flights
import ./helpers {
  Crew, cells, change_plan, correct_watch, crew, finished_crew, first_edit, lines_at, offer_seat,
  record_for, results_for, seal_log, survey_of, type_in,
}
import ./main { play }
import ./people { invited }
import ./planning
import ./results
import ./samples { zebras }
import ./state { UserName }

with scenarios

// They share eight herds, and Bo's watch was 40 seconds ahead.
fn fast_watch_crew() -> Crew {
  finished_crew(
    anns: zebras(from: "07:00:00", apart: 120),
    bos: zebras(from: "07:04:40", apart: 120),
  )
}

fn method_of(person: TestClient) -> Method { person.send(Server.flights.one(1)).method }

// The seconds apart of each pair, as the table of herds shows them.
fn gaps_in(tab: BrowserTab) -> List<Text> {
  cells(tab, "Herds")
    .filter(row => row.contains("| Both |"))
    .map(row => Text(row.split_text(" | ").list()[5]))
}

test "sightings pair if their corrected times are within the tolerance" with test_tabs {
  play(() => {
    eve = fast_watch_crew().eve
    corrections: [(WatchCorrection, Size, Str)] = [
      (0, 0, ""), (40, 8, "0"), (20, 8, "20"), (60, 8, "20"), (19, 0, ""), (61, 0, ""),
      (-40, 0, ""), (-80, 7, "0"), (280, 10, "0"), (281, 10, "1"), (3_600, 0, ""), (-3_600, 0, ""),
    ]
    for (correction, pairs, gap) in corrections {
      correct_watch(eve, correction)
      expect gaps_in(eve.open_tab("/flights/1")) == List.filled(pairs, Text(gap))

      outcome = results_for(eve).outcome
      expect outcome.tally.shared == pairs and outcome.tally.distinct() == 20 - pairs
      expect eve.send(Server.flights.list())[0].outcome == outcome
      expect eve.send(Server.results.trials(1)).first_where(it => it.tolerance == 20)?.outcome
        == outcome
    }
  })
}

test "only an ecologist sets the correction, which she can on an archived flight too" {
  play(() => {
    Crew { eve, ann, bo, .. } = crew()
    eve.send(Server.planning.set_archived(1, each(false, true)))
    for observer in [ann, copy bo] {
      expect correct_watch(observer, 40) fails e and e.kind is :forbidden
    }

    expect method_of(bo).watch_correction == 0
    correct_watch(eve, 40)
    expect method_of(bo).watch_correction == 40
  })
}

test "a tolerance is tried and saved with the same correction" with test_tabs {
  play(() => {
    eve = fast_watch_crew().eve
    correct_watch(eve, 40)
    tab = eve.open_tab("/flights/1")
    tab.click("5 s: 8 pairs, 12 herds")
    expect gaps_in(tab).size == 8 and tab.count(css(".trial")) == 1
    tab.click("Save 5 s")
    expect gaps_in(tab).size == 8 and tab.count(css(".trial")) == 0
    expect method_of(eve) == Method { tolerance: 5, watch_correction: 40 }
  })
}

// ## Setting it on the page

const field = "Seconds that Bo's watch was ahead of Ann's"

test "an ecologist types a correction, even before any sighting" with test_tabs {
  play(() => {
    Crew { eve, bo, .. } = crew()
    expect not bo.open_tab("/flights/1").is_visible("Watch correction: 0 s")
    (typed, saved, shown) =
      each(("40", 40, "40"), ("-3600", -3_600, "-3,600"), ("3600", 3_600, "3,600"))
    tab = eve.open_tab("/flights/1")
    tab.click("Watch correction: 0 s")
    tab.type(field, typed)
    tab.click("Save")
    expect tab.is_visible("Watch correction: {shown} s") and not tab.is_visible(field)
    expect method_of(bo).watch_correction == saved
  })
}

test "a correction that's out of range, or isn't whole, is refused" with test_tabs {
  play(() => {
    eve = crew().eve
    tab = eve.open_tab("/flights/1")
    tab.click("Watch correction: 0 s")
    (typed, message) = each(
      ("3601", "Choose a correction from -3,600 to 3,600 seconds."),
      ("-3601", "Choose a correction from -3,600 to 3,600 seconds."),
      ("1.5", "whole number"),
    )
    tab.type(field, typed)
    tab.click("Save")
    expect tab.has_text(css("form"), message)
    expect method_of(eve) == Method {}
  })
}

test "the sentence and the dialog fit on a phone, even with the longest name" with test_tabs {
  play(() => {
    Crew { eve, bo, .. } = crew()
    _ = bo.send(Server.account.rename(Edit.of("Bo", UserName("W".repeat(100)))))
    correct_watch(eve, -3_600)
    tab = eve.open_tab("/flights/1")
    tab.resize(360, 800)
    expect not tab.overflows_horizontally(css(".watches"))
    tab.click("Watch correction: -3,600 s")
    expect not tab.overflows_horizontally(css("dialog form"))
  })
}

test "a correction isn't saved over another that she hasn't seen" with test_tabs {
  play(() => {
    (eve, (flo, _)) = (crew().eve, invited("Flo", :ecologist))
    tab = start_correcting(eve)
    Timing.all[each(0..4)].save(tab, () => correct_watch(flo, 25))
    expect method_of(eve).watch_correction == 25 and not is_told_of_new_crew(tab)
  })
}

test "a dialog that was already open doesn't undo another ecologist's save" with test_tabs {
  play(() => {
    (eve, (flo, _)) = (fast_watch_crew().eve, invited("Flo", :ecologist))
    (eves, flos) = (eve.open_tab("/flights/1"), flo.open_tab("/flights/1"))
    eves.click("Tolerance: 20 s")
    eves.type("Time tolerance in seconds", "5")
    flos.click("Watch correction: 0 s")
    flos.type(field, "40")
    (first, second) = each((eves, flos), (flos, eves))
    first.click("Save")
    wait(3s)
    second.click("Save")
    expect method_of(eve) == Method { tolerance: 5, watch_correction: 40 }
  })
}

// ## The sentence about watches

fn notices(tab: BrowserTab) -> List<Text> { tab.texts(css(".watches")) }

fn figures(tab: BrowserTab) -> Text { tab.texts(css(".figures dd")).join(" | ") }

test "a correction gives an estimate, which all the flight's people see, and 0 undoes it"
    with test_tabs {
  play(() => {
    Crew { eve, ann, bo, .. } = fast_watch_crew()
    (at_first, sheet) = (eve.open_tab("/flights/1"), lines_at(eve, "1"))
    expect notices(at_first).is_empty() and at_first.has_text(css(".too-few"), "shared 0,")
    (found, screen) = (results_for(eve), at_first.screen())

    correct_watch(eve, 40)
    if each(false, true) {
      kill()
      start([])
    }

    for person in [copy eve, ann, bo] {
      tab = person.open_tab("/flights/1")
      expect notices(tab) == [
        "Bo's watch was 40 s ahead of Ann's. Sightings moved: 10. Outside the flight's times: 0.",
      ]
      expect figures(tab)
        == "12 | 95% range 12 to 17 | 0 | beyond the 12 seen | 80% | saw 8 of Bo's 10 | 80% | saw 8 of Ann's 10"
      expect tab.is_visible("0 s: 8 pairs, 12 herds")
      expect cells(tab, "Herds")[2]
        == "07:04:00 | Zebra | Both | 10 at 07:04:00 | 10 at 07:04:40 | 0"
      expect cells(person.open_tab("/"), "Flights")[0].ends_with("| 12 | 12")
      expect record_for(person).is_empty()
    }

    correct_watch(eve, 0)
    expect results_for(eve) == found and lines_at(eve, "1") == sheet
    expect eve.open_tab("/flights/1").screen() == screen
  })
}

test "a watch that was behind says so" with test_tabs {
  play(() => {
    eve = fast_watch_crew().eve
    correct_watch(eve, -80)
    tab = eve.open_tab("/flights/1")
    expect notices(tab)
      == ["Bo's watch was 80 s behind Ann's. Sightings moved: 10. Outside the flight's times: 0."]
    expect figures(tab).starts_with("14 | 95% range 13 to 21")
  })
}

test "a corrected time at the flight's very start or end isn't outside it" with test_tabs {
  play(() => {
    eve = fast_watch_crew().eve
    tab = eve.open_tab("/flights/1")
    counts: [(WatchCorrection, Int)] = [
      (280, 0), (281, 1), (-2_240, 0), (-2_241, 1), (3_600, 10), (-3_600, 10),
    ]
    for (correction, outside) in counts {
      correct_watch(eve, correction)
      wait(3s)
      expect notices(tab)[0].ends_with("moved: 10. Outside the flight's times: {outside}.")
    }
  })
}

test "until both logs are sealed, only the rear observer is told what a correction moves"
    with test_tabs {
  play(() => {
    Crew { eve, ann, bo, .. } = crew()
    correct_watch(eve, 40)
    (bos, others) =
      (bo.open_tab("/flights/1"), [eve.open_tab("/flights/1"), ann.open_tab("/flights/1")])
    type_in(ann, [seen("07:30:00", "Zebra")])
    type_in(bo, [seen("07:00:39", "Zebra"), seen("07:30:40", "Zebra")])
    (first, second) = each((copy ann, copy bo), (copy bo, copy ann))
    seal_log(first)
    wait(3s)
    counted =
      "Bo's watch was 40 s ahead of Ann's. Sightings moved: 2. Outside the flight's times: 1."
    expect notices(bos) == [counted]
    for tab in others {
      expect notices(tab) == [
        "Bo's watch was 40 s ahead of Ann's. How many sightings that moves is shown once both logs are sealed.",
      ]
    }

    seal_log(second)
    wait(3s)
    for tab in others { expect notices(tab) == [counted] }
    expect joined("Cy").send(Server.watches.moved(1)) fails e and e.kind is :not_found
  })
}

// ## The timeline

test "the timeline draws each sighting at its corrected time, and labels it as typed"
    with test_tabs {
  play(() => {
    eve = finished_crew(anns: [seen("07:04:00", "Zebra")], bos: [seen("07:04:40", "Zebra")]).eve
    correct_watch(eve, 40)
    tab = eve.open_tab("/flights/1")
    for end in ["x1", "x2"] { expect tab.attribute(css(".timeline .pair"), end) == "6.7%" }
    for seat in ["front", "rear"] {
      expect tab.attribute(css("circle.seat-{seat}"), "cx") == "6.7%"
    }

    expect tab.name_of(css("circle.seat-rear")) == "Bo: 10 at 07:04:40"
    expect tab.is_visible("Bo, below, at corrected times")
  })
}

test "a sighting that's corrected to before midnight pairs, and is shown as typed" with test_tabs {
  play(() => {
    anns = [seen("00:00:00", "Zebra"), seen("23:59:40", "Zebra")]
    eve = finished_crew(anns: anns, bos: [seen("00:00:10", "Zebra")]).eve
    change_plan(eve, 1, plan => Plan { ..plan, starts: clock("00:00"), ends: clock("01:00") })
    correct_watch(eve, 30)
    expect cells(eve.open_tab("/flights/1"), "Herds") == [
      "00:00:00 | Zebra | Both | 10 at 00:00:00 | 10 at 00:00:10 | 20",
      "23:59:40 | Zebra | Only Ann | 10 at 23:59:40 | — | ",
    ]

    correct_watch(eve, 31)
    tab = eve.open_tab("/flights/1")
    expect cells(tab, "Herds").size == 3 and gaps_in(tab).is_empty()
    expect tab.count(css(".alone circle")) == 3
    expect tab.attribute(css("circle.seat-rear"), "cx") == "0%"
  })
}

test "the timeline runs on past either midnight" with test_tabs {
  play(() => {
    (typed, starts, ends, correction, place) = each(
      ("00:00", "00:00", "00:30", WatchCorrection(3_600), "0%"),
      ("23:30", "23:00", "23:30", WatchCorrection(-3_600), "100%"),
    )
    eve = finished_crew(anns: [], bos: [seen(typed, "Zebra")]).eve
    change_plan(eve, 1, plan => Plan { ..plan, starts: clock(starts), ends: clock(ends) })
    correct_watch(eve, correction)
    tab = eve.open_tab("/flights/1")
    expect tab.attribute(css("circle.seat-rear"), "cx") == place
    expect tab.texts(css(".axis text")).join(" ") == "23:00 23:15 23:30 23:45 00:00 00:15 00:30"
  })
}

// ## Surveys and downloads

test "a survey and both downloads follow the saved correction" with test_tabs {
  play(() => {
    eve = fast_watch_crew().eve
    change_plan(eve, 1, plan => Plan { ..plan, area: 10 })
    tab = eve.open_tab("/surveys/{survey_of(eve, "Dry season", [1])}")
    expect cells(tab, "Species")[0] == "Zebra | 0 | 20 | Too few shared |  | 200 |  | "
    correct_watch(eve, 40)
    wait(3s)
    expect cells(tab, "Species")[0] == "Zebra | 8 | 12 | 12 | 12 to 17 | 120 | 120 | 12.00"
    expect cells(tab, "Flights")
      == ["Naabi Plain | 1 | Mar 1, 2027 | 20 s | 40 s | 10.00 km² | 8 | 2 | 2 | Counted"]

    (own, stacked) = (lines_at(eve, "1"), lines_at(eve, "surveys/1"))
    expect own[0].ends_with("|changed_after_sealing|watch_correction_seconds")
    expect stacked[0].ends_with("|changed_after_sealing|watch_correction_seconds|area_km2")
    expect own.size == 13 and own[1..].all(line => line.ends_with("|no|40"))
    expect stacked.size == 13 and stacked[1..].all(line => line.ends_with("|no|40|10.00"))
  })
}

test "a negative correction is downloaded as a plain number" {
  play(() => {
    eve = fast_watch_crew().eve
    correct_watch(eve, -80)
    lines = lines_at(eve, "1")  // This would keep a ' that marked the cell as text.
    expect lines.size == 14 and lines[1..].all(line => line.ends_with("|no|-80"))
  })
}

test "the table and the sheet show, and are in order of, the times as typed" with test_tabs {
  play(() => {
    // Bo's Eland was really the first herd of all.
    anns = [seen("07:04:00", "Zebra"), seen("07:04:10", "Wildebeest")]
    eve = finished_crew(anns: anns, bos: [seen("07:04:20", "Eland"), seen("07:04:40", "Zebra")]).eve
    correct_watch(eve, 40)
    expect cells(eve.open_tab("/flights/1"), "Herds") == [
      "07:04:00 | Zebra | Both | 10 at 07:04:00 | 10 at 07:04:40 | 0",
      "07:04:10 | Wildebeest | Only Ann | 10 at 07:04:10 | — | ",
      "07:04:20 | Eland | Only Bo | — | 10 at 07:04:20 | ",
    ]
    expect lines_at(eve, "1")[1..] == [
      "Naabi Plain|2027-03-01|20|Zebra|Ann|07:04:00|10|Bo|07:04:40|10|no|40",
      "Naabi Plain|2027-03-01|20|Wildebeest|Ann|07:04:10|10|Bo|||no|40",
      "Naabi Plain|2027-03-01|20|Eland|Ann|||Bo|07:04:20|10|no|40",
    ]
  })
}

// ## When an observer is replaced

test "the correction returns to 0 when either observer is replaced, and nothing else does" {
  play(() => {
    (Crew { eve, plan, .. }, (_, cy_id)) = (crew(), invited("Cy"))
    strict = Method { tolerance: 5, min_shared: 9 }
    _ = eve.send(Server.results.set_method(1, first_edit(tolerance: 5, min_shared: 9)))
    correct_watch(eve, 40)
    change_plan(eve, 1, it => Plan { ..it, strip: "Ndutu", ends: clock("09:00"), area: 3 })
    expect method_of(eve).watch_correction == 40

    (front_id, rear_id) =
      each((plan.front_id, cy_id), (cy_id, plan.rear_id), (plan.rear_id, plan.front_id))
    change_plan(eve, 1, it => Plan { ..it, front_id, rear_id })
    expect method_of(eve) == strict
    change_plan(eve, 1, _ => plan)
    expect method_of(eve) == strict
  })
}

test "after a seal, a replacement that's refused keeps the correction" {
  play(() => {
    (Crew { eve, ann, bo, .. }, (_, cy_id)) = (crew(), invited("Cy"))
    seal_log(ann)
    correct_watch(eve, 40)
    expect change_plan(eve, 1, it => Plan { ..it, rear_id: cy_id }) fails e and e.kind is :invalid
    expect method_of(eve).watch_correction == 40
    offer_seat(bo)
    change_plan(eve, 1, it => Plan { ..it, rear_id: cy_id })
    expect method_of(eve).watch_correction == 0
  })
}

test "a save that races with a replacement doesn't hand the old correction to the new observer" {
  play(() => {
    (Crew { eve, plan, .. }, (flo, _), (_, cy_id)) =
      (crew(), invited("Flo", :ecologist), invited("Cy"))
    was: WatchCorrection = each(0, 40)
    correct_watch(eve, was)
    widening = Server.results.set_method(1, first_edit(tolerance: 30))
    correcting = Server.watches.set_correction(1, plan.observers(), Edit.of(was, 50))
    replacing = Server.planning.change(1, Edit.of(plan, Plan { ..plan, rear_id: cy_id }))
    simulate(only: [], () => {
      statuses = tasks.map_index(3, i => match i {
        0 => eve.post_call(widening).status()
        1 => eve.post_call(correcting).status()
        else => flo.post_call(replacing).status()
      })

      expect statuses is [200, 200 | 400, 200]
      expect method_of(eve) == Method { tolerance: 30 }
    })
  })
}

// ## When the observers change while a dialog is open

fn swap_seats(eve: TestClient) {
  change_plan(eve, 1, it => Plan { ..it, front_id: it.rear_id, rear_id: it.front_id })
}

fn start_correcting(eve: TestClient) -> BrowserTab {
  tab = eve.open_tab("/flights/1")
  tab.click("Watch correction: {method_of(eve).watch_correction} s")
  tab.type(field, "40")
  tab
}

fn start_tightening(eve: TestClient) -> BrowserTab {
  tab = eve.open_tab("/flights/1")
  tab.click("Tolerance: 20 s")
  tab.type("Time tolerance in seconds", "5")
  tab.type("Fewest shared sightings for an estimate", "9")
  tab
}

fn is_told_of_new_crew(tab: BrowserTab) -> Bool {
  tab.screen().contains("The observers have changed")
}

test "a correction for Bo's watch isn't saved for Cy, who can then be given his own"
    with test_tabs {
  play(() => {
    (eve, (_, cy_id)) = (crew().eve, invited("Cy"))
    tab = start_correcting(eve)
    change_plan(eve, 1, it => Plan { ..it, rear_id: cy_id })
    wait(3s)
    tab.click("Save")
    expect method_of(eve).watch_correction == 0 and is_told_of_new_crew(tab)

    tab.click("Cancel")
    tab.click("Watch correction: 0 s")
    tab.type("Seconds that Cy's watch was ahead of Ann's", "15")
    tab.click("Save")
    expect notices(tab)[0].starts_with("Cy's watch was 15 s ahead of Ann's.")
  })
}

test "a correction that arrives after the seats were swapped is refused" with test_tabs {
  play(() => {
    eve = crew().eve
    tab = start_correcting(eve)
    tab.set_network(:offline)
    tab.click("Save")
    swap_seats(eve)
    tab.set_network(:ok)
    wait(10s)
    expect method_of(eve).watch_correction == 0 and is_told_of_new_crew(tab)
  })
}

test "a correction is saved if only the strip's name has changed" with test_tabs {
  play(() => {
    eve = crew().eve
    tab = start_correcting(eve)
    change_plan(eve, 1, it => Plan { ..it, strip: "Ndutu" })
    wait(3s)
    tab.click("Save")
    expect method_of(eve).watch_correction == 40
  })
}

test "a swap of seats doesn't stop a tolerance, even if it ends a correction" with test_tabs {
  play(() => {
    eve = crew().eve
    correct_watch(eve, 40)
    tab = start_tightening(eve)
    swap_seats(eve)
    wait(3s)
    tab.click("Save")
    expect method_of(eve) == Method { tolerance: 5, min_shared: 9 }
  })
}

// Who is in front and at the rear, out of Ann, Bo and Cy.
table Seating | front: Size | rear: Size {
  ann_bo      | 0           | 1
  bo_ann      | 1           | 0
  ann_cy      | 0           | 2
  cy_bo       | 2           | 1
  cy_ann      | 2           | 0
}

type Seatings = List<Seating> where it.size <= 3

// When the seats change. The page may or may not have heard of it by the time that it saves.
type Timing = well_before_save | just_before_save | while_offline | while_in_transit

// Presses Save, with `change` made at that point.
fn Timing.save(self, tab: BrowserTab, change: fn()) {
  match self {
    :well_before_save | :just_before_save => {
      change()
      if self is :well_before_save { wait(3s) }
      tab.click("Save")
    }
    :while_offline | :while_in_transit => {
      tab.set_network(if self is :while_offline { :offline } else { :late_request(5s) })
      tab.click("Save")
      change()
      tab.set_network(:ok)
    }
  }

  wait(10s)
}

test "whenever the seats change, a correction is only saved for its crew, and the rest always is" (
  seatings: Seatings,
  timing: Timing,
  had_correction: Bool,
  is_correcting: Bool,
) with test_tabs {
  set_time_limit(2m)
  play(() => {
    (Crew { eve, plan, .. }, (_, cy_id)) = (crew(), invited("Cy"))
    ids = [plan.front_id, plan.rear_id, cy_id]
    if had_correction { correct_watch(eve, 30) }
    tab = if is_correcting { start_correcting(eve) } else { start_tightening(eve) }
    timing.save(tab, () => {
      for it in seatings {
        change_plan(eve, 1, _ => Plan { ..plan, front_id: ids[it.front], rear_id: ids[it.rear] })
      }
    })

    has_new_crew = (seatings.last() else :ann_bo) != :ann_bo
    was_reset = had_correction and seatings.any(it => it != :ann_bo)
    expect is_told_of_new_crew(tab) == (is_correcting and has_new_crew)
    expect method_of(eve)
      == if not is_correcting {
        Method {
          tolerance: 5,
          min_shared: 9,
          watch_correction: if had_correction and not was_reset { 30 } else { 0 },
        }
      } else {
        // If her crew is back but their correction was reset, she's asked before it's saved over.
        Method { watch_correction: if has_new_crew or was_reset { 0 } else { 40 } }
      }
  })
}
