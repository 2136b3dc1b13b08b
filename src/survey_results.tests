import calls { Edit }
import test_tabs { BrowserTab, css }
import server/scenarios { TestClient, wait }
import ../share/method { MinShared }
import ../share/plan { Plan, Seat, Species, StripName }
import ../share/sighting { Herd, seen }
import ../share/survey { SurveyName }
import ./account { signed_in }
import ./comparison { Outcome }
import ./flights
import ./helpers {
  cells, change_plan, dry_season, first_edit, hand_in_from, plan_flight, seal_log, survey_of,
  surveyed,
}
import ./main { play }
import ./planning
import ./results
import ./samples { herds_of, sample, sixty_kinds }
import ./surveys

with scenarios

fn season_for(eve: TestClient) -> SurveyResults { eve.send(Server.survey_results.of_survey(1)) }

fn with_fewest(eve: TestClient, min_shared: MinShared) -> SurveyResults {
  was = season_for(eve).settings
  _ = eve.send(Server.surveys.change(1, Edit.of(was, SurveySettings { ..was, min_shared })))
  season_for(eve)
}

fn herds_text(outcome: Outcome) -> Text {
  found = outcome.estimate else return "{outcome.tally.distinct()} herds"
  range = found.range else panic("each observer missed some")
  "{outcome.tally.distinct()} of {found.herds} herds ({range.low} to {range.high})"
}

fn species_texts(found: SurveyResults) -> List<Text> {
  found.pooled.by_species.map(it => {
    start: Text = "{it.species}: {herds_text(it.outcome)}, {it.animals_seen}"
    Text(match (it.estimated_animals, it.density) {
      (none, none) => "{start} animals"
      (some(all), some(:known(density))) => "{start} of {all} animals, {density}"
      (some(all), some(:needs_area([id]))) => "{start} of {all} animals, no area on {id}"
      else => panic("no test here expects that")
    })
  })
}

fn observer_texts(found: SurveyResults) -> List<Text> {
  List.filled_by(found.observer_names.size, i => {
    it = found.pooled.observers[i]
    Text(
      "{found.observer_names[i]} {it.shared} of {it.partners_herds}{it.rate.map(rate => ", {rate}%") else ""}"
    )
  })
}

test "two flights with no estimate of their own have one together, by the survey's fewest" {
  play(() => {
    eve = dry_season()
    expect eve.send(Server.flights.list()).all(it => it.outcome?.estimate is none)
    found = season_for(eve)
    expect found.pooled.outcome.tally == Tally { shared: 9, front_only: 5, rear_only: 5 }
    expect herds_text(found.pooled.outcome) == "19 of 22 herds (19 to 31)"
    expect species_texts(found) == [
      "Zebra: 18 of 21 herds (18 to 31), 149 of 158 animals, 6.32",
      "Eland: 1 herds, 7 animals",
      "Giraffe: 0 herds, 0 animals",
    ]
    expect observer_texts(found) == ["Ann 5 of 7", "Bo 9 of 15, 60%", "Cy 4 of 6"]
    expect observer_texts(with_fewest(eve, 4))
      == ["Ann 5 of 7, 71%", "Bo 9 of 15, 60%", "Cy 4 of 6, 67%"]

    at_nine = with_fewest(eve, 9)
    expect at_nine.pooled.outcome == found.pooled.outcome
    expect species_texts(at_nine)[0] == "Zebra: 18 herds, 149 animals"
    expect with_fewest(eve, 10).pooled.outcome.estimate is none
  })
}

test "a flight adds nothing until both of its logs are sealed" {
  play(() => {
    (eve, third) = (dry_season(), sample(3))
    before = season_for(eve).pooled
    plan_flight(eve, third)
    eve.send(Server.surveys.add_flight(1, 3))
    hand_in_from(third, :front)
    expect season_for(eve).pooled == before and season_for(eve).flights[2].tally is none

    hand_in_from(third, :rear)
    found = season_for(eve)
    expect herds_text(found.pooled.outcome) == "29 of 32 herds (29 to 42)"
    expect species_texts(found)[..2] == [
      "Zebra: 18 of 21 herds (18 to 31), 149 of 158 animals, 6.32",
      "Eland: 11 of 12 herds (11 to 16), 31 of 33 animals, 2.20",
    ]
    expect observer_texts(found) == ["Ann 11 of 15, 73%", "Bo 15 of 23, 65%", "Cy 4 of 6"]
  })
}

test "a waiting flight adds no area, species or observer, even for an ecologist who is on it" {
  play(() => {
    eve = dry_season()
    before = season_for(eve).pooled
    waiting = PairedFlight {
      id: 3,
      plan: Plan { ..sample(3).plan, front_id: "Eve" },
      species: ["Zebra", "Oryx"],
      herds: herds_of([(:both, 9, 5, "Zebra")]),
    }

    plan_flight(eve, waiting)
    eve.send(Server.surveys.add_flight(1, 3))
    hand_in_from(waiting, each(Seat.front, Seat.rear))
    expect season_for(eve).pooled == before and season_for(eve).flights[2].tally is none
  })
}

test "a survey follows a flight's saved tolerance, and not one that's being tried" {
  play(() => {
    eve = dry_season()
    before = season_for(eve)
    expect eve.send(Server.results.of_flight(1, 60))?.outcome.tally.shared == 6
    expect season_for(eve) == before

    _ = eve.send(Server.results.set_method(1, first_edit(tolerance: 60)))
    found = season_for(eve)
    expect found.pooled.outcome.tally.shared == 10
    expect herds_text(found.pooled.outcome) == "18 of 19 herds (18 to 27)"
    expect species_texts(found)[0].ends_with("146 of 152 animals, 6.08")
  })
}

test "a survey follows a flight's area, and still counts one that's changed and archived" {
  play(() => {
    eve = dry_season()
    change_plan(eve, 2, plan => Plan { ..plan, area: none })
    expect species_texts(season_for(eve))[0].ends_with("158 animals, no area on 2")
    change_plan(eve, 2, plan => Plan { ..plan, area: 12.25 })
    before = season_for(eve)
    expect species_texts(before)[0].ends_with("158 animals, 7.10")
    expect not before.flights[1].is_changed_after_sealing

    change_plan(eve, 2, plan => Plan { ..plan, strip: "Ndutu" })
    eve.send(Server.planning.set_archived(2, true))
    found = season_for(eve)
    expect found.pooled == before.pooled
    expect found.flights.map(it => (it.is_archived, it.is_changed_after_sealing))
      == [(false, false), (true, true)]
  })
}

test "a finished flight can't be given a species, which would lower its density" {
  play(() => {
    plan = sample(1).plan
    eve = surveyed([
      PairedFlight { id: 1, plan, species: ["Eland"], herds: herds_of([(:both, 10, 10, "Eland")]) },
    ])
    plan_flight(eve, PairedFlight { id: 2, plan, species: ["Lion"], herds: [] })
    for name in ["Ann", "Bo"] { seal_log(signed_in(name), id: 2) }
    eve.send(Server.surveys.add_flight(1, 2))
    expect season_for(eve).pooled.by_species[0].density == :known(10.00)
    expect eve.send(Server.planning.add_species(2, "Eland")) fails e and e.kind is :invalid
    expect season_for(eve).pooled.by_species[0].density == :known(10.00)
  })
}

test "two flights with different apostrophes give one row" with test_tabs {
  play(() => {
    names: [Species] = ["Grant's gazelle", "Grant’s gazelle"]
    eve = surveyed(List.filled_by(2, i => PairedFlight {
      id: i + 1,
      plan: sample(1).plan,
      species: [names[i]],
      herds: herds_of([(:both, 5, 10, names[i])]),
    }))

    expect cells(eve.open_tab("/surveys/1"), "Species")
      == ["Grant's gazelle | 10 | 10 | 10 |  | 100 | 100 | 5.00"]
  })
}

test "a flight that's removed takes its herds and its spellings with it" {
  play(() => {
    eve = dry_season()
    eve.send(Server.surveys.remove_flight(1, 1))
    expect species_texts(season_for(eve))
      == ["zebra: 9 herds, 93 animals", "Giraffe: 0 herds, 0 animals"]
  })
}

test "two observers who have the same name keep a row each" {
  play(() => {
    eve = dry_season()
    _ = signed_in("Cy").send(Server.account.rename(Edit.of("Cy", "Ann")))
    expect observer_texts(season_for(eve)) == ["Ann 5 of 7", "Bo 9 of 15, 60%", "Ann 4 of 6"]
  })
}

// ## Through the page

test "a survey's page shows its figures, its observers and its flights" with test_tabs {
  play(() => {
    tab = dry_season().open_tab("/surveys/1")
    expect tab.texts(css(".stats dt, .stats dd")).join(" | ")
      == "Estimated herds | 22 | 95% range 19 to 31 | Shared | 9 | Front only | 5 | Rear only | 5"
    expect cells(tab, "Species") == [
      "Zebra | 8 | 18 | 21 | 18 to 31 | 149 | 158 | 6.32",
      "Eland | 1 | 1 | Too few shared |  | 7 |  | ",
      "Giraffe | 0 | 0 | Too few shared |  | 0 |  | ",
    ]
    expect cells(tab, "Observers")
      == ["Ann | 5 of 7 | Too few shared", "Bo | 9 of 15 | 60%", "Cy | 4 of 6 | Too few shared"]
    expect cells(tab, "Flights") == [
      "Naabi Plain | 1 | Mar 1, 2027 | 20 s | 0 s | 10.00 km² | 5 | 3 | 2 | Counted",
      "Gol | 2 | Mar 1, 2027 | 20 s | 0 s | 15.00 km² | 4 | 2 | 3 | Counted",
    ]
    for caution in [
      "cover only the strips",
      "were flown alike",
      "too few herds if some are harder",
    ] {
      expect tab.has_text(css("main"), caution)
    }

    expect tab.attribute("Download CSV", "href") == "/downloads/surveys/1"
    tab.click("Gol")
    expect tab.address() == "/flights/2"
  })
}

test "an open survey follows its flights, and marks them" with test_tabs {
  play(() => {
    eve = dry_season()
    tab = eve.open_tab("/surveys/1")
    plan_flight(eve, sample(3))
    eve.send(Server.surveys.add_flight(1, 3))
    change_plan(eve, 2, plan => Plan { ..plan, strip: "Ndutu", area: none })
    eve.send(Server.planning.set_archived(2, true))
    wait(3s)
    expect tab.is_visible("2 flights counted · 1 waiting")
    expect cells(tab, "Species")[0].ends_with("158 | No area for flight 2")
    expect cells(tab, "Flights")[1..] == [
      "Ndutu | 2 | Mar 1, 2027 | 20 s | 0 s | Not given | 4 | 2 | 3 | Counted Archived Changed after sealing",
      "Moru | 3 | Mar 1, 2027 | 20 s | 0 s | 5.00 km² |  |  |  | Waiting",
    ]

    change_plan(eve, 1, plan => Plan { ..plan, area: none })
    wait(3s)
    expect cells(tab, "Species")[0].ends_with("158 | No area for flights 1 and 2")
  })
}

test "a survey with no flights has no estimate and no rows" with test_tabs {
  play(() => {
    tab = surveyed([]).open_tab("/surveys/1")
    expect tab.texts(css(".stats dd")) == ["0", "0", "0"]
    expect tab.has_text(css(".alert"), "The counted flights have 0, and this survey needs 7.")
    expect ["Species", "Observers", "Flights"].flat_map(label => cells(tab, label)).is_empty()
    expect tab.is_visible("This survey has no flights yet.")
  })
}

test "a flight shows all of its 60 species at once, and its survey 25 to a page" with test_tabs {
  play(() => {
    species = sixty_kinds()
    herds = species.map(name => Herd.both(seen("07:10", name, 5), seen("07:10", name, 5)))
    tab = surveyed([PairedFlight { ..sample(1), species, herds }]).open_tab("/flights/1")
    expect species_in(tab) == species
    tab.visit("/surveys/1")
    expect species_in(tab) == species[..25]
    tab.click("Next page")
    expect species_in(tab) == species[25..50]
  })
}

fn species_in(tab: BrowserTab) -> List<Species> {
  cells(tab, "Species").map(row => Species(row.cut_text(" | ").0))
}

test "a survey's page fits on a phone, even with the longest names" with test_tabs {
  play(() => {
    (long, species) = ("W".repeat(80), Species("W".repeat(40)))
    herds =
      herds_of([(:both, 7, 100_000, species), (:front, 4, 9, species), (:rear, 4, 9, species)])
    eve = surveyed([PairedFlight { ..sample(1), species: [species], herds }])
    change_plan(eve, 1, plan => Plan { ..plan, strip: StripName(long) })
    tab = eve.open_tab("/surveys/{survey_of(eve, SurveyName(long), [1])}")
    expect cells(tab, "Species")[0].ends_with("700,072 | 700,090 | 70,009.00")
    tab.resize(360, 800)
    expect tab.bounding_boxes(css("main h1, main dd, main td, main a"))
      .all(box => box.x + box.width <= 360.0)
  })
}
