import calls { Edit }
import server/scenarios { TestClient, anonymous }
import ../share/plan { Plan }
import ./account { joined, signed_in }
import ./helpers {
  Crew, change_plan, column_at, crew, dry_season, finished_crew, hand_in, hand_in_from, lines_at,
  plan_flight, seal_log, survey_of,
}
import ./main { play }
import ./planning
import ./samples { anns_log, sample }
import ./surveys

with scenarios

test "the sheet has each distinct herd once, in order of time" {
  play(() => {
    rows = lines_at(finished_crew().eve, "1")
    expect rows.size == 16
      and rows[0].ends_with(
        "rear_observer|rear_time|rear_size|changed_after_sealing|watch_correction_seconds"
      )
    expect rows[8..12] == [
      "Naabi Plain|2027-03-01|20|Zebra|Ann|07:10:00|4|Bo|||no|0",
      "Naabi Plain|2027-03-01|20|Wildebeest|Ann|07:20:00|100|Bo|07:19:45|121|no|0",
      "Naabi Plain|2027-03-01|20|Wildebeest|Ann|07:30:00|60|Bo|||no|0",
      "Naabi Plain|2027-03-01|20|Wildebeest|Ann|||Bo|07:30:25|50|no|0",
    ]
  })
}

test "if both logs are empty, the sheet is just the row of headings" {
  play(() => {
    expect lines_at(finished_crew(anns: [], bos: []).eve, "1") == [
      "strip|date|tolerance_seconds|species|front_observer|front_time|front_size|rear_observer|rear_time|rear_size|changed_after_sealing|watch_correction_seconds",
    ]
  })
}

test "there's no sheet before the second seal, or for a stranger" {
  play(() => {
    Crew { eve, ann, bo, .. } = crew()
    hand_in(ann, anns_log())
    for person in [eve, ann, copy bo] { expect person.get("/downloads/1").status() == 409 }
    seal_log(bo)
    expect bo.get("/downloads/1").status() == 200
    expect joined("Cy").get("/downloads/1").status() == 404
    expect anonymous().get("/downloads/1").status() == 401
  })
}

// ## Of a survey

// A flight's own rows, as a survey's sheet should have them.
fn framed(eve: TestClient, id: Int, area: Str) -> List<Text> {
  lines_at(eve, "{id}")[1..].map(line => Text("{id}|{line}|{area}"))
}

test "a survey's sheet has its flights' own rows in order, between their numbers and areas" {
  play(() => {
    eve = dry_season()
    heading: List<Text> = ["flight|{lines_at(eve, "1")[0]}|area_km2"]
    (first, second) = (framed(eve, 1, "10.00"), framed(eve, 2, "15.00"))
    expect (first.size, second.size) == (10, 9)
    expect lines_at(eve, "surveys/1") == heading + first + second
    expect lines_at(eve, "surveys/{survey_of(eve, "Wet season", [])}") == heading

    change_plan(eve, 2, plan => Plan { ..plan, strip: "=Gol, north", area: none })
    eve.send(Server.planning.set_archived(2, true))
    expect lines_at(eve, "surveys/1") == heading + first + framed(eve, 2, "")
  })
}

test "a survey's sheet has nothing of a flight until both of its logs are sealed" {
  play(() => {
    eve = dry_season()
    before = lines_at(eve, "surveys/1")
    plan_flight(eve, sample(3))
    eve.send(Server.surveys.add_flight(1, 3))
    hand_in_from(sample(3), :front)
    expect lines_at(eve, "surveys/1") == before
    hand_in_from(sample(3), :rear)
    expect lines_at(eve, "surveys/1") == before + framed(eve, 3, "5.00")
  })
}

test "an observer is refused a survey's sheet just as if it didn't exist" {
  play(() => {
    (_, bo) = (dry_season(), signed_in("Bo"))
    (real, missing) = (bo.get("/downloads/surveys/1"), bo.get("/downloads/surveys/2"))
    expect real.status() == 404 and missing.status() == 404 and real.body == missing.body
    expect anonymous().get("/downloads/surveys/1").status() == 401
  })
}

test "each sheet is named by its number, and has the observers' current names" {
  play(() => {
    Crew { eve, bo, .. } = finished_crew()
    _ = survey_of(eve, "Dry season", [1])
    _ = bo.send(Server.account.rename(Edit.of("Bo", "Bob")))
    for (path, name) in [("1", "flight-1-herds.csv"), ("surveys/1", "survey-1-herds.csv")] {
      expect eve.get("/downloads/{path}").header("content-disposition")
        == "attachment; filename=\"{name}\"; filename*=UTF-8''{name}"
      expect column_at(eve, path, "rear_observer") == List.filled(15, Text("Bob"))
      expect column_at(eve, path, "changed_after_sealing") == List.filled(15, Text("no"))
    }
  })
}
