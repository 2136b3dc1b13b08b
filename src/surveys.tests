import tasks
import test_tabs { css }
import server/scenarios { TestClient, kill, start }
import ./flights
import ./helpers { Crew, cells, crew, finished_crew, record_for, survey_of }
import ./main { play }
import ./people { invited }
import ./planning
import ./survey_results

with scenarios

fn flights_in(eve: TestClient, id: Int) -> List<Int> { eve.send(Server.surveys.one(id)).flight_ids }

test "a survey has each flight once, in order, and only flights that exist" {
  play(() => {
    Crew { eve, plan, .. } = crew()
    for _ in 2..=3 { _ = eve.send(Server.planning.add(plan, ["Zebra"])) }
    id = survey_of(eve, "Dry season", [3, 1, 2, 1])
    expect eve.send(Server.surveys.add_flight(id, 4)) fails e and e.kind is :not_found
    expect flights_in(eve, id) == [1, 2, 3]
    for _ in 0..2 { eve.send(Server.surveys.remove_flight(id, 1)) }
    expect flights_in(eve, id) == [2, 3]
  })
}

test "a survey's name has up to 80 characters" {
  expect SurveyName.of("é".repeat(80)) is not none
  expect SurveyName.of("e".repeat(81)) is none and SurveyName.of(" ") is none
}

test "deleting a survey leaves its flight and other surveys, and its number isn't used again" {
  play(() => {
    eve = finished_crew().eve
    flight = eve.send(Server.flights.list())
    dry = eve.send(Server.surveys.one(survey_of(eve, "Dry season", [1])))
    other = eve.send(Server.surveys.one(survey_of(eve, "All year", [1])))
    expect eve.send(Server.surveys.list()) == [other, dry]
    eve.send(Server.surveys.delete(Seen.of(other)))
    if each(false, true) {
      kill()
      start([])
    }

    expect eve.send(Server.surveys.list()) == [dry]
    expect eve.send(Server.flights.list()) == flight and record_for(eve).is_empty()
    expect survey_of(eve, "Wet season", []) == 3
    expect eve.send(Server.surveys.add_flight(other.id, 1)) fails e and e.kind is :not_found
  })
}

test "a survey isn't deleted if it has changed since it was seen" {
  play(() => {
    eve = crew().eve
    empty = eve.send(Server.surveys.one(survey_of(eve, "Dry season", [])))
    eve.send(Server.surveys.add_flight(1, 1))
    expect eve.send(Server.surveys.delete(Seen.of(empty))) fails e and e.kind is :invalid
    expect flights_in(eve, 1) == [1]
  })
}

test "a 201st flight is refused, even if it's sent along with the 200th" {
  set_time_limit(2m)
  play(() => {
    Crew { eve, plan, .. } = crew()
    for _ in 2..=201 { _ = eve.send(Server.planning.add(plan, ["Zebra"])) }
    id = survey_of(eve, "Dry season", List.filled_by(199, i => i + 1))
    statuses =
      tasks.map_index(2, i => eve.post_call(Server.surveys.add_flight(id, 200 + i)).status())
    expect statuses.sorted() == [200, 400]
    eve.send(Server.surveys.add_flight(id, 1))
    expect flights_in(eve, id).size == 200
  })
}

test "two ecologists who choose flights at once lose none of each other's changes" {
  play(() => {
    (Crew { eve, plan, .. }, (flo, _)) = (crew(), invited("Flo", :ecologist))
    _ = eve.send(Server.planning.add(plan, ["Zebra"]))
    id = survey_of(eve, "Dry season", [1])
    sent = [
      (copy eve, Server.surveys.add_flight(id, 2)),
      (copy flo, Server.surveys.add_flight(id, 2)),
      (flo, Server.surveys.remove_flight(id, 1)),
    ]
    simulate(only: [], () => {
      expect tasks.map_index(3, i => sent[i].0.post_call(sent[i].1).status()) == [200, 200, 200]
      expect flights_in(eve, id) == [2]
    })
  })
}

// Why each call about this survey was refused.
fn refusals(bo: TestClient, it: ShownSurvey) -> List<Text> {
  renaming = Edit.of(it.settings, SurveySettings { name: "Mine" })
  replies = [
    bo.post_call(Server.surveys.list()),
    bo.post_call(Server.surveys.one(it.id)),
    bo.post_call(Server.survey_results.of_survey(it.id)),
    bo.post_call(Server.surveys.add("Mine")),
    bo.post_call(Server.surveys.change(it.id, renaming)),
    bo.post_call(Server.surveys.add_flight(it.id, 1)),
    bo.post_call(Server.surveys.remove_flight(it.id, 1)),
    bo.post_call(Server.surveys.delete(Seen.of(it))),
  ]
  expect replies.all(reply => reply.status() == 403)
  replies.map(reply => reply.body)
}

test "an observer is refused a survey of their own flight just as one that doesn't exist" {
  play(() => {
    Crew { eve, bo, .. } = finished_crew()
    dry = eve.send(Server.surveys.one(survey_of(eve, "Dry season", [1])))
    expect refusals(bo, dry) == refusals(bo, ShownSurvey { ..dry, id: 2 })
    expect eve.send(Server.surveys.list()) == [dry]
  })
}

// ## Through the page

test "an ecologist makes a survey, chooses its flights, renames it and deletes it" with test_tabs {
  play(() => {
    Crew { eve, plan, .. } = finished_crew()
    _ = eve.send(Server.planning.add(plan, ["Zebra"]))
    eve.send(Server.planning.set_archived(1, true))
    tab = eve.open_tab("/")
    tab.click("Surveys")
    tab.type("Name", "Dry")
    tab.click("Make the survey")
    for button in ["Add flight 1", "Add flight 2", "Remove flight 2"] { tab.click(button) }
    expect cells(tab, "Flights to choose from") == [
      "Naabi Plain | 2 | Mar 1, 2027 | Both open | No | Add",
      "Naabi Plain | 1 | Mar 1, 2027 | Archived | Yes | Remove",
    ]

    tab.type("Name", "Dry season")
    tab.type("Fewest shared herds for an estimate", "9")
    tab.click("Save")
    tab.click("See the results")
    expect tab.has_text(css(".alert"), "The counted flights have 8, and this survey needs 9.")
    expect cells(eve.open_tab("/surveys"), "Surveys") == ["Dry season | 1 | "]

    for button in ["Change", "Delete", "Delete the survey"] { tab.click(button) }
    expect tab.address() == "/surveys" and tab.is_visible("There are no surveys yet.")
  })
}

test "an observer's page has no link to surveys, and refuses their addresses" with test_tabs {
  play(() => {
    Crew { eve, bo, .. } = finished_crew()
    _ = survey_of(eve, "Dry season", [1])
    tab = bo.open_tab("/")
    expect not tab.is_visible("Surveys")
    for address in ["/surveys", "/surveys/1", "/surveys/2", "/surveys/1/change"] {
      tab.visit(address)
      expect tab.texts(css("h1")) == ["You aren't allowed to do that."]
    }
  })
}
