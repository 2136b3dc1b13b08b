// Each of these plays a scene twice, changing only Ann's log, and then has Bo and the ecologist
// call every export. It fails if either is sent anything different.
import calls { Edit, Seen }
import test_tabs
import server/scenarios { TestClient, anonymous, wait }
import server/two_worlds
import ../share/plan { Plan }
import ../share/sighting { seen }
import ../share/survey { SurveySettings }
import ./flights
import ./helpers { Crew, correct_watch, crew, first_edit, log_of, offer_seat, seal_log, survey_of }
import ./logs
import ./main { play }
import ./people { invited }
import ./planning
import ./results
import ./surveys

with scenarios

// These are the writes that the test can't make up by itself.
fn carry_on(eve: TestClient, bo: TestClient, plan: Plan) {
  (zebra, eland) = (seen("07:20", "Zebra"), seen("07:20", "Eland"))
  for _ in 0..2 { bo.send(Server.logs.add(1, zebra)) }
  _ = bo.send(Server.logs.paste(1, "07:40 Eland 3"))
  _ = bo.send(Server.logs.correct(1, 1, Edit.of(zebra, eland)))
  bo.send(Server.logs.remove(1, Seen.of(log_of(bo).entries[1])))
  _ = eve.send(Server.results.set_method(1, first_edit(tolerance: 30)))
  correct_watch(eve, 40)
  _ = eve.send(Server.planning.change(1, Edit.of(plan, Plan { ..plan, strip: "Ndutu" })))
  _ = eve.send(Server.planning.add(plan, ["Zebra"]))
  dry = SurveySettings { name: "Dry season" }
  survey_id = survey_of(eve, dry.name, [1, 2])
  _ = eve.send(Server.surveys.change(survey_id, Edit.of(dry, SurveySettings {
    ..dry,
    min_shared: 3,
  })))
}

test "nobody can tell whether Ann has logged anything, even once Bo has sealed" {
  set_time_limit(5m)
  two_worlds.run(play, worlds => {
    Crew { eve, ann, bo, plan } = crew()
    _ = worlds.secretly(
      owner: ann,
      outsiders: [copy bo, copy eve, anonymous()],
      () => ann.post_call(Server.logs.add(1, seen("07:20", "Zebra"))),
    )
    carry_on(eve, bo, plan)
    seal_log(bo)
  })
}

// Bo's seal is the one call that's meant to tell.
test "nobody can tell what's in Ann's sealed log while Bo's is open" {
  set_time_limit(5m)
  two_worlds.run(
    play,
    worlds => {
      Crew { eve, ann, bo, plan } = crew()
      _ = worlds.secretly_either(
        owner: ann,
        outsiders: [copy bo, copy eve, anonymous()],
        () => ann.post_call(Server.logs.add(1, seen("07:20", "Zebra", 10))),
        () => ann.post_call(Server.logs.add(1, seen("07:40", "Eland", 3))),
      )
      seal_log(ann)
      carry_on(eve, bo, plan)
    },
    except: ["POST /_calls/logs/seal"],
  )
}

// Eve can't replace Ann until she offers her seat. The flight is then finished without her.
test "neither a refusal, an offer nor the record tells whether Ann had logged anything" {
  set_time_limit(5m)
  two_worlds.run(play, worlds => {
    (Crew { eve, ann, bo, plan }, (cy, cy_id)) = (crew(), invited("Cy"))
    _ = worlds.secretly(
      owner: ann,
      outsiders: [copy bo, copy eve, copy cy],
      () => ann.post_call(Server.logs.add(1, seen("07:20", "Zebra"))),
    )
    carry_on(eve, bo, plan)
    seal_log(bo)
    moved = eve.send(Server.flights.one(1)).plan
    replacing = Server.planning.change(1, Edit.of(moved, Plan { ..moved, front_id: cy_id }))
    expect eve.post_call(replacing).status() == 400
    _ = log_of(ann)  // The test needs her to see the secret while she still can.
    offer_seat(ann)
    _ = eve.send(replacing)
    seal_log(cy)
  })
}

// Here Ann sits in the rear, so hers are the sightings that the watch correction moves.
test "a watch correction doesn't tell whether Ann has logged anything" {
  set_time_limit(5m)
  two_worlds.run(play, worlds => {
    Crew { eve, ann, bo, plan } = crew()
    swapped = Plan { ..plan, front_id: plan.rear_id, rear_id: plan.front_id }
    _ = eve.send(Server.planning.change(1, Edit.of(plan, swapped)))
    _ = worlds.secretly(
      owner: ann,
      outsiders: [copy bo, copy eve, anonymous()],
      () => ann.post_call(Server.logs.add(1, seen("07:00", "Zebra"))),
    )
    carry_on(eve, bo, swapped)
    seal_log(bo)
  })
}

// Here the secret is a survey's choice of flights.
test "an observer can't tell whether their flight is in a survey" {
  set_time_limit(5m)
  two_worlds.run(play, worlds => {
    Crew { eve, ann, bo, plan } = crew()
    survey_id = survey_of(eve, "Wet season", [])
    _ = worlds.secretly(
      owner: eve,
      outsiders: [copy ann, copy bo, anonymous()],
      () => eve.post_call(Server.surveys.add_flight(survey_id, 1)),
    )
    carry_on(eve, bo, plan)
    for observer in [ann, bo] { seal_log(observer) }
  })
}

// The tests above don't watch the stream that keeps an open page up to date. If it sent anything
// at each save, Bo could count Ann's sightings.
test "an open page is sent nothing while someone else types, until they seal" with test_tabs {
  play(() => {
    Crew { eve, ann, bo, .. } = crew()
    survey_tab = eve.open_tab("/surveys/{survey_of(eve, "Dry season", [1])}")
    tabs = [bo.open_tab("/flights/1"), eve.open_tab("/flights/1"), eve.open_tab("/"), survey_tab]
    wait(3s)
    before = tabs.map(tab => tab.received_text())
    for _ in 0..3 {
      ann.send(Server.logs.add(1, seen("07:20", "Zebra")))
      wait(1s)
    }

    expect tabs.map(tab => tab.received_text()) == before
    seal_log(ann)
    wait(3s)
    for i, tab in tabs { expect tab.received_text() != before[i] }
  })
}

test "nor is it while the rear observer types sightings that a correction moves" with test_tabs {
  play(() => {
    Crew { eve, ann, bo, .. } = crew()
    correct_watch(eve, 40)
    tabs = [ann.open_tab("/flights/1"), eve.open_tab("/flights/1")]
    wait(3s)
    before = tabs.map(tab => tab.received_text())
    bo.send(Server.logs.add(1, seen("07:00", "Zebra")))
    wait(3s)
    expect tabs.map(tab => tab.received_text()) == before
  })
}

test "an observer's open page is sent nothing when their flight is put in a survey" with test_tabs {
  play(() => {
    Crew { eve, bo, .. } = crew()
    tabs = [bo.open_tab("/flights/1"), bo.open_tab("/")]
    wait(3s)
    before = tabs.map(tab => tab.received_text())
    _ = survey_of(eve, "Dry season", [1])
    wait(3s)
    expect tabs.map(tab => tab.received_text()) == before
  })
}
