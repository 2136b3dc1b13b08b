import calls { Edit, Seen }
import server/access_test { Customer }
import server/scenarios { TestClient, anonymous }
import server/two_worlds
import ../share/method { WatchCorrection }
import ../share/plan { Plan, Species }
import ../share/sighting { Sighting, seen }
import ../share/survey { SurveyName, SurveySettings }
import ./account { joined, signed_in }
import ./helpers { first_edit, survey_of }
import ./logs
import ./main { play }
import ./people { id_of, invited }
import ./planning
import ./results
import ./samples { plan_for }
import ./surveys
import ./watches

// This fails if a user can see or change what's another's, or use what's only for ecologists. It
// finds each export by itself.
test "each route keeps users apart" with scenarios {
  set_time_limit(5m)
  access_test.run(play, set_up_users, [
    :shared("/_calls/account/join"),
    :shared("/_calls/reset/*"),
  ])
}

// The test above lets a `:shared` route send anything. This one plays a scene twice, changing only
// a secret, and fails if any route then sends an outsider something different. secrecy.tests does
// the same for logs.
test "only an ecologist can tell what someone's email address is" with scenarios {
  set_time_limit(5m)
  two_worlds.run(play, worlds => {
    (admin, (bo, bo_id)) = (signed_in("admin"), invited("bo"))
    _ = worlds.secretly_either(
      owner: admin,
      outsiders: [copy bo, anonymous()],
      () => admin.post_call(Server.people.invite("Ann", "ann@example.com", :observer)),
      () => admin.post_call(Server.people.invite("Ann", "amy@example.com", :observer)),
    )

    // Bo then flies with Ann. These are the writes that the test can't make up by itself.
    everyone = admin.send(Server.people.list())
    ann = everyone.first_where(it => it.name == "Ann") else panic("she was invited")
    plan = plan_for(ann.id, bo_id)
    flight_id = admin.send(Server.planning.add(plan, ["Zebra"]))
    fill_log(bo, flight_id, seen("07:10", "Zebra"))
    expect try_planning(bo, flight_id, plan) == [403, 403, 403, 403]
    expect try_planning(anonymous(), flight_id, plan) == [401, 401, 401, 401]
  })
}

// Returns each call's status.
fn try_planning(outsider: TestClient, flight_id: Int, plan: Plan) -> List<Int> {
  moving = Edit.of(plan, Plan { ..plan, strip: "Ndutu" })
  widening = first_edit(tolerance: 30)
  [
    outsider.post_call(Server.planning.add(plan, ["Zebra"])).status(),
    outsider.post_call(Server.planning.change(flight_id, moving)).status(),
    outsider.post_call(Server.results.set_method(flight_id, widening)).status(),
    outsider.post_call(Server.watches.set_correction(flight_id, plan.observers(), Edit.of(0, 40)))
      .status(),
  ]
}

// List what a lower role may use after `except`, so that a route that's added later is refused too.
const only_for_admins = """
  /_calls/people/* except /_calls/people/list /_calls/people/invite /_calls/people/withdraw
  /_calls/people/set_disabled
  """

const not_for_visitors = """
  /_calls/* /downloads/* except /_calls/account/join /_calls/account/sign_in
  /_calls/reset/send_link /_calls/reset/set_password
  """

// This is called for each of two users, on one server. If the test can't make an export work, it
// prints a line to add here, and a release waits for that.
fn set_up_users(name: Str) -> Customer {
  (user, signed_out, admin) = (joined(name), joined("old-{name}"), signed_in("admin"))
  expect signed_out.post("/_calls/sign_out", "").status() == 204
  ((clerk, _), (leaver, leaver_id)) =
    (invited("clerk-{name}", :ecologist), invited("left-{name}", :ecologist))
  plan = plan_for(id_of(admin, name), id_of(admin, "old-{name}"), strip: "{name} plain")
  species = Species.of("{name} zebra") else panic("that's short enough")
  flight_id = admin.send(Server.planning.add(plan, [species]))
  fill_log(user, flight_id, seen("07:10", species))
  (partner, partner_id) = invited("partner-{name}")
  finished_id = admin.send(Server.planning.add(Plan { ..plan, rear_id: partner_id }, [species]))
  for observer in [copy user, partner] {
    observer.send(Server.logs.add(finished_id, seen("07:10", species)))
    observer.send(Server.logs.seal(finished_id, Seen.of(1)))
  }

  // This puts one user's sighting outside the flight's times, so that their counts differ.
  watch_correction: WatchCorrection = if name == access_test.names[0] { 5 } else { 3_600 }
  observers = Plan { ..plan, rear_id: partner_id }.observers()
  _ = admin.send(
    Server.watches.set_correction(finished_id, observers, Edit.of(0, watch_correction))
  )
  stricter = first_edit(tolerance: 10, min_shared: 9)
  _ = admin.send(Server.results.set_method(flight_id, stricter))
  season = SurveySettings { name: SurveyName("{name} season") }
  survey_id = survey_of(admin, season.name, [flight_id, finished_id])
  _ = admin.send(Server.surveys.change(survey_id, Edit.of(season, SurveySettings {
    ..season,
    min_shared: 9,
  })))

  expect admin.get("/downloads/surveys/{survey_id}").status() == 200
  Customer {
    people: [user],
    staff: [copy admin, copy clerk],  // They may see every user's data.
    staff_only: [
      "/_calls/people/*", "/_calls/planning/*", "/_calls/results/set_method", "/_calls/surveys/*",
      "/_calls/survey_results/*", "/_calls/watches/set_correction", "/downloads/surveys/*",
    ],
    refused: [
      (anonymous(), not_for_visitors),
      (signed_out, "/_calls/account/my_name"),
      (clerk, only_for_admins),
    ],
    leavers: [(leaver, admin.new_call(Server.people.set_disabled(leaver_id, true)))],
  }
}

// Sends each call that writes in a log, for the test to copy.
fn fill_log(observer: TestClient, flight_id: Int, sighting: Sighting) {
  for _ in 0..3 { observer.send(Server.logs.add(flight_id, sighting)) }
  _ = observer.send(Server.logs.paste(flight_id, "07:30 {sighting.species} 5"))
  entries = observer.send(Server.logs.mine(flight_id)).entries
  corrected = Sighting { ..sighting, size: 11 }
  _ = observer.send(Server.logs.correct(flight_id, entries[1].id, Edit.of(sighting, corrected)))
  observer.send(Server.logs.remove(flight_id, Seen.of(entries[2])))
}
