import calls { Edit, Seen }
import tasks
import test_tabs { css }
import server/scenarios { TestClient, becomes_true, kill, start }
import ../share/plan { Plan, Seat }
import ../share/sighting { seen }
import ./account { joined, signed_in }
import ./flights
import ./helpers {
  Crew, change_plan, crew, hand_in, offer_seat, record_for, seal_log, sightings_of, type_in,
}
import ./logs
import ./main { play }
import ./people { id_of, invited }
import ./planning
import ./results
import ./samples { zebras }

with scenarios

// Whether the front seat is on offer, and whether the rear one is.
fn offers(person: TestClient) -> (Bool, Bool) {
  shown = person.send(Server.flights.one(1))
  (shown.front.has_offered_seat, shown.rear.has_offered_seat)
}

test "an observer offers only their own seat, and can take it back, even on an archived flight" {
  play(() => {
    Crew { eve, ann, bo, .. } = crew()
    eve.send(Server.planning.set_archived(1, each(false, true)))
    expect offer_seat(eve) fails e and e.message == "You aren't an observer on this flight."
    expect offer_seat(joined("Cy")) fails e and e.kind is :not_found
    offer_seat(bo)
    offer_seat(ann, is_offered: false)
    kill()
    start([])
    for person in [copy eve, ann, copy bo] { expect offers(person) == (false, true) }
    offer_seat(bo, is_offered: false)
    expect offers(eve) == (false, false)
  })
}

test "an observer who has offered can still write and seal, which ends just their own offer" {
  play(() => {
    Crew { eve, ann, bo, .. } = crew()
    for observer in [copy ann, bo] { offer_seat(observer) }
    ann.send(Server.logs.add(1, seen("07:20", "Zebra")))
    expect offers(eve) == (true, true)
    seal_log(ann)
    expect offers(eve) == (false, true)
    expect offer_seat(ann) fails e
      and e.message == "Your log is sealed, so you can't give up your seat."
  })
}

test "an offer ends when its observer is replaced or moved, and doesn't come back with them" {
  play(() => {
    (Crew { eve, ann, bo, plan }, (_, cy_id)) = (crew(), invited("Cy"))
    for observer in [ann, bo] { offer_seat(observer) }
    (changed, left) = each(
      (Plan { ..plan, strip: "Ndutu" }, (true, true)),
      (Plan { ..plan, front_id: cy_id }, (false, true)),
      (Plan { ..plan, rear_id: cy_id }, (true, false)),
      (Plan { ..plan, front_id: plan.rear_id, rear_id: plan.front_id }, (false, false)),
    )

    change_plan(eve, 1, _ => changed)
    expect offers(eve) == left
    change_plan(eve, 1, _ => plan)
    expect offers(eve) == left
  })
}

// ## Replacing an observer

test "a replaced observer loses the flight, their successor starts afresh, and nothing is lost" {
  play(() => {
    (Crew { eve, bo, plan, .. }, (cy, cy_id), zebra) =
      (crew(), invited("Cy"), seen("07:20", "Zebra"))
    bo.send(Server.logs.add(1, zebra))
    change_plan(eve, 1, it => Plan { ..it, rear_id: cy_id })
    expect bo.send(Server.flights.one(1)) fails e and e.kind is :not_found
    expect bo.send(Server.logs.add(1, zebra)) fails e and e.kind is :not_found
    expect sightings_of(cy).is_empty()

    change_plan(eve, 1, _ => plan)
    expect sightings_of(bo) == [zebra]
  })
}

test "a log follows its observer to the other seat, and once it's sealed they can't be moved" {
  play(() => {
    (Crew { eve, ann, bo, plan }, zebra) = (crew(), seen("07:20", "Zebra"))
    ann.send(Server.logs.add(1, zebra))
    swapped = Plan { ..plan, front_id: plan.rear_id, rear_id: plan.front_id }
    change_plan(eve, 1, _ => swapped)
    expect sightings_of(ann) == [zebra] and sightings_of(bo).is_empty()

    seal_log(ann)
    expect eve.send(Server.planning.change(1, Edit.of(swapped, plan))) fails e
      and e.message == "Ann has sealed their log, and can't be replaced."
  })
}

test "once Ann has sealed, neither an ecologist nor an admin can take Bo's seat" {
  play(() => {
    Crew { eve, ann, bo, plan } = crew()
    type_in(bo, zebras(from: "07:02"))
    hand_in(ann, zebras(from: "07:00"))
    taking = Edit.of(plan, Plan { ..plan, strip: "Ndutu", rear_id: id_of(eve, "Eve") })
    for staff in [copy eve, signed_in("admin")] {
      expect staff.send(Server.planning.change(1, taking)) fails e and e.field == "rear_id"
    }

    expect eve.send(Server.flights.one(1)).plan == plan and record_for(eve).is_empty()
    seal_log(bo)
    outcome = eve.send(Server.results.of_flight(1, none))?.outcome else panic("both are sealed")
    expect outcome.tally.shared == 8
    expect outcome.estimate.map(it => (it.herds, it.front_rate, it.rear_rate)) == (12, 80, 80)
  })
}

fn refusal_for(name: Str) -> Text {
  "The other log is sealed, so {name} can only be replaced if they offer to give up their seat, their account is disabled, or their invitation is withdrawn."
}

test "the refusal is the same for either seat, whether or not its observer has typed anything" {
  play(() => {
    (Crew { eve, ann, bo, plan }, (_, cy_id)) = (crew(), invited("Cy"))
    log = zebras(from: "07:00", count: each(0, 10))
    for observer in [copy ann, copy bo] { type_in(observer, log) }
    (sealer, with_cy, field, name) = each(
      (copy ann, Plan { ..plan, rear_id: cy_id }, "rear_id", "Bo"),
      (copy bo, Plan { ..plan, front_id: cy_id }, "front_id", "Ann"),
    )

    seal_log(sealer)
    expect eve.send(Server.planning.change(1, Edit.of(plan, with_cy))) fails e
      and e.field == field
      and e.message == refusal_for(name)
  })
}

test "a sealed seat or a disabled newcomer is refused ahead of a seat that isn't offered" {
  play(() => {
    (Crew { eve, bo, plan, .. }, (_, cy_id)) = (crew(), invited("Cy"))
    seal_log(bo)
    (before, with_cy) = (eve.send(Server.flights.one(1)), Plan { ..plan, front_id: cy_id })
    expect change_plan(eve, 1, _ => Plan { ..with_cy, rear_id: id_of(eve, "Eve") }) fails e
      and e.field == "rear_id"
      and e.message == "Bo has sealed their log, and can't be replaced."

    eve.send(Server.people.set_disabled(cy_id, true))
    for rear_id in [plan.rear_id, id_of(eve, "Eve")] {
      expect change_plan(eve, 1, _ => Plan { ..with_cy, rear_id }) fails e
        and e.field == "front_id"
        and e.message == "Choose someone who has an active account."
    }

    expect eve.send(Server.flights.one(1)) == before and record_for(eve).is_empty()
  })
}

test "Bo can be replaced only while his offer stands, and his successor doesn't inherit it" {
  play(() => {
    (Crew { eve, ann, bo, plan }, (_, cy_id)) = (crew(), invited("Cy"))
    seal_log(ann)
    for person in [copy eve, ann] { expect offer_seat(person) fails e and e.kind is :forbidden }
    offer_seat(bo)
    offer_seat(bo, is_offered: false)
    expect change_plan(eve, 1, it => Plan { ..it, rear_id: cy_id }) fails e
      and e.message == refusal_for("Bo")
    offer_seat(bo)
    change_plan(eve, 1, it => Plan { ..it, rear_id: cy_id })
    expect change_plan(eve, 1, it => Plan { ..it, rear_id: plan.rear_id }) fails e
      and e.message == refusal_for("Cy")
    expect record_for(eve) == ["Eve: Rear observer from Bo to Cy, offered"]
  })
}

test "an observer needn't offer while they're disabled, or once their invitation is withdrawn" {
  play(() => {
    (Crew { eve, ann, plan, .. }, (_, cy_id), admin) = (crew(), invited("Cy"), signed_in("admin"))
    (leaver, reason) =
      each(("Bo", "account disabled"), ("(no longer invited)", "invitation withdrawn"))
    if leaver == "Bo" {
      seal_log(ann)
      for is_disabled in [true, false] {
        admin.send(Server.people.set_disabled(plan.rear_id, is_disabled))
      }

      expect change_plan(eve, 1, it => Plan { ..it, rear_id: cy_id }) fails e
        and e.message == refusal_for("Bo")
      admin.send(Server.people.set_disabled(plan.rear_id, true))
    } else {
      eve.send(Server.people.invite("Di", "di@example.com", :observer))
      change_plan(eve, 1, it => Plan { ..it, rear_id: id_of(eve, "Di") })
      seal_log(ann)
      expect change_plan(eve, 1, it => Plan { ..it, rear_id: cy_id }) fails e
        and e.message == refusal_for("Di")
      eve.send(Server.people.withdraw(id_of(eve, "Di")))
    }

    change_plan(eve, 1, it => Plan { ..it, rear_id: cy_id })
    expect eve.send(Server.flights.one(1)).rear.name == "Cy"
    expect record_for(eve) == ["Eve: Rear observer from {leaver} to Cy, {reason}"]
  })
}

test "when Bo is replaced just as he seals or takes his offer back, just one of those is saved" {
  play(() => {
    (Crew { eve, ann, bo, plan }, (_, cy_id)) = (crew(), invited("Cy"))
    seal_log(ann)
    offer_seat(bo)
    staying = each(Server.seats.set_offered(1, false), Server.logs.seal(1, Seen.of(0)))
    replacing = Server.planning.change(1, Edit.of(plan, Plan { ..plan, rear_id: cy_id }))
    simulate(only: [], () => {
      statuses = tasks.map_index(2, i => {
        (if i == 0 { bo.post_call(staying) } else { eve.post_call(replacing) }).status()
      })

      shown = eve.send(Server.flights.one(1))
      expect (shown.rear.name, statuses) is ("Bo", [200, 400]) | ("Cy", [404, 200])
      expect not shown.rear.has_offered_seat
    })
  })
}

// ## Through the page

test "the form says by the seat why its observer can't be replaced" with test_tabs {
  play(() => {
    (Crew { eve, ann, bo, .. }, (_, cy_id)) = (crew(), invited("Cy"))
    seal_log(ann)
    tab = eve.open_tab("/flights/1/plan")
    tab.type("Rear observer", cy_id)
    tab.click("Save")
    expect tab.has_text(css(".fields > div", showing: "Rear observer"), refusal_for("Bo"))
    offer_seat(bo)
    tab.click("Save")
    expect tab.texts(css(".seats strong")) == ["Ann", "Cy"]
  })
}

test "an observer offers their seat on the flight's page, and the others see it" with test_tabs {
  play(() => {
    Crew { eve, ann, bo, .. } = crew()
    seal_log(ann)
    (tab, others) = (bo.open_tab("/flights/1"), [eve, ann].map(it => it.open_tab("/flights/1")))
    tab.click("Offer to give up my seat")
    expect tab.has_text(css(".seats .seat-rear"), "You've offered to give up this seat.")
      and tab.is_visible("Add sighting")
      and tab.is_visible("Seal my log")
    for other in others {
      expect becomes_true(5s, () => {
        other.texts(css(".seat-rear .offer")) == ["Bo has offered to give up this seat."]
      })

      expect other.count(css(".seats button")) == 0
    }

    tab.click("Take back my offer")
    expect tab.texts(css(".offer")) == ["Offer to give up my seat"]
    for other in others {
      expect becomes_true(5s, () => other.count(css(".offer")) == 0)
    }
  })
}

test "an ecologist replaces the observer who hasn't sealed, and archives" with test_tabs {
  play(() => {
    (Crew { eve, ann, bo, .. }, (_, cy_id)) = (crew(), invited("Cy"))
    seal_log(ann)
    offer_seat(bo)
    tab = eve.open_tab("/flights/1")
    tab.click("Change")
    expect tab.is_disabled("Front observer")
    tab.type("Rear observer", cy_id)
    tab.click("Save")
    expect tab.texts(css(".seats strong")) == ["Ann", "Cy"]
    expect tab.texts(css(".seats .badge")) == ["Sealed Mar 1, 2027, 9:00 AM", "Log open"]

    tab.click("Archive")
    expect tab.has_text(css("main"), "This flight is archived.") and tab.is_visible("Restore")
  })
}

test "a seat whose invitation was withdrawn says so, and can be filled again" with test_tabs {
  play(() => {
    Crew { eve, plan, .. } = crew()
    eve.send(Server.people.invite("Cy", "cy@example.com", :observer))
    cy_id = id_of(eve, "Cy")
    change_plan(eve, 1, it => Plan { ..it, rear_id: cy_id })
    eve.send(Server.people.withdraw(cy_id))

    tab = eve.open_tab("/flights/1")
    expect tab.texts(css(".seats strong")) == ["Ann", "(no longer invited)"]
    tab.click("Change")
    tab.type("Rear observer", plan.rear_id)
    tab.click("Save")
    expect tab.texts(css(".seats strong")) == ["Ann", "Bo"]
  })
}

test "a flight can be corrected while a seat's invitation is withdrawn" with test_tabs {
  play(() => {
    Crew { eve, plan, .. } = crew()
    eve.send(Server.people.invite("Cy", "cy@example.com", :observer))
    cy_id = id_of(eve, "Cy")
    change_plan(eve, 1, it => Plan { ..it, rear_id: cy_id })
    eve.send(Server.people.withdraw(cy_id))

    tab = eve.open_tab("/flights/1/plan")
    tab.type("Strip", "Ndutu")
    tab.click("Save")
    expect eve.send(Server.flights.one(1)).plan.strip == "Ndutu"
  })
}

type Standing = invited | disabled | withdrawn

test "whatever has become of an observer, the form shows them, and can put them back"
    with test_tabs {
  set_time_limit(2m)
  play(() => {
    Crew { eve, plan, .. } = crew()
    eve.send(Server.people.invite("Cy", "cy@example.com", :observer))
    (cy_id, seat) = (id_of(eve, "Cy"), each(Seat.front, Seat.rear))
    with_cy = match seat {
      :front => Plan { ..plan, front_id: cy_id }
      :rear => Plan { ..plan, rear_id: cy_id }
    }

    change_plan(eve, 1, _ => with_cy)
    match each(Standing.invited, Standing.disabled, Standing.withdrawn) {
      :invited => {}
      :disabled => eve.send(Server.people.set_disabled(cy_id, true))
      :withdrawn => eve.send(Server.people.withdraw(cy_id))
    }

    (tab, label) = (eve.open_tab("/flights/1/plan"), "{seat.title} observer")
    expect tab.value(label) == cy_id
    for id in [Text(plan.observer_id(seat)), cy_id] { tab.type(label, id) }
    tab.type("Strip", "Ndutu")
    tab.click("Save")
    expect eve.send(Server.flights.one(1)).plan == Plan { ..with_cy, strip: "Ndutu" }
  })
}
