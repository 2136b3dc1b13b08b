import calls { Edit }
import test_tabs { css }
import server/scenarios { TestClient, becomes_true, kill, start }
import ../share/sighting { seen }
import ../share/survey { Plan }
import ./account { joined, signed_in }
import ./flights { Crew, crew, morning_crew }
import ./logs { paste_sheets, seal_log }
import ./main { play }
import ./people { id_of, invited }
import ./planning
import ./results

with scenarios

pub fn offer_seat(observer: TestClient, is_offered: Bool = true) {
  observer.send(Server.seats.set_offered(1, is_offered))
}

// Whether the front seat is on offer, and whether the rear one is.
fn offers(person: TestClient) -> (Bool, Bool) {
  shown = person.send(Server.flights.one(1))
  (shown.front.has_offered_seat, shown.rear.has_offered_seat)
}

test "an observer offers only their own seat, and can take it back, even on an archived flight" {
  play(() => {
    Crew { eve, ann, bo, .. } = crew()
    eve.send(Server.planning.set_archived(1, each(false, true)))
    expect offer_seat(eve) fails e and e.message == "You aren't an observer on this flight."
    expect offer_seat(joined("Cy")) fails e and e.kind is :not_found
    offer_seat(bo)
    offer_seat(ann, is_offered: false)
    kill()
    start([])
    for person in [copy eve, ann, copy bo] { expect offers(person) == (false, true) }
    offer_seat(bo, is_offered: false)
    expect offers(eve) == (false, false)
  })
}

test "an observer who has offered can still write and seal, which ends just their own offer" {
  play(() => {
    Crew { eve, ann, bo, .. } = crew()
    for observer in [copy ann, bo] { offer_seat(observer) }
    ann.send(Server.logs.add(1, seen("07:20", "Zebra")))
    expect offers(eve) == (true, true)
    seal_log(ann)
    expect offers(eve) == (false, true)
    expect offer_seat(ann) fails e
      and e.message == "Your log is sealed, so you can't give up your seat."
  })
}

test "an offer ends when its observer is replaced or moved, and doesn't come back with them" {
  play(() => {
    (Crew { eve, ann, bo, plan }, (_, cy_id)) = (crew(), invited("Cy"))
    for observer in [ann, bo] { offer_seat(observer) }
    (changed, left) = each(
      (Plan { ..plan, strip: "Ndutu" }, (true, true)),
      (Plan { ..plan, front_id: cy_id }, (false, true)),
      (Plan { ..plan, rear_id: cy_id }, (true, false)),
      (Plan { ..plan, front_id: plan.rear_id, rear_id: plan.front_id }, (false, false)),
    )

    _ = eve.send(Server.planning.change(1, Edit.of(plan, changed)))
    expect offers(eve) == left
    _ = eve.send(Server.planning.change(1, Edit.of(changed, plan)))
    expect offers(eve) == left
  })
}

// ## Replacing an observer

test "once Ann has sealed, neither an ecologist nor an admin can take Bo's seat" {
  play(() => {
    Crew { eve, ann, bo, plan } = morning_crew()
    paste_sheets(ann, bo)
    seal_log(ann)
    taking = Edit.of(plan, Plan { ..plan, strip: "Ndutu", rear_id: id_of(eve, "Eve") })
    for staff in [copy eve, signed_in("admin")] {
      expect staff.send(Server.planning.change(1, taking)) fails e and e.field == "rear_id"
    }

    expect eve.send(Server.flights.one(1)).plan == plan
    seal_log(bo)
    outcome = eve.send(Server.results.of_flight(1, none))?.outcome else panic("both are sealed")
    expect outcome.tally.shared == 8
    expect outcome.estimate.map(it => (it.herds, it.front_rate, it.rear_rate)) == (12, 80, 80)
  })
}

// ## Through the page

test "an observer offers their seat on the flight's page, and the others see it" with test_tabs {
  play(() => {
    Crew { eve, ann, bo, .. } = crew()
    seal_log(ann)
    (tab, others) = (bo.open_tab("/flights/1"), [eve, ann].map(it => it.open_tab("/flights/1")))
    tab.click("Offer to give up my seat")
    expect tab.has_text(css(".seats .seat-rear"), "You've offered to give up this seat.")
      and tab.is_visible("Add sighting")
      and tab.is_visible("Seal my log")
    for other in others {
      expect becomes_true(5s, () => {
        other.texts(css(".seat-rear .offer")) == ["Bo has offered to give up this seat."]
      })

      expect other.count(css(".seats button")) == 0
    }

    tab.click("Take back my offer")
    expect tab.texts(css(".offer")) == ["Offer to give up my seat"]
    for other in others {
      expect becomes_true(5s, () => other.count(css(".offer")) == 0)
    }
  })
}
