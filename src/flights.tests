import test_tabs { css }
import time
import server/scenarios { TestClient, anonymous }
import ../share/clock_time { clock }
import ./account { joined }
import ./main { play }
import ./people { invited }
import ./planning

with scenarios

pub fn plan_for(front_id: Str, rear_id: Str, strip: Str = "Naabi Plain") -> Plan {
  date = time.Date.of(2027, 3, 1) else panic("that's a date")
  Plan { strip, date, starts: clock("07:00"), ends: clock("08:00"), front_id, rear_id }
}

// Eve is the ecologist. On flight 1, Ann sits in the front and Bo in the rear.
pub data Crew { eve: TestClient, ann: TestClient, bo: TestClient, plan: Plan }

pub fn crew() -> Crew {
  ((eve, _), (ann, ann_id), (bo, bo_id)) =
    (invited("Eve", :ecologist), invited("Ann"), invited("Bo"))
  plan = plan_for(ann_id, bo_id)
  expect eve.send(Server.planning.add(plan, ["Zebra", "Wildebeest", "Eland"])) == 1
  Crew { eve, ann, bo, plan }
}

test "a flight is listed for its observers and the ecologists, and nobody else" with test_tabs {
  play(() => {
    Crew { eve, ann, bo, .. } = crew()
    for person in [eve, ann, bo] {
      expect person.open_tab("/").texts(css("main li")) == ["Naabi Plain: Ann and Bo"]
    }

    expect joined("Cy").send(Server.flights.list()).is_empty()
    expect anonymous().send(Server.flights.list()) fails e and e.kind is :signed_out
  })
}
