import calls { Edit, Seen }
import csv
import test_tabs { css }
import time
import server/scenarios { TestClient, kill, start, wait }
import ../share/survey { Method, Plan }
import ./account { joined }
import ./flights { Crew, cells, morning_crew }
import ./logs { paste_sheets, seal_log }
import ./main { play }
import ./people { invited }
import ./planning
import ./results

with scenarios

fn sealed_crew() -> Crew {
  flown = morning_crew()
  paste_sheets(flown.ann, flown.bo)
  seal_log(flown.ann)
  seal_log(flown.bo)
  flown
}

fn replan(eve: TestClient, adjust: fn(Plan) -> Plan) {
  plan = eve.send(Server.flights.one(1)).plan
  _ = eve.send(Server.planning.change(1, Edit.of(plan, adjust(plan))))
}

fn move_to_ndutu(eve: TestClient) {
  date = time.Date.of(2027, 4, 9) else panic("that's a date")
  replan(eve, plan => Plan { ..plan, strip: "Ndutu", date })
}

// The download's last column, with its heading.
fn last_column(person: TestClient) -> List<Text> {
  csv.rows(person.get("/downloads/1").body, ',').map(row => Text(row.last() else ""))
}

fn twelve_rows_of(cell: Str) -> List<Text> {
  [Text("changed_after_sealing")] + List.filled(12, Text(cell))
}

test "a finished flight that's moved says so on its page and in its download" with test_tabs {
  play(() => {
    Crew { eve, ann, .. } = sealed_crew()
    move_to_ndutu(eve)
    expect last_column(eve) == twelve_rows_of("yes")
    expect ann.open_tab("/flights/1").has_text(css("main"), "Naabi")
  })
}

pub fn record_for(person: TestClient) -> List<Text> {
  changes = person.send(Server.amendments.of_flight(1))
  changes.map(it => Text("{it.author}: {it.what} from {it.was} to {it.became}"))
}

test "the flight's people see each change in order, with who made it and when" with test_tabs {
  play(() => {
    Crew { eve, ann, bo, .. } = sealed_crew()
    replan(eve, plan => Plan { ..plan, briefing: "Fly at 300 feet." })
    _ = eve.send(Server.results.set_method(1, Edit.of(Method {}, Method { tolerance: 30 })))
    expect not eve.open_tab("/flights/1").is_visible("Changed after sealing")
    expect last_column(eve) == twelve_rows_of("no")

    move_to_ndutu(eve)
    wait(5m)
    replan(eve, plan => Plan { ..plan, strip: "Naabi" })
    if each(false, true) {
      kill()
      start([])
    }

    for person in [copy eve, ann, bo] {
      expect cells(person.open_tab("/flights/1"), "Changes") == [
        "Strip | Naabi | Ndutu | Eve | Mar 1, 2027, 9:00 AM",
        "Date | 2027-03-01 | 2027-04-09 | Eve | Mar 1, 2027, 9:00 AM",
        "Strip | Ndutu | Naabi | Eve | Mar 1, 2027, 9:05 AM",
      ]
    }

    expect eve.send(Server.results.of_flight(1, none))?.outcome.estimate?.herds == 12
    expect last_column(eve) == twelve_rows_of("yes")
    expect record_for(joined("Cy")) fails e and e.kind is :not_found
  })
}

test "what's changed before any seal, or on another flight, isn't in a flight's record" {
  play(() => {
    (Crew { eve, ann, plan, .. }, (cy, cy_id)) = (morning_crew(), invited("Cy"))
    replan(eve, it => Plan { ..it, strip: "Ndutu", rear_id: cy_id })
    expect eve.send(Server.flights.one(1)).plan == Plan { ..plan, strip: "Ndutu", rear_id: cy_id }
    paste_sheets(ann, cy)
    for observer in [copy ann, cy] { seal_log(observer) }

    expect eve.send(Server.planning.add(plan, ["Zebra"])) == 2
    ann.send(Server.logs.seal(2, Seen.of(0)))
    _ = eve.send(Server.planning.change(2, Edit.of(plan, Plan { ..plan, strip: "Gol" })))
    expect eve.send(Server.amendments.of_flight(2)).size == 1
    expect record_for(eve).is_empty() and last_column(eve) == twelve_rows_of("no")
  })
}

test "a change can't be pinned on someone else by borrowing their name" {
  play(() => {
    eve = sealed_crew().eve
    _ = eve.send(Server.account.rename(Edit.of("Eve", "Ann")))
    replan(eve, plan => Plan { ..plan, strip: "Ndutu" })
    _ = eve.send(Server.account.rename(Edit.of("Ann", "Eve")))
    expect record_for(eve) == ["Ann (now Eve): Strip from Naabi to Ndutu"]
  })
}
