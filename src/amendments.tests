import calls { Edit }
import csv
import test_tabs { css }
import time
import server/scenarios { TestClient }
import ../share/survey { Plan }
import ./flights { Crew, morning_crew }
import ./logs { paste_sheets, seal_log }
import ./main { play }
import ./planning

with scenarios

fn sealed_crew() -> Crew {
  flown = morning_crew()
  paste_sheets(flown.ann, flown.bo)
  seal_log(flown.ann)
  seal_log(flown.bo)
  flown
}

fn replan(eve: TestClient, adjust: fn(Plan) -> Plan) {
  plan = eve.send(Server.flights.one(1)).plan
  _ = eve.send(Server.planning.change(1, Edit.of(plan, adjust(plan))))
}

fn move_to_ndutu(eve: TestClient) {
  date = time.Date.of(2027, 4, 9) else panic("that's a date")
  replan(eve, plan => Plan { ..plan, strip: "Ndutu", date })
}

// The download's last column, with its heading.
fn last_column(person: TestClient) -> List<Text> {
  csv.rows(person.get("/downloads/1").body, ',').map(row => Text(row.last() else ""))
}

fn twelve_rows_of(cell: Str) -> List<Text> {
  [Text("changed_after_sealing")] + List.filled(12, Text(cell))
}

test "a finished flight that's moved says so on its page and in its download" with test_tabs {
  play(() => {
    Crew { eve, ann, .. } = sealed_crew()
    move_to_ndutu(eve)
    expect last_column(eve) == twelve_rows_of("yes")
    expect ann.open_tab("/flights/1").has_text(css("main"), "Naabi")
  })
}
