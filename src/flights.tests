import test_tabs { BrowserTab, css }
import time
import server/scenarios { anonymous, becomes_true }
import ../share/clock_time { clock }
import ./account { joined }
import ./helpers { Crew, cells, crew, finished_crew, seal_log }
import ./main { play }
import ./planning

with scenarios

test "a flight is listed for its observers and the ecologists, and nobody else" with test_tabs {
  play(() => {
    Crew { eve, ann, bo, .. } = crew()
    for person in [eve, ann, bo] {
      expect cells(person.open_tab("/"), "Flights")
        == ["Naabi Plain | Mar 1, 2027, 07:00 | Ann and Bo | Both open |  | "]
    }

    expect joined("Cy").open_tab("/").has_text(css("main"), "You aren't on a flight yet.")
    expect anonymous().send(Server.flights.list()) fails e and e.kind is :signed_out
  })
}

test "an observer is reminded of a log until they've sealed it" with test_tabs {
  play(() => {
    Crew { eve, ann, bo, .. } = crew()
    reminder = "Open your log for Naabi Plain"
    expect ann.open_tab("/").is_visible(reminder) and not eve.open_tab("/").is_visible(reminder)
    seal_log(ann)
    tab = ann.open_tab("/")
    expect not tab.is_visible(reminder) and tab.is_visible("One sealed")
    expect bo.open_tab("/").is_visible(reminder)
  })
}

test "the list has the latest flight first, with its figures, and leaves out archived ones"
    with test_tabs {
  play(() => {
    Crew { eve, ann, bo, plan } = finished_crew()
    earlier = Plan {
      ..plan,
      strip: "Ndutu",
      date: time.Date.of(2027, 2, 20) else panic("that's a date"),
    }

    for added in [earlier, Plan { ..plan, strip: "Gol", starts: clock("07:30") }] {
      _ = eve.send(Server.planning.add(added, ["Zebra"]))
    }

    for observer in [ann, bo] { seal_log(observer, id: 2) }
    eve.send(Server.planning.set_archived(3, true))
    tab = eve.open_tab("/")
    expect cells(tab, "Flights") == [
      "Naabi Plain | Mar 1, 2027, 07:00 | Ann and Bo | Both sealed | 15 | 16",
      "Ndutu | Feb 20, 2027, 07:00 | Ann and Bo | Both sealed | 0 | Too few shared",
    ]
    tab.click("Show 1 archived flight")
    expect cells(tab, "Flights")[0] == "Gol | Mar 1, 2027, 07:30 | Ann and Bo | Archived |  | "
  })
}

test "sorting by date puts a day's flights in order of their start" with test_tabs {
  play(() => {
    Crew { eve, plan, .. } = crew()
    _ = eve.send(Server.planning.add(Plan { ..plan, starts: clock("07:30") }, ["Zebra"]))
    tab = eve.open_tab("/")
    tab.click("Date")
    expect dates_in(tab) == ["Mar 1, 2027, 07:00", "Mar 1, 2027, 07:30"]
  })
}

type Day = Int where 9 <= it <= 11
type Hour = Int where 8 <= it <= 11
type Departures = List<(Day, Hour)> where 2 <= it.size <= 5

test "flights sort by when they were flown, either way, and are found by it" (drawn: Departures)
    with test_tabs {
  set_time_limit(2m)
  play(() => {
    Crew { eve, plan, .. } = crew()
    for (day, hour) in drawn {
      date = time.Date.of(2027, 3, day) else panic("that's a date")
      planned = Plan { ..plan, date, starts: clock("{hour}:00"), ends: clock("12:00") }
      _ = eve.send(Server.planning.add(planned, ["Zebra"]))
    }

    later = drawn.sorted().map(((day, hour)) => Text("Mar {day}, 2027, {hour.zero_pad(2)}:00"))
    in_order = [Text("Mar 1, 2027, 07:00")] + later
    tab = eve.open_tab("/")
    tab.click("Date")
    expect dates_in(tab) == in_order
    tab.click("Date")
    expect dates_in(tab) == in_order.reversed()
    tab.type("Search", "Mar 07:00")
    expect becomes_true(2s, () => dates_in(tab) == in_order[..1])
  })
}

fn dates_in(tab: BrowserTab) -> List<Text> {
  cells(tab, "Flights").map(row => Text(row.split_text(" | ").list()[1]))
}

test "an archived flight doesn't ask its observers for a log" with test_tabs {
  play(() => {
    Crew { eve, ann, .. } = crew()
    eve.send(Server.planning.set_archived(1, true))
    tab = ann.open_tab("/")
    expect not tab.is_visible("Open your log for Naabi Plain")
    tab.visit("/flights/1")
    expect tab.is_visible("Your log") and not tab.is_visible("Add sighting")
  })
}
