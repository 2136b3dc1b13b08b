import calls { Edit }
import tasks
import test_tabs { css }
import time
import server/scenarios { TestClient, kill, start, wait }
import server/store
import ../share/clock_time { clock }
import ../share/plan { Plan, Seat, StripName }
import ./account { joined, signed_in }
import ./flights
import ./helpers {
  Crew, cells, change_plan, column_at, crew, entry_text, finished_crew, first_edit, hand_in,
  offer_seat, record_for, seal_log,
}
import ./main { play }
import ./people { id_of, invited }
import ./planning
import ./results
import ./samples { zebras }
import ./seats

with scenarios

// Ann and Bo each saw ten herds, of which they share eight.
fn naabi_crew() -> Crew {
  finished_crew(anns: zebras(from: "07:00"), bos: zebras(from: "07:02"), strip: "Naabi")
}

fn move_to_ndutu(eve: TestClient) {
  date = time.Date.of(2027, 4, 9) else panic("that's a date")
  change_plan(eve, 1, plan => Plan { ..plan, strip: "Ndutu", date })
}

test "a finished flight that's moved says so on its page and in its download" with test_tabs {
  play(() => {
    Crew { eve, ann, .. } = naabi_crew()
    move_to_ndutu(eve)
    expect column_at(eve, "1", "changed_after_sealing") == List.filled(12, Text("yes"))
    expect ann.open_tab("/flights/1").has_text(css("main"), "Naabi")
  })
}

test "the flight's people see each change in order, with who made it and when" with test_tabs {
  play(() => {
    Crew { eve, ann, bo, .. } = naabi_crew()
    change_plan(eve, 1, plan => Plan { ..plan, briefing: "Fly at 300 feet." })
    _ = eve.send(Server.results.set_method(1, first_edit(tolerance: 30)))
    expect not eve.open_tab("/flights/1").is_visible("Changed after sealing")
    expect column_at(eve, "1", "changed_after_sealing") == List.filled(12, Text("no"))

    move_to_ndutu(eve)
    wait(5m)
    change_plan(eve, 1, plan => Plan { ..plan, strip: "Naabi" })
    if each(false, true) {
      kill()
      start([])
    }

    for person in [copy eve, ann, bo] {
      expect cells(person.open_tab("/flights/1"), "Changes") == [
        "Strip | Naabi | Ndutu | Eve | Mar 1, 2027, 9:00 AM",
        "Date | 2027-03-01 | 2027-04-09 | Eve | Mar 1, 2027, 9:00 AM",
        "Strip | Ndutu | Naabi | Eve | Mar 1, 2027, 9:05 AM",
      ]
    }

    expect eve.send(Server.results.of_flight(1, none))?.outcome.estimate?.herds == 12
    expect column_at(eve, "1", "changed_after_sealing") == List.filled(12, Text("yes"))
    expect record_for(joined("Cy")) fails e and e.kind is :not_found
  })
}

test "an open page gets each new entry, and a long record keeps its order over pages"
    with test_tabs {
  play(() => {
    Crew { eve, ann, .. } = crew(strip: "Naabi")
    seal_log(ann)
    tab = ann.open_tab("/flights/1")
    for number in 1..=26 {
      change_plan(eve, 1, plan => Plan { ..plan, strip: StripName("{number}") })
    }

    wait(3s)
    expect cells(tab, "Changes").map(row => row.split_text(" | ").list()[2].to_int())
      == List.filled_by(25, i => some(i + 1))
    tab.click("Next page")
    expect cells(tab, "Changes") == ["Strip | 25 | 26 | Eve | Mar 1, 2027, 9:00 AM"]
  })
}

test "what's changed before any seal, or on another flight, isn't in a flight's record" {
  play(() => {
    (Crew { eve, ann, plan, .. }, (cy, cy_id)) = (crew(strip: "Naabi"), invited("Cy"))
    change_plan(eve, 1, it => Plan { ..it, strip: "Ndutu", rear_id: cy_id })
    expect eve.send(Server.flights.one(1)).plan == Plan { ..plan, strip: "Ndutu", rear_id: cy_id }
    hand_in(ann, zebras(from: "07:00"))
    hand_in(cy, zebras(from: "07:02"))

    expect eve.send(Server.planning.add(plan, ["Zebra"])) == 2
    seal_log(ann, id: 2)
    _ = eve.send(Server.planning.change(2, Edit.of(plan, Plan { ..plan, strip: "Gol" })))
    expect eve.send(Server.amendments.of_flight(2)).size == 1
    expect record_for(eve).is_empty()
      and column_at(eve, "1", "changed_after_sealing") == List.filled(12, Text("no"))
  })
}

test "a change can't be pinned on someone else by borrowing their name" {
  play(() => {
    eve = naabi_crew().eve
    _ = eve.send(Server.account.rename(Edit.of("Eve", "Ann")))
    change_plan(eve, 1, plan => Plan { ..plan, strip: "Ndutu" })
    _ = eve.send(Server.account.rename(Edit.of("Ann", "Eve")))
    expect record_for(eve) == ["Ann (now Eve): Strip from Naabi to Ndutu"]
  })
}

test "of two ecologists' changes that are sent at once, the one that's saved is recorded" {
  play(() => {
    (Crew { eve, plan, .. }, (flo, _)) =
      (finished_crew(anns: [], bos: [], strip: "Naabi"), invited("Flo", :ecologist))
    (staff, strips): ([TestClient], [StripName]) = ([copy eve, flo], ["Ndutu", "Gol"])
    simulate(only: [], () => {
      _ = tasks.map_index(2, i => {
        staff[i].post_call(Server.planning.change(1, Edit.of(plan, Plan {
          ..plan,
          strip: strips[i],
        })))
      })

      strip = eve.send(Server.flights.one(1)).plan.strip
      expect record_for(eve)
        == ["{if strip == "Ndutu" { "Eve" } else { "Flo" }}: Strip from Naabi to {strip}"]
    })
  })
}

test "an entry says why Bo could be replaced, even once he's enabled again" with test_tabs {
  play(() => {
    Crew { eve, ann, bo, plan } = crew(strip: "Naabi")
    reason = each("account disabled", "offered")
    seal_log(ann)
    if reason == "offered" { offer_seat(bo) }
    eve.send(Server.people.set_disabled(plan.rear_id, true))
    change_plan(eve, 1, it => Plan { ..it, rear_id: id_of(eve, "Eve") })
    for is_disabled in [true, false] {
      eve.send(Server.people.set_disabled(plan.rear_id, is_disabled))
      expect cells(ann.open_tab("/flights/1"), "Changes")
        == ["Rear observer ({reason}) | Bo | Eve | Eve | Mar 1, 2027, 9:00 AM"]
    }
  })
}

test "a save that also renames the strip gives its reason only for the observer" {
  play(() => {
    (Crew { eve, ann, bo, plan }, (_, cy_id)) = (crew(strip: "Naabi"), invited("Cy"))
    seal_log(bo)
    offer_seat(ann)
    eve.send(Server.people.set_disabled(plan.front_id, true))
    change_plan(eve, 1, it => Plan { ..it, strip: "Ndutu", front_id: cy_id })
    expect record_for(eve)
      == ["Eve: Strip from Naabi to Ndutu", "Eve: Front observer from Ann to Cy, offered"]
  })
}

test "an entry that was saved with no reason is given none" {
  (eve, bo) = (Named { id: "eve", name: "Eve" }, Named { id: "bo", name: "Bo" })
  saved = Amendment { author: eve, at: Moment.epoch(), changes: [:observer(:rear, bo, eve)] }
  expect all_shown(store.Table(), [saved]).map(entry_text) == ["Eve: Rear observer from Bo to Eve"]
}

// ## Against a plain model

table Flier | title: Str {
  ann       | "Ann"
  bo        | "Bo"
  cy        | "Cy"
}

// Each flag chooses between the value that the flight began with and another.
data Wish { strip: Bool, date: Bool, starts: Bool, ends: Bool, briefing: Bool }

type Step =
  | save(Wish, seating: (Seat, Flier)?)
  | offer(Seat, Bool)
  | seal(Seat)
  | disable(Flier, Bool)

type Steps = List<Step> where 4 <= it.size <= 16

// The lists of two are by seat.
data Model {
  wish: Wish = Wish { strip: false, date: false, starts: false, ends: false, briefing: false },
  seated: List<Flier> = [:ann, :bo],
  sealed: List<Bool> = [false, false],
  offered: List<Bool> = [false, false],
  disabled: Set<Flier> = Set(),
  record: List<Text> = [],
}

fn Model.may_seat(self, seat: Int, flier: Flier) -> Bool {
  if @seated[seat] == flier { return true }
  if @seated.has(flier) or @disabled.has(flier) or @sealed[seat] { return false }
  not @sealed.has(true) or @offered[seat] or @disabled.has(@seated[seat])
}

fn Model.save(edit self, wish: Wish, seated: List<Flier>) {
  for (what, was, became) in wishes_compared(@wish, wish) {
    if was != became and @sealed.has(true) { @record.push("Eve: {what} from {was} to {became}") }
  }

  for seat, title in ["Front", "Rear"] {
    if seated[seat] == @seated[seat] { continue }
    if @sealed.has(true) {
      why = if @offered[seat] { "offered" } else { "account disabled" }
      @record.push(
        "Eve: {title} observer from {@seated[seat].title} to {seated[seat].title}, {why}"
      )
    }

    @offered[seat] = false
  }

  (@wish, @seated) = (wish, seated)
}

fn wishes_compared(was: Wish, became: Wish) -> List<(Text, Text, Text)> {
  (before, after) = (was.texts(), became.texts())
  names = ["Strip", "Date", "Start", "End"]
  List.filled_by(4, i => (Text(names[i]), copy before[i], copy after[i]))
}

// The strip, the date, the start and the end.
fn Wish.texts(self) -> List<Text> {
  [
    if @strip { "Ndutu" } else { "Naabi" },
    if @date { "2027-04-09" } else { "2027-03-01" },
    if @starts { "07:00:01" } else { "07:00:00" },
    if @ends { "11:00:00" } else { "08:00:00" },
  ]
}

fn Wish.plan(self, front_id: Str, rear_id: Str) -> Plan {
  texts = @texts()
  Plan {
    strip: StripName(texts[0]),
    date: time.Date.parse(texts[1]) else panic("that's a date"),
    starts: clock(texts[2]),
    ends: clock(texts[3]),
    front_id,
    rear_id,
    briefing: if @briefing { "Fly low." } else { "" },
  }
}

test "the seats, the offers and the record follow a plain model" (steps: Steps) {
  set_time_limit(2m)
  play(() => {
    (Crew { eve, plan, .. }, (_, cy_id)) = (crew(strip: "Naabi"), invited("Cy"))
    ids = [plan.front_id, plan.rear_id, cy_id]
    var model = Model {}
    for step in steps {
      match step {
        :save(wish, seating) => {
          var seated = copy model.seated
          if seating is some((seat, flier)) { seated[Int(seat)] = flier }
          wished = wish.plan(ids[Int(seated[0])], ids[Int(seated[1])])
          saving = Edit.of(eve.send(Server.flights.one(1)).plan, wished)
          is_allowed = model.may_seat(0, seated[0]) and model.may_seat(1, seated[1])
          expect eve.post_call(Server.planning.change(1, saving)).status()
            == if is_allowed { 200 } else { 400 }
          if is_allowed { model.save(wish, seated) }
        }
        :offer(seat, is_offered) => {
          flier = model.seated[Int(seat)]
          if model.disabled.has(flier) { continue }
          _ = signed_in(flier.title).post_call(Server.seats.set_offered(1, is_offered))
          model.offered[Int(seat)] = is_offered and not model.sealed[Int(seat)]
        }
        :seal(seat) => {
          flier = model.seated[Int(seat)]
          if model.disabled.has(flier) or model.sealed[Int(seat)] { continue }
          seal_log(signed_in(flier.title))
          (model.sealed[Int(seat)], model.offered[Int(seat)]) = (true, false)
        }
        :disable(flier, is_disabled) => {
          eve.send(Server.people.set_disabled(ids[Int(flier)], is_disabled))
          if is_disabled { model.disabled.add(flier) } else { model.disabled.swap_remove(flier) }
        }
      }

      shown = eve.send(Server.flights.one(1))
      expect shown.plan == model.wish.plan(ids[Int(model.seated[0])], ids[Int(model.seated[1])])
      expect [shown.front.has_offered_seat, shown.rear.has_offered_seat] == model.offered
      expect record_for(eve) == model.record
    }
  })
}
