import calls { Seen }
import tasks
import test_tabs { css }
import server/scenarios { wait }
import ../share/sighting { seen }
import ./account { signed_in }
import ./flights
import ./helpers { Crew, change_plan, crew, finished_crew, record_for, seal_log }
import ./logs
import ./main { play }
import ./people { invited }
import ./samples { sixty_kinds }

with scenarios

test "a plan needs an ecologist, two real observers, times in order and a species" {
  play(() => {
    Crew { eve, ann, plan, .. } = crew()
    expect ann.send(Server.planning.add(plan, ["Zebra"])) fails e and e.kind is :forbidden
    expect eve.send(Server.planning.add(plan, [])) fails e and e.field == "species"

    for (wrong, field) in [
      (Plan { ..plan, rear_id: plan.front_id }, "rear_id"),
      (Plan { ..plan, front_id: "nobody" }, "front_id"),
      (Plan { ..plan, ends: plan.starts }, "ends"),
    ] {
      expect eve.send(Server.planning.add(wrong, ["Zebra"])) fails e and e.field == field
    }

    eve.send(Server.people.set_disabled(plan.rear_id, true))
    expect eve.send(Server.planning.add(plan, ["Zebra"])) fails e and e.field == "rear_id"
  })
}

test "an observer can't change a flight, even their own" {
  play(() => {
    Crew { ann, plan, .. } = crew()
    expect ann.send(Server.planning.change(1, Edit.of(plan, plan))) fails e and e.kind is :forbidden
    expect ann.send(Server.planning.add_species(1, "Oryx")) fails e and e.kind is :forbidden
    expect ann.send(Server.planning.set_archived(1, true)) fails e and e.kind is :forbidden
  })
}

test "an ecologist can't overwrite a change that she hasn't seen" {
  play(() => {
    (Crew { eve, plan, .. }, (flo, _)) = (crew(), invited("Flo", :ecologist))
    change_plan(flo, 1, it => Plan { ..it, strip: "Gol Kopjes" })
    expect eve.send(Server.planning.change(1, Edit.of(plan, Plan {
      ..plan,
      strip: "Ndutu",
    }))) fails e and e.code == "changed_elsewhere"
  })
}

test "an archived flight's logs wait until it's restored" {
  play(() => {
    Crew { eve, ann, .. } = crew()
    adding = Server.logs.add(1, seen("07:20", "Zebra"))
    eve.send(Server.planning.set_archived(1, true))
    expect ann.send(adding) fails e and e.message.starts_with("This flight is archived.")
    expect seal_log(ann) fails e and e.message.starts_with("This flight is archived.")
    eve.send(Server.planning.set_archived(1, false))
    ann.send(adding)
  })
}

test "an ecologist plans a flight, and is told of each mistake" with test_tabs {
  play(() => {
    Crew { eve, ann, plan, .. } = crew()
    tab = eve.open_tab("/")
    tab.click("Plan a flight")
    expect tab.value("Date") == "2027-03-01"
    for hint in ["A comma also ends a name.", "fixed at the first seal"] {
      expect tab.has_text(css("fieldset .hint"), hint)
    }

    tab.type("Strip", "Ndutu")
    tab.type("Count starts", "630")
    tab.type("Count ends", "8 am")
    tab.type("Front observer", plan.rear_id)
    tab.type("Rear observer", plan.rear_id)
    tab.type("Briefing (optional)", "Fly at 300 feet.")
    tab.click("Plan the flight")
    expect tab.has_text(css("form"), "24-hour time")
    tab.type("Count ends", "08:15")
    tab.click("Plan the flight")
    expect tab.is_visible("Choose two different observers.")
    tab.type("Rear observer", plan.front_id)
    tab.click("Plan the flight")
    expect tab.is_visible("Choose at least one species.")
    for species in ["Oryx", "Zebra"] {
      tab.type("Species to count", species)
      tab.press_in("Species to count", "enter")
    }

    tab.click("Plan the flight")
    expect tab.address() == "/flights/2"

    shown = ann.open_tab("/flights/2")
    expect shown.is_visible("Flight 2 · Mar 1, 2027 · 06:30 to 08:15")
      and shown.is_visible("Fly at 300 feet.")
    expect shown.texts(css(".seats strong")) == ["Bo", "Ann (you)"]
    expect shown.texts(css(".species li")) == ["Oryx", "Zebra"]
    expect not shown.is_visible(each("Change", "Archive", "Add species"))
  })
}

// ## Adding a species

test "an added species can be logged, and is suggested for later flights" {
  play(() => {
    Crew { eve, ann, .. } = crew()
    eve.send(Server.planning.add_species(1, "Oryx"))
    ann.send(Server.logs.add(1, seen("07:20", "Oryx")))
    expect eve.send(Server.planning.known_species()) == ["Eland", "Oryx", "Wildebeest", "Zebra"]
  })
}

test "a full list takes a species that it has already, and no other" {
  play(() => {
    Crew { eve, plan, .. } = crew()
    id = eve.send(Server.planning.add(plan, sixty_kinds()))
    eve.send(Server.planning.add_species(id, "kind 07"))
    expect eve.send(Server.planning.add_species(id, "Oryx")) fails e
      and e.message == "A flight can list up to 60 species."
    expect eve.send(Server.flights.one(id)).species == sixty_kinds()
  })
}

const list_is_fixed =
  "A log is already sealed, and its observer couldn't count a new species. So the list is fixed."

test "a species can be added until either log is sealed, and then not even by an admin"
    with test_tabs {
  play(() => {
    Crew { eve, ann, bo, .. } = crew()
    ann.send(Server.logs.add(1, seen("07:20", "Zebra")))
    tab = eve.open_tab("/flights/1")
    tab.type("Another species", "Oryx")
    tab.click("Add species")

    tab.type("Another species", "Lion")
    tab.set_network(:late_request(5s))
    tab.click("Add species")
    seal_log(each(ann, bo))
    wait(8s)
    expect tab.screen().contains(list_is_fixed)
    expect signed_in("admin").send(Server.planning.add_species(1, "Lion")) fails e
      and e.message == list_is_fixed

    expect tab.texts(css(".species li")) == ["Zebra", "Wildebeest", "Eland", "Oryx"]
    expect record_for(eve).is_empty() and not tab.is_visible("Add species")
  })
}

test "an archived flight takes a species, but after a seal even a listed one is refused" {
  play(() => {
    Crew { eve, bo, plan, .. } = crew()
    id = eve.send(Server.planning.add(plan, ["Zebra"]))
    eve.send(Server.planning.set_archived(id, true))
    eve.send(Server.planning.add_species(id, "Oryx"))
    eve.send(Server.planning.set_archived(id, false))
    seal_log(bo, id: id)
    expect eve.send(Server.planning.add_species(id, "Zebra")) fails e and e.message == list_is_fixed
    expect eve.send(Server.flights.one(id)).species == ["Zebra", "Oryx"]
  })
}

test "the refusal is shown even if the second seal has brought the results" with test_tabs {
  play(() => {
    Crew { eve, ann, bo, .. } = crew()
    tab = eve.open_tab("/flights/1")
    tab.type("Another species", "Lion")
    tab.set_network(:late_request(5s))
    tab.click("Add species")
    for observer in [ann, bo] { seal_log(observer) }
    wait(8s)
    expect tab.screen().contains(list_is_fixed) and tab.is_visible("By species")
  })
}

test "a species that races with a seal is either listed before it or refused" {
  play(() => {
    Crew { eve, ann, .. } = crew()
    (adding, sealing) = (Server.planning.add_species(1, "Oryx"), Server.logs.seal(1, Seen.of(0)))
    simulate(only: [], () => {
      answers = tasks.map_index(2, i => {
        if i == 0 { return eve.post_call(adding).status() }
        ann.send(sealing)
        ann.send(Server.flights.one(1)).species.size
      })

      expect (answers, eve.send(Server.flights.one(1)).species.size) is ([200, 4], 4)
        | ([400, 3], 3)
    })
  })
}

// ## The area

const area_label = "Area searched in km² (optional)"

test "an area can be given and cleared after sealing, which isn't recorded" with test_tabs {
  play(() => {
    Crew { eve, bo, .. } = finished_crew()
    sheet = eve.get("/downloads/1").body
    for (typed, shown) in [
      ("12.25", " · 12.25 km²"), ("0.01", " · 0.01 km²"), ("10,000", " · 10,000.00 km²"), ("", ""),
    ] {
      tab = eve.open_tab("/flights/1/plan")
      tab.type(area_label, typed)
      tab.click("Save")
      expect bo.open_tab("/flights/1").is_visible("Flight 1 · Mar 1, 2027 · 07:00 to 08:00{shown}")
      expect record_for(eve).is_empty() and eve.get("/downloads/1").body == sheet
    }
  })
}

test "an area is refused if it's out of range, too exact or from an observer" with test_tabs {
  play(() => {
    Crew { eve, bo, plan, .. } = crew()
    tab = eve.open_tab("/flights/1/plan")
    for (typed, why) in [
      ("0", "from 0.01 to 10,000"),
      ("1.234", "at most 2 decimal places"),
      ("10,000.01", "from 0.01 to 10,000"),
    ] {
      tab.type(area_label, typed)
      tab.click("Save")
      expect tab.has_text(css("main form"), why)
    }

    giving = Server.planning.change(1, Edit.of(plan, Plan { ..plan, area: 10 }))
    expect bo.send(giving) fails e and e.kind is :forbidden
    expect eve.send(Server.flights.one(1)).plan.area is none
  })
}
