// The scenes for site/src/species_picker.stet. They're here because they need the server.
import test_tabs { BrowserTab, css, role }
import server/scenarios { TestClient }
import ../share/plan { Plan, Species }
import ./flights
import ./helpers { Crew, crew }
import ./main { play }
import ./planning

with scenarios

const picker = "Species to count"

// Opens "Plan a flight", with all but the species filled in.
fn start_plan(eve: TestClient, plan: Plan) -> BrowserTab {
  tab = eve.open_tab("/plan")
  tab.type("Strip", "Ndutu")
  tab.type("Count starts", "07:00")
  tab.type("Count ends", "08:00")
  tab.type("Front observer", plan.front_id)
  tab.type("Rear observer", plan.rear_id)
  tab
}

// Sends the form, and returns what the new flight lists.
fn finish_plan(tab: BrowserTab) -> List<Text> {
  tab.click("Plan the flight")
  tab.texts(css(".species li"))
}

test "Enter adds the species that was typed, and a suggestion has to be picked" with test_tabs {
  play(() => {
    Crew { eve, plan, .. } = crew()
    _ = eve.send(Server.planning.add(plan, ["Eland", "Grevy's zebra", "Red hartebeest", "Zebra"]))
    typing = start_plan(eve, plan)
    for species in ["Zebra", "Hartebeest"] {
      typing.type(picker, species)
      typing.press("enter")
    }

    expect finish_plan(typing) == ["Zebra", "Hartebeest"]

    picking = start_plan(eve, plan)
    picking.type(picker, "zeb")
    picking.click(role(:option, "Grevy's zebra"))
    picking.type(picker, "El")
    picking.press("down")
    picking.press("enter")
    expect finish_plan(picking) == ["Grevy's zebra", "Eland"]
  })
}

fn offered(tab: BrowserTab) -> List<Text> { tab.texts(css("[role=option]")) }

test "the first row is a prompt or what was typed, and Tab adds what was typed" with test_tabs {
  play(() => {
    Crew { eve, plan, .. } = crew()
    tab = start_plan(eve, plan)
    tab.click(picker)
    expect offered(tab) == ["Type a name, or pick one below", "Eland", "Wildebeest", "Zebra"]
    tab.type(picker, "beest")
    expect offered(tab) == ["Add “beest”", "Wildebeest"]
    tab.click(role(:option, "Wildebeest"))
    tab.type(picker, "e")
    expect offered(tab) == ["Add “e”", "Eland", "Zebra"]
    tab.type(picker, "Oryx")
    tab.press("tab")
    expect finish_plan(tab) == ["Wildebeest", "Oryx"]
  })
}

test "with nothing typed, Enter adds no species and doesn't send the plan" with test_tabs {
  play(() => {
    Crew { eve, plan, .. } = crew()
    tab = start_plan(eve, plan)
    tab.click(picker)
    tab.paste(picker, "Lion\nHyena\nCheetah")
    for _ in 0..2 { tab.press("enter") }
    tab.type(picker, "Oryx,")
    tab.press("enter")
    expect eve.send(Server.flights.list()).size == 1
    expect finish_plan(tab) == ["Lion", "Hyena", "Cheetah", "Oryx"]
  })
}

// Some of these are part of a known name, some are known, and some are like none.
table Typed | name: Str {
  zebra     | "Zebra"
  zeb       | "zeb"
  beest     | "Beest"
  eland     | "Eland"
  lion      | "Lion"
  oryx      | "Oryx"
}

// What might come between typing a name and pressing Enter.
type Aside = nothing | comma | hover | look_and_retype

type PickerStep =
  | enter
  | typed(Typed, Aside)
  | pasted(first: Typed, second: Typed, after_looking: Bool)
  | clicked(search: Typed)
  | arrowed(search: Typed)

type PickerSteps = List<PickerStep> where 1 <= it.size <= 8

// Takes the step, and returns the names that the ecologist gave or picked by it.
fn PickerStep.take_in(self, tab: BrowserTab) -> List<Text> {
  match self {
    :enter => {
      tab.press("enter")
      []
    }
    :typed(it, aside) => {
      tab.type(picker, if aside is :comma { "{it.name}," } else { it.name })
      if aside is :hover and first_suggestion(tab) is some(name) { tab.hover(role(:option, name)) }
      if aside is :look_and_retype {
        tab.press("down")
        tab.type(picker, it.name)
      }

      tab.press("enter")
      [it.name]
    }
    :pasted(first, second, after_looking) => {
      if after_looking {
        for _ in 0..2 { tab.press("down") }
      }

      tab.paste(picker, "{first.name}\n{second.name}")
      tab.press("enter")
      [first.name, second.name]
    }
    :clicked(search) | :arrowed(search) => {
      tab.type(picker, search.name)
      name = first_suggestion(tab) else return PickerStep.typed(search, :nothing).take_in(tab)
      if self is :clicked(_) {
        tab.click(role(:option, name))
      } else {
        for key in ["down", "enter"] { tab.press(key) }
      }

      [name]
    }
  }
}

const known: List<Text> = [
  "Aardvark", "Eland", "Grevy's zebra", "Red hartebeest", "Wildebeest", "Zebra",
]

fn first_suggestion(tab: BrowserTab) -> Text? {
  offered(tab).first_where(name => known.has(name) and name != tab.value(picker))
}

test "a plan lists just the species that were given or picked, and waits for its button" (
  steps: PickerSteps,
) with test_tabs {
  set_time_limit(2m)
  play(() => {
    Crew { eve, plan, .. } = crew()
    _ = eve.send(Server.planning.add(plan, known.map(name => Species(name))))
    tab = start_plan(eve, plan)
    var given = Set<Text>()
    for step in [PickerStep.typed(:oryx, :nothing)] + steps {
      for name in step.take_in(tab) { given.add(name) }
    }

    expect eve.send(Server.flights.list()).size == 2
    expect finish_plan(tab) == given.into_list()
  })
}
