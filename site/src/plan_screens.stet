// The forms in which an ecologist plans a flight, and changes one.
import editing { Draft }
import locale
import router
import ../../share/plan { Plan, Seat }
import ../../src/flights { ShownFlight }
import ../../src/people { Person }
import ../../src/planning
import ./layout { Field, Shell }
import ./species_picker { SpeciesPicker }
import ./stage { observer_in }

view NewFlight() at "/plan" in Shell {
  live everyone = await Server.people.list()
  live known_species = await Server.planning.known_species()
  var today = locale.local_date(Clock.now())
  var draft =
    Draft<Plan>.blank().preset((edit new) => if @today is some(date) { new.date.set(date) })

  <title>"Plan a flight · Herd Count"</title>
  <h1>"Plan a flight"</h1>
  <form
    class="card form-page"
    edits={edit @draft}
    key={1}
    on.submit={
      id = await Server.planning.add(form)
      form.reset()
      router.push("/flights/{id}")
    }
  >
    <WhereAndWhen plan={edit @draft}/>
    <div class="fields">
      <ObserverField label="Front observer" id={edit @draft.front_id} everyone={@everyone}/>
      <ObserverField label="Rear observer" id={edit @draft.rear_id} everyone={@everyone}/>
    </div>
    <SpeciesPicker known={@known_species}/>
    <BriefingField plan={edit @draft}/>
    <footer>
      <button class="primary">"Plan the flight"</button>
      <button
        type="button"
        on.click={
          form.reset()
          router.push("/")
        }
      >
        "Cancel"
      </button>
    </footer>
  </form>
}

view ChangeFlight(id: Int) at "/flights/{id}/plan" in Shell {
  live everyone = await Server.people.list()
  live flight = await Server.flights.one(id)
  var draft = Draft.of(@flight.plan)

  <title>"Change the flight · Herd Count"</title>
  <hgroup>
    <h1>"Change the flight"</h1>
    <p>
      "Once a log is sealed, the flight shows each change to its strip, date, times or observers."
    </p>
  </hgroup>
  <form
    class="card form-page"
    edits={edit @draft}
    key={id}
    on.submit={
      await Server.planning.change(id, form)
      router.push("/flights/{id}")
    }
  >
    <WhereAndWhen plan={edit @draft}/>
    <div class="fields">
      <ObserverField
        label="Front observer"
        id={edit @draft.front_id}
        everyone={@everyone}
        seated={seated_in(@flight, :front)}
      />
      <ObserverField
        label="Rear observer"
        id={edit @draft.rear_id}
        everyone={@everyone}
        seated={seated_in(@flight, :rear)}
      />
    </div>
    <small class="muted">
      "A new observer starts with an empty log, and nobody sees what the old one typed. The watch correction returns to 0. An observer who has sealed can't be replaced, and the other then has to offer their seat first, unless their account is disabled or their invitation withdrawn."
    </small>
    <BriefingField plan={edit @draft}/>
    <footer>
      <button class="primary">"Save"</button>
      <button type="button" on.click={router.push("/flights/{id}")}>"Cancel"</button>
    </footer>
  </form>
}

view WhereAndWhen(edit plan: Draft<Plan>) {
  <Field label="Strip" placeholder="Naabi Plain, transect 4" value={edit @plan.strip} required/>
  <div class="fields">
    <Field label="Date" type="date" value={edit @plan.date} required/>
    <Field label="Count starts" placeholder="07:00" value={edit @plan.starts} required/>
    <Field label="Count ends" placeholder="08:30" value={edit @plan.ends} required/>
  </div>
  <Field
    label="Area searched in km² (optional)"
    hint="A survey needs this to work out densities."
    inputmode="decimal"
    value={edit @plan.area}
  />
}

view BriefingField(edit plan: Draft<Plan>) {
  <label>
    "Briefing (optional)"
    <textarea
      placeholder="Height, strip width, what counts as one herd"
      value={edit @plan.briefing}
    ></textarea>
  </label>
}

// Whoever has a seat in the saved plan.
data Seated { id: Text, name: Text, has_sealed: Bool }

fn seated_in(flight: ShownFlight, seat: Seat) -> Seated {
  observer = observer_in(flight, seat)
  Seated {
    id: flight.plan.observer_id(seat),
    name: observer.name,
    has_sealed: observer.sealed_at is not none,
  }
}

// Whoever is seated is always a choice, even if they've been disabled or are no longer invited. If
// they seal while someone else is picked here, the field stays open for them to be put back.
view ObserverField(
  label: Str,
  edit id: Draft<Text>,
  everyone: List<Person>,
  seated: Seated? = none,
) {
  live is_fixed = seated is some(it) and it.has_sealed and it.id == @id.text()
  live choices =
    everyone.filter(it => not it.is_disabled or it.id == @id.text() or seated?.id == it.id)

  <div>
    <label>
      {label}
      <select value={edit @id} disabled={@is_fixed} required>
        <option value="">"Choose…"</option>
        if seated is some(it) and not everyone.any(person => person.id == it.id) {
          <option value={it.id}>{it.name}</option>
        }
        for person in @choices {
          <option value={person.id}>"{person.name} ({person.email})"</option>
        }
      </select>
    </label>
  </div>
}
