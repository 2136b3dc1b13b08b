// These tests break each rule in `State.rules` on purpose. The mutations never do, so nothing else
// would notice if a rule were weakened or removed.
import time
import ../share/clock_time { clock }
import ../share/sighting { seen }
import ../share/survey { SurveySettings }
import ./amendment { Named }
import ./samples { plan_for }

// Ann sits in the front on flight 1, and Bo in the rear. Eve is the ecologist.
fn planned() -> State {
  var sample = State {}
  sample.flights.insert(1, Flight { plan: plan_for("ann", "bo"), species: ["Zebra"] })
  sample
}

fn is_allowed(before: State, user_id: Str, make_edit: fn(edit State)) -> Bool {
  role: Role = if user_id == "eve" { :ecologist } else { :observer }
  var tx = saved_state.fake_tx(user_id, Moment.epoch(), role.rank())
  passes_rules(before, edit tx, make_edit)
}

fn passes_rules(before: State, edit tx: saved_state.Tx, make_edit: fn(edit State)) -> Bool {
  var after = copy before
  make_edit(edit after)
  saved_state.run_rules(before, after, edit tx)
  tx.broken_rule is none
}

fn flight_in(db: State) -> Flight { db.flights.get(1) else panic("it was planned") }

fn change_flight(edit db: State, change: fn(edit Flight)) {
  var changed = flight_in(db)
  change(edit changed)
  db.flights.put(1, changed)
}

test "only an ecologist can set someone else's name" {
  user_id = each("ann", "bo", "eve")
  expect is_allowed(planned(), user_id, db => db.names.put("ann", "Ann")) == (user_id != "bo")
}

test "only an ecologist plans or changes a flight" {
  user_id = each("ann", "cy", "eve")
  another = Flight { plan: plan_for("ann", "cy"), species: ["Zebra"] }
  expect is_allowed(planned(), user_id, db => db.flights.put(each(1, 2), another))
    == (user_id == "eve")
}

fn write_log(edit db: State, observer_id: Str) {
  var log = SightingLog()
  log.add(seen("07:20", "Zebra"))
  db.logs.put((1, observer_id), Private(observer_id, log))
}

test "only its observer writes in a log" {
  expect is_allowed(planned(), "ann", db => write_log(edit db, "ann"))
  expect not is_allowed(planned(), each("bo", "eve"), db => write_log(edit db, "ann"))
  expect not is_allowed(planned(), "cy", db => write_log(edit db, "cy"))
}

test "a log belongs to its observer" {
  owner = each("ann", "bo")
  expect is_allowed(planned(), "ann", db => db.logs.put((1, "ann"), Private(owner, SightingLog())))
    == (owner == "ann")
}

fn seal(edit db: State, seat: Seat) { change_flight(edit db, it => it.seal(seat, Moment.epoch())) }

fn sealed(seat: Seat) -> State {
  var sample = planned()
  for observer_id in ["ann", "bo"] {
    sample.logs.put((1, observer_id), Private(observer_id, SightingLog()))
  }

  seal(edit sample, seat)
  sample
}

test "only its observer seals a log" {
  user_id = each("ann", "bo", "eve")
  expect is_allowed(planned(), user_id, db => seal(edit db, :front)) == (user_id == "ann")
  expect is_allowed(planned(), user_id, db => seal(edit db, :rear)) == (user_id == "bo")
}

fn offer(edit db: State, seat: Seat, is_offered: Bool = true) {
  change_flight(edit db, it => it.set_offered(seat, is_offered))
}

test "only its observer offers a seat, until they seal or leave it" {
  ((seat, owner), user_id) =
    (each((Seat.front, "ann"), (Seat.rear, "bo")), each("ann", "bo", "eve"))
  var offered = planned()
  offer(edit offered, seat)
  expect is_allowed(planned(), user_id, db => offer(edit db, seat)) == (user_id == owner)
  expect is_allowed(offered, user_id, db => offer(edit db, seat, is_offered: false))
    == (user_id == owner)
  expect not is_allowed(sealed(seat), user_id, db => offer(edit db, seat))
  expect not is_allowed(offered, user_id, db => {
    seal(edit db, seat)
    offer(edit db, seat)
  })

  expect not is_allowed(
    offered,
    user_id,
    db => change_flight(edit db, it => it.plan = plan_for("bo", "ann")),
  )
  expect not is_allowed(State {}, user_id, db => db.flights.put(1, flight_in(offered)))
}

test "a sealed log never changes" {
  (seat, sealer, other) = each((Seat.front, "ann", "bo"), (Seat.rear, "bo", "ann"))
  expect is_allowed(sealed(seat), other, db => write_log(edit db, other))
  expect not is_allowed(sealed(seat), sealer, db => write_log(edit db, sealer))
  expect not is_allowed(sealed(seat), sealer, db => db.logs.remove((1, sealer)))
}

fn named(id: Str) -> Named { Named { id, name: id } }

// Unless a test makes one, nobody here has an account, as if their invitations had been withdrawn.
fn by_eve(changes: List<Change>, reason: Reason? = some(:withdrawn)) -> Amendment {
  Amendment { author: named("eve"), at: Moment.epoch(), changes, reason }
}

// Has Eve give this seat to Cy, and record that if there's a seal.
fn give_to_cy(edit db: State, seat: Seat, reason: Reason? = some(:withdrawn)) {
  saved = flight_in(db)
  put_in(edit db, seat, "cy")
  offer(edit db, seat, is_offered: false)
  if seals_of(saved) != (none, none) {
    change = Change.observer(seat, named(saved.plan.observer_id(seat)), named("cy"))
    db.amendments.put((1, 0), by_eve([change], reason: reason))
  }
}

test "a sealed log isn't reopened, replaced or deleted" {
  expect not is_allowed(
    sealed(:front),
    "ann",
    db => change_flight(edit db, it => it.front_sealed_at = none),
  )
  expect not is_allowed(sealed(each(Seat.front, Seat.rear)), "eve", db => db.flights.remove(1))
  expect not is_allowed(sealed(:rear), "eve", db => give_to_cy(edit db, :rear))
  expect is_allowed(sealed(:front), "eve", db => give_to_cy(edit db, :rear))
}

type Standing = working | disabled | withdrawn

// Returns the id of a new account.
fn account_that_is(standing: Standing, edit tx: saved_state.Tx) -> Text {
  if standing is :withdrawn { return "gone" }
  id = members.add_account(edit tx, "di@example.com", members.no_password(), database).id
  if standing is :disabled {
    members.disable(edit tx, id, members.allowed_by_app(), database)
  }

  id
}

fn put_in(edit db: State, seat: Seat, observer_id: Str) {
  change_flight(edit db, it => match seat {
    :front => it.plan.front_id = observer_id
    :rear => it.plan.rear_id = observer_id
  })
}

test "after a seal, an observer with a working account only leaves by their own offer" {
  (seat, standing) = (each(Seat.front, Seat.rear), Standing.all[each(0..3)])
  (has_seal, is_offered) = (each(false, true), each(false, true))
  var tx = saved_state.fake_tx("eve", Moment.epoch(), each(Role.ecologist, Role.admin).rank())
  var before = if has_seal { sealed(seat.other()) } else { planned() }
  put_in(edit before, seat, account_that_is(standing, edit tx))
  offer(edit before, seat, is_offered: is_offered)

  is_possible = Reason.all.any(reason => {
    var attempt = copy tx
    passes_rules(before, edit attempt, db => give_to_cy(edit db, seat, reason: reason))
  })

  expect is_possible == (not has_seal or is_offered or standing is not :working)
}

test "a replacement's entry gives the first reason that applied" {
  (standing, is_offered, first) = each(
    (Standing.working, true, Reason.offered),
    (Standing.disabled, true, Reason.offered),
    (Standing.withdrawn, true, Reason.offered),
    (Standing.disabled, false, Reason.disabled),
    (Standing.withdrawn, false, Reason.withdrawn),
  )

  (seat, given) = (each(Seat.front, Seat.rear), Reason.all.get(each(0..4)))
  var tx = saved_state.fake_tx("eve", Moment.epoch(), Role.ecologist.rank())
  var before = sealed(seat.other())
  put_in(edit before, seat, account_that_is(standing, edit tx))
  offer(edit before, seat, is_offered: is_offered)
  expect passes_rules(before, edit tx, db => give_to_cy(edit db, seat, reason: given))
    == (given == first)
}

// Each has a plan with one thing changed, the entry for that, and a seat that can be sealed.
fn amended_plans() -> List<(Plan, Change, Seat)> {
  (plan, noon) = (plan_for("ann", "bo"), clock("12:00"))
  date = time.Date.of(2027, 4, 9) else panic("that's a date")
  [
    (Plan { ..plan, strip: "Ndutu" }, :strip(plan.strip, "Ndutu"), :front),
    (Plan { ..plan, date }, :date(plan.date, date), :rear),
    (Plan { ..plan, starts: noon }, :starts(plan.starts, noon), :front),
    (Plan { ..plan, ends: noon }, :ends(plan.ends, noon), :rear),
    (Plan { ..plan, front_id: "cy" }, :observer(:front, named("ann"), named("cy")), :rear),
    (Plan { ..plan, rear_id: "cy" }, :observer(:rear, named("bo"), named("cy")), :front),
  ]
}

fn may_amend(before: State, plan: Plan, added: Amendment?, number: Int = 0) -> Bool {
  is_allowed(before, "eve", db => {
    change_flight(edit db, it => it.plan = plan)
    if added is some(it) { db.amendments.put((1, number), it) }
  })
}

test "after a seal, each change of strip, date, times or observer is added to the record" {
  (plan, change, seat) = amended_plans()[each(0..6)]
  expect may_amend(planned(), plan, none) and may_amend(sealed(seat), plan, by_eve([change]))
  expect not may_amend(sealed(seat), plan, none)
  expect not may_amend(sealed(seat), plan, by_eve([change]), number: -1)

  var changed_before = sealed(seat)
  changed_before.amendments.put((1, 0), by_eve([change]))
  expect not may_amend(changed_before, plan, none)
  expect may_amend(changed_before, plan, by_eve([change]), number: 1)
}

test "the record only says what happened after a seal" {
  (plan, change, seat) = amended_plans()[each(0..6)]
  (unchanged, honest) = (plan_for("ann", "bo"), by_eve([change]))
  expect not may_amend(planned(), plan, honest)
  expect not may_amend(sealed(seat), plan, Amendment { ..honest, author: named("ann") })
  expect not may_amend(sealed(seat), plan, Amendment { ..honest, at: Moment.epoch() + 1s })
  for changes in [[change], [:strip(unchanged.strip, unchanged.strip)], List<Change>()] {
    expect not may_amend(sealed(seat), unchanged, by_eve(changes))
  }
}

test "nothing in the record is altered or removed" {
  (plan, change, seat) = amended_plans()[0]
  var before = sealed(seat)
  before.amendments.put((1, 0), by_eve([:strip("Gol", "Naabi Plain")]))
  expect not is_allowed(before, "eve", db => db.amendments.remove((1, 0)))
  expect not is_allowed(before, "eve", db => {
    change_flight(edit db, it => it.plan = plan)
    for number in 0..2 { db.amendments.put((1, number), by_eve([change])) }
  })
}

test "an archived flight's logs aren't written or sealed" {
  var archived = planned()
  change_flight(edit archived, it => it.is_archived = true)
  expect not is_allowed(archived, "ann", db => write_log(edit db, "ann"))
  expect not is_allowed(archived, "ann", db => seal(edit db, :front))
  expect not is_allowed(archived, "bo", db => seal(edit db, :rear))
  expect is_allowed(archived, "eve", db => change_flight(edit db, it => it.is_archived = false))
}

test "a species isn't taken off a flight's list" {
  expect is_allowed(planned(), "eve", db => change_flight(edit db, it => it.species.push("Oryx")))
  expect not is_allowed(planned(), "eve", db => change_flight(edit db, it => it.species = ["Oryx"]))
}

test "after a seal, a flight's list of species never changes" {
  before = sealed(each(Seat.front, Seat.rear))
  expect not is_allowed(before, "eve", db => change_flight(edit db, it => it.species.push("Oryx")))
  expect is_allowed(before, "eve", db => change_flight(edit db, it => it.is_archived = true))
}

test "a new observer starts with no watch correction" {
  var corrected = planned()
  change_flight(edit corrected, it => it.method.watch_correction = each(40, -40))
  (seat, is_reset) = (each(Seat.front, Seat.rear), each(false, true))
  is_saved = is_allowed(corrected, "eve", db => {
    put_in(edit db, seat, "cy")
    if is_reset { change_flight(edit db, it => it.method.watch_correction = 0) }
  })

  expect is_saved == is_reset
  expect not is_allowed(State {}, "eve", db => db.flights.put(1, flight_in(corrected)))
}

fn put_survey(edit db: State, id: SurveyId, settings: SurveySettings) {
  db.surveys.put(id, Survey(settings))
}

test "only an ecologist makes, changes or deletes a survey" {
  user_id = each("ann", "eve")
  var before = planned()
  put_survey(edit before, 1, SurveySettings { name: "Dry season" })
  expect is_allowed(before, user_id, db => put_survey(edit db, each(1, 2), SurveySettings {
    name: "Wet season",
  })) == (user_id == "eve")

  expect is_allowed(before, user_id, db => db.surveys.remove(1)) == (user_id == "eve")
}

test "a change to a survey changes no flight, log or record" {
  (has_survey, is_log) = (each(false, true), each(false, true))
  var before = planned()
  put_in(edit before, :front, "eve")
  is_saved = is_allowed(before, "eve", db => {
    if has_survey {
      put_survey(edit db, 1, SurveySettings { name: "Dry season" })
    }

    if is_log {
      write_log(edit db, "eve")
    } else {
      change_flight(edit db, it => it.is_archived = true)
    }
  })

  expect is_saved != has_survey
}
