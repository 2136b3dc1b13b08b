// What the server saves, and the rules that it follows. Rows are held in memory, and each change is
// synced to a log on disk before the reply is sent.
import server/members
import server/private_rows { Private }
import server/saved_state
import server/store
import ../share/survey { Plan, Seat }
import ./amendment { Amendment, Change, Reason }
import ./flight { Flight, FlightId }
import ./roles { Role }
import ./saved_survey { Survey, SurveyId }
import ./sighting_log { SightingLog }

// A form shows the message that follows each `where`.
pub type UserName = Text
  where not it.is_blank() and it.char_count() <= 100, "Enter a name of up to 100 characters."

pub type State {
  // By user id. Show these to others, and not email addresses.
  pub names: store.Table<Text, UserName> = store.Table(),
  pub flights: store.Table<FlightId, Flight> = store.Table(),

  // By flight and observer. A log has no row until it's first written in.
  pub logs: store.Table<(FlightId, Text), Private<SightingLog>> = store.Table(),

  // Each flight's record of changes since its first seal, by flight and then in order from 0.
  pub amendments: store.Table<(FlightId, Int), Amendment> = store.Table(),
  pub surveys: store.Table<SurveyId, Survey> = store.Table(),

  // A deleted survey's number isn't used again, or a page that's still open could change another.
  pub last_survey_id: SurveyId = 0,
}

pub State is store.Tables

pub const database = saved_state.Database<State>.new()

// Users sign in with an email address that they've shown is theirs. Their session is in a cookie.
pub const store_options: saved_state.Options = saved_state.Options {
  members: members.Options {
    token_transport: :cookie,
    names: :confirmed_emails,
    // So that an admin who leaves can be removed by another.
    top_role: Role.admin.rank(),
  },
}

pub State is saved_state.Stored {
  keeps_members = true
  keeps_jobs = true
  staff_role = Role.ecologist.rank()  // The lowest rank for an export that takes `Staff`.

  // This runs after every change, and nothing is saved if a rule is broken. Each `proved require`
  // has the prover show that no mutation can break that rule.
  fn rules(before: State, after: State, edit tx: saved_state.Tx) {
    State { names, flights, logs, amendments, surveys, last_survey_id: _ } = after
    is_ecologist = tx.role >= Role.ecologist.rank()

    only_own_name = names.all_changes(before.names, (member_id, _, _) => member_id == tx.user_id)
    tx.guard_rule("only an ecologist can set someone else's name", only_own_name or is_ecologist)

    only_planners = flights.all_changes(before.flights, (_, old_flight, new_flight) => {
      is_ecologist or ecologists_part(old_flight) == ecologists_part(new_flight)
    })

    kept_planners = tx.keeps_rule("only an ecologist plans or changes a flight", only_planners)
    proved require kept_planners

    only_own_log = logs.all_changes(before.logs, ((flight_id, observer_id), _, _) => {
      observer_id == tx.user_id
        and before.flights.get(flight_id) is some(saved)
        and saved.plan.seat_of(observer_id) is not none
    })

    kept_own_log = tx.keeps_rule("only its observer writes in a log", only_own_log)
    proved require kept_own_log

    only_own_seal = flights.all_changes(before.flights, (_, old_flight, new_flight) => {
      may_seal(tx.user_id, :front, old_flight, new_flight)
        and may_seal(tx.user_id, :rear, old_flight, new_flight)
    })

    kept_own_seal = tx.keeps_rule("only its observer seals a log", only_own_seal)
    proved require kept_own_seal

    only_own_offer = flights.all_changes(before.flights, (_, old_flight, new_flight) => {
      may_offer(tx.user_id, :front, old_flight, new_flight)
        and may_offer(tx.user_id, :rear, old_flight, new_flight)
    })

    kept_own_offer =
      tx.keeps_rule("only its observer offers a seat, until they seal or leave it", only_own_offer)
    proved require kept_own_offer

    only_open_logs = logs.all_changes(before.logs, ((flight_id, observer_id), _, _) => {
      not has_sealed(before.flights.get(flight_id), observer_id)
    })

    kept_open_logs = tx.keeps_rule("a sealed log never changes", only_open_logs)
    proved require kept_open_logs

    seals_last = flights.all_changes(before.flights, (_, old_flight, new_flight) => {
      keeps_seal(:front, old_flight, new_flight) and keeps_seal(:rear, old_flight, new_flight)
    })

    kept_seals = tx.keeps_rule("a sealed log isn't reopened, replaced or deleted", seals_last)
    proved require kept_seals

    nobody_pushed_out = flights.all_changes(before.flights, (_, old_flight, new_flight) => {
      not is_pushed_out(tx.members, :front, old_flight, new_flight)
        and not is_pushed_out(tx.members, :rear, old_flight, new_flight)
    })

    kept_seats = tx.keeps_rule(
      "after a seal, an observer with a working account only leaves by their own offer",
      nobody_pushed_out,
    )
    proved require kept_seats

    all_recorded = flights.all_changes(before.flights, (id, old_flight, new_flight) => {
      next = (id, before.amendments.count_under(id))
      added = if before.amendments.has(next) { none } else { amendments.get(next) }
      is_recorded(old_flight, new_flight, added?.changes else [])
    })

    kept_recorded = tx.keeps_rule(
      "after a seal, each change of strip, date, times or observer is added to the record",
      all_recorded,
    )
    proved require kept_recorded

    only_true_entries = amendments.all_changes(before.amendments, ((id, number), _, added) => {
      added is some(it)
        and number == before.amendments.count_under(id)
        and (it.author.id, it.at) == (tx.user_id, tx.now)
        and is_true_record(before.flights.get(id), flights.get(id), it.changes)
    })

    kept_true = tx.keeps_rule("the record only says what happened after a seal", only_true_entries)
    proved require kept_true

    has_reasons = amendments.all_changes(before.amendments, ((id, _), _, added) => {
      added is some(it)
        and before.flights.get(id) is some(previous)
        and it.changes.all(change => is_explained(change, it.reason, tx.members, previous))
    })

    kept_reasons =
      tx.keeps_rule("a replacement's entry gives the first reason that applied", has_reasons)
    proved require kept_reasons

    record_stays = amendments.all_old_rows(before.amendments, _ => false)
    kept_record = tx.keeps_rule("nothing in the record is altered or removed", record_stays)
    proved require kept_record

    archive_rests = logs.all_changes(before.logs, ((flight_id, _), _, _) => {
      before.flights.get(flight_id)?.is_archived != true
    })
      and flights.all_changes(before.flights, (_, old_flight, new_flight) => {
        old_flight?.is_archived != true or seals_of(old_flight) == seals_of(new_flight)
      })

    kept_archive =
      tx.keeps_rule("an archived flight's logs aren't written or sealed", archive_rests)
    proved require kept_archive

    species_stay = flights.all_changes(before.flights, (_, old_flight, new_flight) => {
      keeps_species(old_flight, new_flight)
    })

    kept_species = tx.keeps_rule("a species isn't taken off a flight's list", species_stay)
    proved require kept_species

    lists_rest = flights.all_changes(before.flights, (_, old_flight, new_flight) => {
      seals_of(old_flight) == (none, none) or old_flight?.species == new_flight?.species
    })

    kept_lists = tx.keeps_rule("after a seal, a flight's list of species never changes", lists_rest)
    proved require kept_lists

    fresh_watches = flights.all_changes(before.flights, (_, old_flight, new_flight) => {
      observers_of(old_flight) == observers_of(new_flight) or is_uncorrected(new_flight)
    })

    kept_watches = tx.keeps_rule("a new observer starts with no watch correction", fresh_watches)
    proved require kept_watches

    same_surveys = surveys.all_changes(before.surveys, (_, _, _) => false)
    kept_surveyors = tx.keeps_rule(
      "only an ecologist makes, changes or deletes a survey",
      same_surveys or is_ecologist,
    )
    proved require kept_surveyors

    same_flights = flights.all_changes(before.flights, (_, _, _) => false)
      and logs.all_changes(before.logs, (_, _, _) => false)
      and amendments.all_changes(before.amendments, (_, _, _) => false)
    kept_apart = tx.keeps_rule(
      "a change to a survey changes no flight, log or record",
      same_surveys or same_flights,
    )
    proved require kept_apart
  }

  // This also runs on all the rows when a new release starts.
  fn invariants(before: State, after: State, edit checks: saved_state.Checks) {
    has_right_owner = after.logs.all_changes(before.logs, ((_, observer_id), _, stored) => {
      stored is none or stored?.owner == observer_id
    })

    kept_owner = checks.keeps_rule("a log belongs to its observer", has_right_owner)
    proved require kept_owner
    proved require if before.is_valid() and checks.have_passed() { after.is_valid() }
  }
}

// A log with any other owner couldn't be opened, even for the results.
pub spec fn State.is_valid(self) -> Bool {
  every flight_id: FlightId {
    every observer_id: Text {
      if @logs.row((flight_id, observer_id)) is some(stored) { stored.owner == observer_id }
    }
  }
}

pub proof fn new_state_is_valid() { claim State {}.is_valid() }

// In these, a flight is none before it's planned, and would be if it were deleted.

// All but the seals and the offers, which are the observers'.
fn ecologists_part(saved: Flight?) -> Flight? {
  Flight {
    ..(try saved),
    front_sealed_at: none,
    rear_sealed_at: none,
    front_is_offered: false,
    rear_is_offered: false,
  }
}

fn may_seal(user_id: Str, seat: Seat, old_flight: Flight?, new_flight: Flight?) -> Bool {
  changed = new_flight else return true
  changed.sealed_at(seat) == old_flight?.sealed_at(seat)
    or changed.plan.observer_id(seat) == user_id
}

fn may_offer(user_id: Str, seat: Seat, old_flight: Flight?, new_flight: Flight?) -> Bool {
  changed = new_flight else return true
  previous = old_flight else return not changed.is_offered(seat)
  observer_id = previous.plan.observer_id(seat)
  if changed.plan.observer_id(seat) != observer_id
      or changed.sealed_at(seat) != previous.sealed_at(seat) {
    return not changed.is_offered(seat)
  }

  changed.is_offered(seat) == previous.is_offered(seat)
    or (observer_id == user_id and not previous.is_sealed(seat))
}

fn has_sealed(saved: Flight?, observer_id: Str) -> Bool {
  Flight { plan, front_sealed_at, rear_sealed_at, .. } = saved else return false
  (plan.front_id == observer_id and front_sealed_at is not none)
    or (plan.rear_id == observer_id and rear_sealed_at is not none)
}

fn keeps_seal(seat: Seat, old_flight: Flight?, new_flight: Flight?) -> Bool {
  previous = old_flight else return true
  if not previous.is_sealed(seat) { return true }
  changed = new_flight else return false
  changed.sealed_at(seat) == previous.sealed_at(seat)
    and changed.plan.observer_id(seat) == previous.plan.observer_id(seat)
}

// Withdrawing an invitation removes its account.
fn is_pushed_out(
  accounts: members.Members,
  seat: Seat,
  old_flight: Flight?,
  new_flight: Flight?,
) -> Bool {
  previous = old_flight else return false
  observer_id = previous.plan.observer_id(seat)
  account = accounts.get(observer_id) else return false
  seals_of(previous) != (none, none)
    and not account.disabled
    and not previous.is_offered(seat)
    and new_flight?.plan.observer_id(seat) != observer_id
}

fn is_recorded(old_flight: Flight?, new_flight: Flight?, changes: [Change]) -> Bool {
  if seals_of(old_flight) == (none, none) { return true }
  was = old_flight?.plan else return true
  now = new_flight?.plan else return false
  (was.strip == now.strip or changes.any(it => it is :strip(_, _)))
    and (was.date == now.date or changes.any(it => it is :date(_, _)))
    and (was.starts == now.starts or changes.any(it => it is :starts(_, _)))
    and (was.ends == now.ends or changes.any(it => it is :ends(_, _)))
    and (was.front_id == now.front_id or changes.any(it => it is :observer(:front, _, _)))
    and (was.rear_id == now.rear_id or changes.any(it => it is :observer(:rear, _, _)))
}

fn is_true_record(old_flight: Flight?, new_flight: Flight?, changes: [Change]) -> Bool {
  was = old_flight?.plan else return false
  now = new_flight?.plan else return false
  seals_of(old_flight) != (none, none)
    and not changes.is_empty()
    and changes.all(change => has_happened(change, was, now))
}

fn has_happened(change: Change, was: Plan, now: Plan) -> Bool {
  match change {
    :strip(first, last) => first != last and first == was.strip and last == now.strip
    :date(first, last) => first != last and first == was.date and last == now.date
    :starts(first, last) => first != last and first == was.starts and last == now.starts
    :ends(first, last) => first != last and first == was.ends and last == now.ends
    :observer(seat, first, last) => {
      first.id != last.id and first.id == was.observer_id(seat) and last.id == now.observer_id(seat)
    }
  }
}

fn is_explained(
  change: Change,
  reason: Reason?,
  accounts: members.Members,
  previous: Flight,
) -> Bool {
  :observer(seat, leaver, _) = change else return true
  match reason {
    some(:offered) => previous.is_offered(seat)
    some(:disabled) => not previous.is_offered(seat) and accounts.get(leaver.id)?.disabled == true
    some(:withdrawn) => not previous.is_offered(seat) and accounts.get(leaver.id) is none
    none => false
  }
}

fn seals_of(saved: Flight?) -> (Moment?, Moment?) {
  (saved?.front_sealed_at, saved?.rear_sealed_at)
}

fn keeps_species(old_flight: Flight?, new_flight: Flight?) -> Bool {
  previous = old_flight else return true
  changed = new_flight else return true
  previous.species.all(species => changed.species.has(species))
}

fn observers_of(saved: Flight?) -> (Text, Text)? {
  plan = try saved?.plan
  (plan.front_id, plan.rear_id)
}

fn is_uncorrected(saved: Flight?) -> Bool { saved is none or saved?.method.watch_correction == 0 }
