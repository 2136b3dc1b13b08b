// What the server saves, and the rules that it follows, most of which are in rules/. Rows are held
// in memory, and each change is synced to a log on disk before the reply is sent.
import server/members
import server/private_rows { Private }
import server/saved_state { Tx }
import server/store
import ../share/plan { Plan, Seat }
import ./amendment { Amendment, Change, Reason }
import ./flight { Flight, FlightId }
import ./roles { Role }
import ./saved_survey { Survey, SurveyId }
import ./sighting_log { SightingLog }

part rules/logs, rules/seats, rules/record, rules/species, rules/surveys

// A form shows the message that follows each `where`.
pub type UserName = Text
  where not it.is_blank() and it.char_count() <= 100, "Enter a name of up to 100 characters."

pub type State {
  // By user id. Show these to others, and not email addresses.
  pub names: store.Table<Text, UserName> = store.Table(),
  pub flights: store.Table<FlightId, Flight> = store.Table(),

  // By flight and observer. A log has no row until it's first written in.
  pub logs: store.Table<(FlightId, Text), Private<SightingLog>> = store.Table(),

  // Each flight's record of changes since its first seal, by flight and then in order from 0.
  pub amendments: store.Table<(FlightId, Int), Amendment> = store.Table(),
  pub surveys: store.Table<SurveyId, Survey> = store.Table(),

  // A deleted survey's number isn't used again, or a page that's still open could change another.
  pub last_survey_id: SurveyId = 0,
}

pub State is store.Tables

pub const database = saved_state.Database<State>.new()

// Users sign in with an email address that they've shown is theirs. Their session is in a cookie.
pub const store_options: saved_state.Options = saved_state.Options {
  members: members.Options {
    token_transport: :cookie,
    names: :confirmed_emails,
    // So that an admin who leaves can be removed by another.
    top_role: Role.admin.rank(),
  },
}

pub State is saved_state.Stored {
  keeps_members = true
  keeps_jobs = true
  staff_role = Role.ecologist.rank()  // The lowest rank for an export that takes `Staff`.

  // This runs after every change, and nothing is saved if a rule is broken. In each rule,
  // `keeps_rule` is that check, and `proved require` has the prover show that no mutation fails it.
  fn rules(before: State, after: State, edit tx: Tx) {
    // A new table won't compile until it's listed here.
    State { names, flights, logs: _, amendments: _, surveys: _, last_survey_id: _ } = after

    is_own_name = names.all_changes(before.names, (member_id, _, _) => member_id == tx.user_id)
    tx.guard_rule("only an ecologist can set someone else's name", is_own_name or is_ecologist(tx))

    // One `proved require` has to stay in this function, or those in the rules that it calls
    // wouldn't be passed on to the mutations.
    holds = flights.all_changes(before.flights, (_, old_flight, new_flight) => {
      is_ecologist(tx) or ecologists_part(old_flight) == ecologists_part(new_flight)
    })

    kept = tx.keeps_rule("only an ecologist plans or changes a flight", holds)
    proved require kept

    // rules/logs.stet
    only_observer_writes(before, after, edit tx)
    only_observer_seals(before, after, edit tx)
    sealed_log_never_changes(before, after, edit tx)
    seal_is_never_undone(before, after, edit tx)
    archived_logs_wait(before, after, edit tx)

    // rules/seats.stet
    only_observer_offers(before, after, edit tx)
    nobody_is_pushed_out(before, after, edit tx)
    new_crew_is_uncorrected(before, after, edit tx)

    // rules/record.stet
    each_change_is_recorded(before, after, edit tx)
    each_entry_is_true(before, after, edit tx)
    each_replacement_is_explained(before, after, edit tx)
    no_entry_is_altered(before, after, edit tx)

    // rules/species.stet
    no_species_is_removed(before, after, edit tx)
    seal_fixes_species(before, after, edit tx)

    // rules/surveys.stet
    only_ecologist_surveys(before, after, edit tx)
    surveys_leave_flights_alone(before, after, edit tx)
  }

  // This also runs on all the rows when a new release starts.
  fn invariants(before: State, after: State, edit checks: saved_state.Checks) {
    holds = after.logs.all_changes(before.logs, ((_, observer_id), _, stored) => {
      stored is none or stored?.owner == observer_id
    })

    kept = checks.keeps_rule("a log belongs to its observer", holds)
    proved require kept
    proved require if before.is_valid() and checks.have_passed() { after.is_valid() }
  }
}

// The rules have helpers of their own, apart from the code that they check, or one slip would
// change both. In those, a flight is none before it's planned, and would be if it were deleted.

fn is_ecologist(tx: Tx) -> Bool { tx.role >= Role.ecologist.rank() }

// All but the seals and the offers, which are the observers'.
fn ecologists_part(saved: Flight?) -> Flight? {
  Flight {
    ..(try saved),
    front_sealed_at: none,
    rear_sealed_at: none,
    front_is_offered: false,
    rear_is_offered: false,
  }
}

fn seals_of(saved: Flight?) -> (Moment?, Moment?) {
  (saved?.front_sealed_at, saved?.rear_sealed_at)
}

// A log with any other owner couldn't be opened, even for the results.
pub spec fn State.is_valid(self) -> Bool {
  every flight_id: FlightId {
    every observer_id: Text {
      if @logs.row((flight_id, observer_id)) is some(stored) { stored.owner == observer_id }
    }
  }
}

pub proof fn new_state_is_valid() { claim State {}.is_valid() }
