// Who may take a seat on a flight, and when its observer can be replaced. Nothing here reads a log.
import calls
import server/backend { Tx, User }
import ../share/plan { Plan, Seat }
import ./access
import ./account
import ./amendment { Reason }
import ./flight { Flight }
import ./state { State }

// Whether a seat can change hands, and why.
type Tenure =
  | open  // Neither log is sealed.
  | sealed
  // A newcomer could seal an empty log, which would open the other and spoil the count.
  | protected
  | released(Reason)

fn tenure_of(tx: Tx, saved: Flight, seat: Seat) -> Tenure {
  if not saved.has_seal() { return :open }
  if saved.is_sealed(seat) { return :sealed }
  if saved.is_offered(seat) { return :released(:offered) }

  // Someone whose invitation was withdrawn has no account.
  member = tx.members.get(saved.plan.observer_id(seat)) else return :released(:withdrawn)
  if member.disabled { :released(:disabled) } else { :protected }
}

// Refuses a plan that replaces an observer who may stay, or seats someone who can't observe. If it
// replaces one after a seal, this returns why it may.
pub fn check_replacements(db: State, tx: Tx, saved: Flight, plan: Plan) -> Reason? {
  var reason: Reason? = none, protected: Seat? = none
  for seat in Seat.all {
    if plan.observer_id(seat) == saved.plan.observer_id(seat) { continue }
    match tenure_of(tx, saved, seat) {
      :open => {}
      :sealed => fail refusal(
        seat,
        "{name_at(db, saved, seat)} has sealed their log, and can't be replaced.",
      )
      :protected => protected = seat
      :released(why) => reason = why
    }

    check_can_observe(tx, plan, seat)
  }

  // This comes last, so that nobody is asked to offer their seat for a save that would still be
  // refused.
  if protected is some(seat) {
    fail refusal(
      seat,
      "The other log is sealed, so {name_at(db, saved, seat)} can only be replaced if they offer to give up their seat, their account is disabled, or their invitation is withdrawn.",
    )
  }

  reason
}

pub fn check_can_observe(tx: Tx, plan: Plan, seat: Seat) {
  if tx.members.get(plan.observer_id(seat))?.disabled != false {
    fail refusal(seat, "Choose someone who has an active account.")
  }
}

// The form shows this by that seat.
fn refusal(seat: Seat, message: Str) -> calls.CallError {
  calls.invalid(message, field: "{seat.name}_id")
}

fn name_at(db: State, saved: Flight, seat: Seat) -> Text {
  account.name_of(db, saved.plan.observer_id(seat))
}

// Offers to give up the user's own seat, or takes that back. It works on an archived flight too,
// since its observers can still be replaced.
export mutation set_offered(user: User, edit db: State, flight_id: Int, is_offered: Bool) {
  claim succeeds
    == ((old db).flights.row(flight_id) is some(saved)
      and ((user.id == saved.plan.front_id and saved.front_sealed_at is none)
        or (user.id == saved.plan.rear_id and saved.rear_sealed_at is none)))
  claim if succeeds {
    db.flights.row(flight_id) is some(saved)
      and is_offered
        == if user.id == saved.plan.front_id {
          saved.front_is_offered
        } else {
          saved.rear_is_offered
        }
  }

  var saved = access.flight(db, user, flight_id)
  seat = access.own_seat(user, saved)
  if saved.is_sealed(seat) {
    fail calls.forbidden("Your log is sealed, so you can't give up your seat.")
  }

  saved.set_offered(seat, is_offered)
  db.flights.put(flight_id, saved)
}
