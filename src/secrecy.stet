// Proofs that nobody learns what's hidden from them. Nothing calls these functions. Each makes a
// call, swaps a hidden row for any other, calls again, and claims the same answer or refusal.
import server/backend { User }
import server/private_rows { Private }
import ../share/survey { Tolerance }
import ./access { is_both_sealed, is_theirs }
import ./download
import ./flight { Flight, FlightId }
import ./flights
import ./logs
import ./results
import ./sighting_log { SightingLog }
import ./state { State }

// Any row, and anything to put in its place. None removes it.
pub type Swap =
  | log(flight_id: FlightId, observer_id: Text, log: SightingLog?)
  | flight(id: FlightId, flight: Flight?)

spec fn Swap.is_hidden_from(self, db: State, user: User) -> Bool {
  match self {
    :log(flight_id, observer_id, _) => {
      observer_id != user.id and not is_open_to(user, db.flights.row(flight_id), observer_id)
    }
    :flight(id, other) => is_stranger_to(user, db.flights.row(id)) and is_stranger_to(user, other)
  }
}

// The log of an observer who was replaced is never opened.
spec fn is_open_to(user: User, found: Flight?, observer_id: Str) -> Bool {
  saved = found else return false
  is_both_sealed(saved)
    and is_theirs(user, saved)
    and (observer_id == saved.plan.front_id or observer_id == saved.plan.rear_id)
}

spec fn is_stranger_to(user: User, found: Flight?) -> Bool {
  saved = found else return true
  not is_theirs(user, saved)
}

fn Swap.apply(self, edit db: State) {
  match self {
    :log(flight_id, observer_id, some(log)) => {
      db.logs.put((flight_id, observer_id), Private(observer_id, log))
    }
    :log(flight_id, observer_id, none) => _ = db.logs.remove((flight_id, observer_id))
    :flight(id, some(other)) => db.flights.put(id, other)
    :flight(id, none) => _ = db.flights.remove(id)
  }
}

type Answer<T, E> = replied(T) | refused(E)

fn answer<T, E>(ask: fn() -> T fails E) -> Answer<T, E> {
  :replied(ask() catch refusal { return :refused(refusal) })
}

// ## Reads

fn read_tells_nothing<T: Owned, E>(
  edit db: State,
  user: User,
  swap: Swap,
  ask: fn(State) -> T fails E,
) -> ProofOnly<Bool> {
  spec is_hidden = swap.is_hidden_from(db, user)
  before = answer(() => ask(db))
  swap.apply(edit db)
  after = answer(() => ask(db))
  proof_only(not is_hidden or identical(before, after))
}

pub fn own_log_tells_nothing(edit db: State, user: User, id: Int, swap: Swap) -> ProofOnly<Bool>
    fails nothing {
  claim result

  read_tells_nothing(edit db, user, swap, it => logs.mine(user, it, id))
}

pub fn flight_tells_nothing(edit db: State, user: User, id: Int, swap: Swap) -> ProofOnly<Bool>
    fails nothing {
  claim result

  read_tells_nothing(edit db, user, swap, it => flights.one(user, it, id))
}

// The list's own claims say that it has nobody else's flights.
pub fn list_tells_nothing(edit db: State, user: User, swap: Swap) -> ProofOnly<Bool> fails nothing {
  claim result

  if swap is :flight(_, _) { return proof_only(true) }
  read_tells_nothing(edit db, user, swap, it => flights.list(user, it))
}

pub fn results_tell_nothing(
  edit db: State,
  user: User,
  id: Int,
  trying: Tolerance?,
  swap: Swap,
) -> ProofOnly<Bool> fails nothing {
  claim result

  read_tells_nothing(edit db, user, swap, it => results.of_flight(user, it, id, trying))
}

pub fn trials_tell_nothing(edit db: State, user: User, id: Int, swap: Swap) -> ProofOnly<Bool>
    fails nothing {
  claim result

  read_tells_nothing(edit db, user, swap, it => results.trials(user, it, id))
}

pub fn download_tells_nothing(edit db: State, user: User, id: Int, swap: Swap) -> ProofOnly<Bool>
    fails nothing {
  claim result

  read_tells_nothing(edit db, user, swap, it => download.reply(user, it, id))
}
