// Proofs that a log stays secret until both are sealed. Nothing calls these functions. Each asks a
// query, swaps someone else's log for any other, asks again, and claims the same answer or refusal.
import server/backend { User }
import server/private_rows { Private }
import ../share/survey { Tolerance }
import ./flights
import ./logs
import ./results
import ./sighting_log { SightingLog }
import ./state { State }

// Any log of any observer, on any flight, and anything to put in its place.
pub data Swap { flight_id: Int, observer_id: Text, log: SightingLog }

fn Swap.is_secret_from(self, db: State, user: User) -> Bool {
  saved = db.flights.get(@flight_id) else return false
  @observer_id != user.id and (saved.front_sealed_at is none or saved.rear_sealed_at is none)
}

fn Swap.apply(self, edit db: State) {
  db.logs.put((@flight_id, @observer_id), Private(@observer_id, @log))
}

type Answer<T, E> = replied(T) | refused(E)

fn answer<T, E>(ask: fn() -> T fails E) -> Answer<T, E> {
  :replied(ask() catch refusal { return :refused(refusal) })
}

pub fn own_log_tells_nothing(edit db: State, user: User, id: Int, swap: Swap) -> ProofOnly<Bool>
    fails nothing {
  claim result

  if not swap.is_secret_from(db, user) { return proof_only(true) }
  before = answer(() => logs.mine(user, db, id))
  swap.apply(edit db)
  after = answer(() => logs.mine(user, db, id))
  proof_only(identical(before, after))
}

pub fn flight_tells_nothing(edit db: State, user: User, id: Int, swap: Swap) -> ProofOnly<Bool>
    fails nothing {
  claim result

  if not swap.is_secret_from(db, user) { return proof_only(true) }
  before = answer(() => flights.one(user, db, id))
  swap.apply(edit db)
  after = answer(() => flights.one(user, db, id))
  proof_only(identical(before, after))
}

pub fn list_tells_nothing(edit db: State, user: User, swap: Swap) -> ProofOnly<Bool> fails nothing {
  claim result

  if not swap.is_secret_from(db, user) { return proof_only(true) }
  before = answer(() => flights.list(user, db))
  swap.apply(edit db)
  after = answer(() => flights.list(user, db))
  proof_only(identical(before, after))
}

pub fn results_tell_nothing(
  edit db: State,
  user: User,
  id: Int,
  trying: Tolerance?,
  swap: Swap,
) -> ProofOnly<Bool> fails nothing {
  claim result

  if not swap.is_secret_from(db, user) { return proof_only(true) }
  before = answer(() => results.of_flight(user, db, id, trying))
  swap.apply(edit db)
  after = answer(() => results.of_flight(user, db, id, trying))
  proof_only(identical(before, after))
}

pub fn trials_tell_nothing(edit db: State, user: User, id: Int, swap: Swap) -> ProofOnly<Bool>
    fails nothing {
  claim result

  if not swap.is_secret_from(db, user) { return proof_only(true) }
  before = answer(() => results.trials(user, db, id))
  swap.apply(edit db)
  after = answer(() => results.trials(user, db, id))
  proof_only(identical(before, after))
}
