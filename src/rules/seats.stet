// The rules for offering a seat, and for replacing its observer.
part of state

fn only_observer_offers(before: State, after: State, edit tx: Tx) {
  holds = after.flights.all_changes(before.flights, (_, old_flight, new_flight) => {
    may_offer(tx.user_id, :front, old_flight, new_flight)
      and may_offer(tx.user_id, :rear, old_flight, new_flight)
  })

  kept = tx.keeps_rule("only its observer offers a seat, until they seal or leave it", holds)
  proved require kept
}

fn may_offer(user_id: Str, seat: Seat, old_flight: Flight?, new_flight: Flight?) -> Bool {
  changed = new_flight else return true
  previous = old_flight else return not changed.is_offered(seat)
  observer_id = previous.plan.observer_id(seat)
  if changed.plan.observer_id(seat) != observer_id
      or changed.sealed_at(seat) != previous.sealed_at(seat) {
    return not changed.is_offered(seat)
  }

  changed.is_offered(seat) == previous.is_offered(seat)
    or (observer_id == user_id and not previous.is_sealed(seat))
}

fn nobody_is_pushed_out(before: State, after: State, edit tx: Tx) {
  holds = after.flights.all_changes(before.flights, (_, old_flight, new_flight) => {
    not is_pushed_out(tx.members, :front, old_flight, new_flight)
      and not is_pushed_out(tx.members, :rear, old_flight, new_flight)
  })

  kept = tx.keeps_rule(
    "after a seal, an observer with a working account only leaves by their own offer",
    holds,
  )
  proved require kept
}

// Withdrawing an invitation removes its account.
fn is_pushed_out(
  accounts: members.Members,
  seat: Seat,
  old_flight: Flight?,
  new_flight: Flight?,
) -> Bool {
  previous = old_flight else return false
  observer_id = previous.plan.observer_id(seat)
  account = accounts.get(observer_id) else return false
  seals_of(previous) != (none, none)
    and not account.disabled
    and not previous.is_offered(seat)
    and new_flight?.plan.observer_id(seat) != observer_id
}

fn new_crew_is_uncorrected(before: State, after: State, edit tx: Tx) {
  holds = after.flights.all_changes(before.flights, (_, old_flight, new_flight) => {
    observers_of(old_flight) == observers_of(new_flight) or is_uncorrected(new_flight)
  })

  kept = tx.keeps_rule("a new observer starts with no watch correction", holds)
  proved require kept
}

fn observers_of(saved: Flight?) -> (Text, Text)? {
  plan = try saved?.plan
  (plan.front_id, plan.rear_id)
}

fn is_uncorrected(saved: Flight?) -> Bool { saved is none or saved?.method.watch_correction == 0 }
