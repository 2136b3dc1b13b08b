// The rules for writing in a log and sealing it.
part of state

fn only_observer_writes(before: State, after: State, edit tx: Tx) {
  holds = after.logs.all_changes(before.logs, ((flight_id, observer_id), _, _) => {
    observer_id == tx.user_id
      and before.flights.get(flight_id) is some(saved)
      and saved.plan.seat_of(observer_id) is not none
  })

  kept = tx.keeps_rule("only its observer writes in a log", holds)
  proved require kept
}

fn only_observer_seals(before: State, after: State, edit tx: Tx) {
  holds = after.flights.all_changes(before.flights, (_, old_flight, new_flight) => {
    may_seal(tx.user_id, :front, old_flight, new_flight)
      and may_seal(tx.user_id, :rear, old_flight, new_flight)
  })

  kept = tx.keeps_rule("only its observer seals a log", holds)
  proved require kept
}

fn may_seal(user_id: Str, seat: Seat, old_flight: Flight?, new_flight: Flight?) -> Bool {
  changed = new_flight else return true
  changed.sealed_at(seat) == old_flight?.sealed_at(seat)
    or changed.plan.observer_id(seat) == user_id
}

fn sealed_log_never_changes(before: State, after: State, edit tx: Tx) {
  holds = after.logs.all_changes(before.logs, ((flight_id, observer_id), _, _) => {
    not has_sealed(before.flights.get(flight_id), observer_id)
  })

  kept = tx.keeps_rule("a sealed log never changes", holds)
  proved require kept
}

fn has_sealed(saved: Flight?, observer_id: Str) -> Bool {
  Flight { plan, front_sealed_at, rear_sealed_at, .. } = saved else return false
  (plan.front_id == observer_id and front_sealed_at is not none)
    or (plan.rear_id == observer_id and rear_sealed_at is not none)
}

fn seal_is_never_undone(before: State, after: State, edit tx: Tx) {
  holds = after.flights.all_changes(before.flights, (_, old_flight, new_flight) => {
    keeps_seal(:front, old_flight, new_flight) and keeps_seal(:rear, old_flight, new_flight)
  })

  kept = tx.keeps_rule("a sealed log isn't reopened, replaced or deleted", holds)
  proved require kept
}

fn keeps_seal(seat: Seat, old_flight: Flight?, new_flight: Flight?) -> Bool {
  previous = old_flight else return true
  if not previous.is_sealed(seat) { return true }
  changed = new_flight else return false
  changed.sealed_at(seat) == previous.sealed_at(seat)
    and changed.plan.observer_id(seat) == previous.plan.observer_id(seat)
}

fn archived_logs_wait(before: State, after: State, edit tx: Tx) {
  none_written = after.logs.all_changes(before.logs, ((flight_id, _), _, _) => {
    before.flights.get(flight_id)?.is_archived != true
  })

  none_sealed = after.flights.all_changes(before.flights, (_, old_flight, new_flight) => {
    old_flight?.is_archived != true or seals_of(old_flight) == seals_of(new_flight)
  })

  kept = tx.keeps_rule(
    "an archived flight's logs aren't written or sealed",
    none_written and none_sealed,
  )
  proved require kept
}
