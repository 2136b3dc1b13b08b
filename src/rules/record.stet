// The rules for a flight's record of changes since its first seal.
part of state

fn each_change_is_recorded(before: State, after: State, edit tx: Tx) {
  holds = after.flights.all_changes(before.flights, (id, old_flight, new_flight) => {
    next = (id, before.amendments.count_under(id))
    added = if before.amendments.has(next) { none } else { after.amendments.get(next) }
    is_recorded(old_flight, new_flight, added?.changes else [])
  })

  kept = tx.keeps_rule(
    "after a seal, each change of strip, date, times or observer is added to the record",
    holds,
  )
  proved require kept
}

fn is_recorded(old_flight: Flight?, new_flight: Flight?, changes: [Change]) -> Bool {
  if seals_of(old_flight) == (none, none) { return true }
  was = old_flight?.plan else return true
  now = new_flight?.plan else return false
  (was.strip == now.strip or changes.any(it => it is :strip(_, _)))
    and (was.date == now.date or changes.any(it => it is :date(_, _)))
    and (was.starts == now.starts or changes.any(it => it is :starts(_, _)))
    and (was.ends == now.ends or changes.any(it => it is :ends(_, _)))
    and (was.front_id == now.front_id or changes.any(it => it is :observer(:front, _, _)))
    and (was.rear_id == now.rear_id or changes.any(it => it is :observer(:rear, _, _)))
}

fn each_entry_is_true(before: State, after: State, edit tx: Tx) {
  holds = after.amendments.all_changes(before.amendments, ((id, number), _, added) => {
    added is some(it)
      and number == before.amendments.count_under(id)
      and (it.author.id, it.at) == (tx.user_id, tx.now)
      and is_true_record(before.flights.get(id), after.flights.get(id), it.changes)
  })

  kept = tx.keeps_rule("the record only says what happened after a seal", holds)
  proved require kept
}

fn is_true_record(old_flight: Flight?, new_flight: Flight?, changes: [Change]) -> Bool {
  was = old_flight?.plan else return false
  now = new_flight?.plan else return false
  seals_of(old_flight) != (none, none)
    and not changes.is_empty()
    and changes.all(change => has_happened(change, was, now))
}

fn has_happened(change: Change, was: Plan, now: Plan) -> Bool {
  match change {
    :strip(first, last) => first != last and first == was.strip and last == now.strip
    :date(first, last) => first != last and first == was.date and last == now.date
    :starts(first, last) => first != last and first == was.starts and last == now.starts
    :ends(first, last) => first != last and first == was.ends and last == now.ends
    :observer(seat, first, last) => {
      first.id != last.id and first.id == was.observer_id(seat) and last.id == now.observer_id(seat)
    }
  }
}

fn each_replacement_is_explained(before: State, after: State, edit tx: Tx) {
  holds = after.amendments.all_changes(before.amendments, ((id, _), _, added) => {
    added is some(it)
      and before.flights.get(id) is some(previous)
      and it.changes.all(change => is_explained(change, it.reason, tx.members, previous))
  })

  kept = tx.keeps_rule("a replacement's entry gives the first reason that applied", holds)
  proved require kept
}

fn is_explained(
  change: Change,
  reason: Reason?,
  accounts: members.Members,
  previous: Flight,
) -> Bool {
  :observer(seat, leaver, _) = change else return true
  match reason {
    some(:offered) => previous.is_offered(seat)
    some(:disabled) => not previous.is_offered(seat) and accounts.get(leaver.id)?.disabled == true
    some(:withdrawn) => not previous.is_offered(seat) and accounts.get(leaver.id) is none
    none => false
  }
}

fn no_entry_is_altered(before: State, after: State, edit tx: Tx) {
  holds = after.amendments.all_old_rows(before.amendments, _ => false)
  kept = tx.keeps_rule("nothing in the record is altered or removed", holds)
  proved require kept
}
