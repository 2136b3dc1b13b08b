// The record of what has been changed on a flight since its first seal. Nothing here reads a log.
import server/backend { Tx, User }
import ../share/plan { Plan }
import ./access { is_theirs }
import ./account { Names }
import ./amendment { Amendment, Change, Named, Reason }
import ./flight { Flight, FlightId }
import ./state { State }

// Call this in the change that gives the saved flight this plan. `reason` is why an observer
// could be replaced, if one was.
pub fn record(edit db: State, tx: Tx, id: FlightId, saved: Flight, plan: Plan, reason: Reason?) {
  if not saved.has_seal() { return }
  changes = changes_between(db, saved.plan, plan)
  if changes.is_empty() { return }
  added = Amendment { author: named(db, tx.user_id), at: tx.now, changes, reason }
  db.amendments.insert((id, db.amendments.count_under(id)), added)
}

fn changes_between(db: State, was: Plan, now: Plan) -> List<Change> {
  var changes = List<Change>()
  if was.strip != now.strip { changes.push(:strip(was.strip, now.strip)) }
  if was.date != now.date { changes.push(:date(was.date, now.date)) }
  if was.starts != now.starts { changes.push(:starts(was.starts, now.starts)) }
  if was.ends != now.ends { changes.push(:ends(was.ends, now.ends)) }
  if was.front_id != now.front_id {
    changes.push(:observer(:front, named(db, was.front_id), named(db, now.front_id)))
  }

  if was.rear_id != now.rear_id {
    changes.push(:observer(:rear, named(db, was.rear_id), named(db, now.rear_id)))
  }

  changes
}

fn named(db: State, id: Str) -> Named { Named { id, name: account.name_of(db, id) } }

pub data ShownChange {
  at: Moment,
  author: Text,
  what: Text,
  was: Text,
  became: Text,
  reason: Text?,
}

// The oldest is first.
export query of_flight(user: User, db: State, id: Int) -> List<ShownChange> {
  claim succeeds == (db.flights.row(id) is some(saved) and is_theirs(user, saved))

  all_shown(db.names, access.amendments(db, user, id))
}

fn all_shown(names: Names, saved: [Amendment]) -> List<ShownChange> {
  saved.flat_map(it => it.changes.map(change => shown(names, it, change)))
}

fn shown(names: Names, saved: Amendment, change: Change) -> ShownChange {
  (what, was, became): (Text, Text, Text) = match change {
    :strip(was, became) => ("Strip", was, became)
    :date(was, became) => ("Date", "{was}", "{became}")
    :starts(was, became) => ("Start", "{was}", "{became}")
    :ends(was, became) => ("End", "{was}", "{became}")
    :observer(seat, was, became) => {
      ("{seat.title} observer", shown_name(names, was), shown_name(names, became))
    }
  }

  reason = if change is :observer(_, _, _) { saved.reason.map(it => Text(it.title)) } else { none }
  ShownChange { at: saved.at, author: shown_name(names, saved.author), what, was, became, reason }
}

// Anyone can take any name for a moment, so the one that was recorded may not say who it was.
fn shown_name(names: Names, person: Named) -> Text {
  if names.get(person.id) is some(current) and current != person.name {
    return "{person.name} (now {current})"
  }

  person.name
}
