// The rules for surveys.
part of state

fn only_ecologist_surveys(before: State, after: State, edit tx: Tx) {
  holds = has_same_surveys(before, after) or is_ecologist(tx)
  kept = tx.keeps_rule("only an ecologist makes, changes or deletes a survey", holds)
  proved require kept
}

fn surveys_leave_flights_alone(before: State, after: State, edit tx: Tx) {
  has_same_flights = after.flights.all_changes(before.flights, (_, _, _) => false)
    and after.logs.all_changes(before.logs, (_, _, _) => false)
    and after.amendments.all_changes(before.amendments, (_, _, _) => false)
  holds = has_same_surveys(before, after) or has_same_flights
  kept = tx.keeps_rule("a change to a survey changes no flight, log or record", holds)
  proved require kept
}

fn has_same_surveys(before: State, after: State) -> Bool {
  after.surveys.all_changes(before.surveys, (_, _, _) => false)
}
