// Helpers for the tests that build a State by hand, with no server.
import ./profiles { Logins }
import ./state { Clearance, Conflict, Departure, State }

pub fn add_conflict(edit state: State, id: Str, other: Str) {
  state.conflicts.put((id, other), Conflict { marked_by: "hana" })
  state.conflicts.put((other, id), Conflict { marked_by: "hana" })
}

pub fn add_departure(edit state: State, id: Str) {
  state.departures.put(id, Departure { resigned_at: Moment.epoch(), recorded_by: id })
}

pub fn add_clearance(edit state: State, id: Str) {
  state.clearances.put(id, Clearance { name: id, cleared_at: Moment.epoch() })
}

// Such a State has no accounts.
pub data IdsAsLogins {}

pub IdsAsLogins is Logins {
  fn login_of(self, id: Str) -> Text { copy id }
}
