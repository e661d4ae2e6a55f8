// The steps of a departure, from the resignation to the clearance. Each is part of one change, and
// access.stet has already said that the caller may take it.
import error
import server/saved_state { Tx }
import ./state { Clearance, Departure, State }

pub fn resign(edit state: State, edit tx: Tx, leaver: Str) {
  if state.departures.has(leaver) {
    fail error.conflict("They have already resigned.", code: "already_resigned")
  }

  state.departures.insert(leaver, Departure { resigned_at: tx.now, recorded_by: tx.user_id })
  clear_if_done(edit state, edit tx, leaver)
}

fn clear_if_done(edit state: State, edit tx: Tx, leaver: Str) {
  if state.owns_anything(leaver) { return }
  state.clearances.insert(leaver, Clearance {
    name: state.employee(leaver).name,
    cleared_at: tx.now,
  })

  tx.withhold_stored_responses(leaver)
}
