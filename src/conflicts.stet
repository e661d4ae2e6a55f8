// The routes that mark two items as conflicting duties, and lift that mark.
import error
import server/http { Request, Response, SignedIn }
import server/verbs { Verbs }
import ./access
import ./handover
import ./state { database, max_conflicts_each, State }

pub fn add_routes(edit router: http.Router<Text>) {
  router.write("PUT /items/:id/conflicts/:other", mark)
  router.write("DELETE /items/:id/conflicts/:other", lift)
}

fn mark(caller: SignedIn<Text>, request: Request, id: Str, other: Str) -> Response {
  database.write(request, caller, (state, tx) => {
    access.viewer(state, tx.user_id).check_personnel()
    check_pair(state, id, other)
    if state.conflicts.has((id, other)) { return http.empty(204) }
    if max(state.conflicts.count_under(id), state.conflicts.count_under(other))
        >= max_conflicts_each {
      fail error.conflict("An item has too many conflicts.", code: "too_many_conflicts")
    }

    handover.mark_conflict(edit state, edit tx, id, other)
    http.empty(204)
  })
}

fn lift(caller: SignedIn<Text>, request: Request, id: Str, other: Str) -> Response {
  database.write(request, caller, (state, tx) => {
    access.viewer(state, tx.user_id).check_personnel()
    check_pair(state, id, other)
    state.remove_conflict(id, other)
    http.empty(204)
  })
}

fn check_pair(state: State, id: Str, other: Str) {
  if not (state.items.has(id) and state.items.has(other)) { fail error.not_found() }
  if id == other {
    fail error.bad_request("An item can't conflict with itself.", code: "same_item")
  }
}
