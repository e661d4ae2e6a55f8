// The routes with which personnel let someone back in who has forgotten their password.
import error
import json { Json }
import server/auth
import server/http { Request, Response, SignedIn }
import server/members
import server/saved_state { Tx }
import server/verbs { Verbs }
import ./access
import ./employees
import ./paging { Page, Paging }
import ./state { database, Reset, State }

pub fn add_routes(edit router: http.Router<Text>) {
  router.write("POST /employees/:id/password-resets", add)
  router.read("GET /employees/:id/password-resets", list)
}

// The reply has the code with which the employee chooses a new password.
fn add(caller: SignedIn<Text>, request: Request, id: Str) -> Response {
  code = auth.new_token()
  response = database.write(request, caller, (state, tx) => {
    reset_password(edit state, edit tx, id)
    employees.renew_invitation(edit state, edit tx, id, code)
  })

  response.with_token("code", code)
}

// Ends their password, tokens and codes, which leaves them as someone who hasn't joined. Its record
// ends the codes that they have sent (`access.check_invitation`).
fn reset_password(edit state: State, edit tx: Tx, id: Str) {
  spec is_allowed = (old state).may_reset((old tx).user_id, id)
  claim before members.set_password(_, member) { member == id and is_allowed }
  claim if succeeds { is_allowed and members.set_password returned _ }
  claim if succeeds {
    any key: Text {
      (old state).resets.row((id, key)) is none
        and state.resets.row((id, key)) is some(reset)
        and reset.by == (old tx).user_id
        and reset.at == (old tx).now
    }
  }

  access.viewer(state, tx.user_id).check_may_reset(state, id)
  if not state.works_here(id) {
    fail error.conflict("They have left the company.", code: "cleared")
  }

  state.resets.insert((id, tx.new_id()), Reset { by: tx.user_id, at: tx.now })
  members.set_password(edit tx, id, members.no_password(), members.allowed_by_app(), database)
}

pub data ResetView is Json { by: Text, at: Moment }

fn list(caller: SignedIn<Text>, request: Request, id: Str, paging: Paging) -> Page<ResetView> {
  database.read(request, state => resets_of(state, caller.id, id, paging))
}

pub fn resets_of(state: State, user: Str, id: Str, paging: Paging) -> Page<ResetView> {
  claim succeeds == state.may_look_at(user, id)

  access.viewer(state, user).check_oversees(state, id)
  oldest_first = state.resets.all().under(id)
  Page.of(oldest_first.page(paging.from, paging.limit, (_, reset) => ResetView {
    by: reset.by,
    at: reset.at,
  }))
}
