// The life of a code, with which someone chooses a password. Personnel send one at a hiring, in a
// new invitation or by resetting a password, and its holder joins with it.
import error
import json { Json }
import client/new_token { NewToken }
import server/account
import server/auth
import server/http { Anyone, Created, NoLimit, Reply, Request, Response, SignedIn }
import server/members { Member }
import server/password_reset
import server/saved_state { Tx }
import server/verbs { Verbs }
import ./access
import ./paging { Page, Paging }
import ./profiles
import ./state { database, Employee, Reset, State }

pub fn add_routes(edit router: http.Router<Text>) {
  router.write("POST /employees/:id/invitation", add_invitation)
  router.write("POST /employees/:id/password-resets", add_reset)
  router.read("GET /employees/:id/password-resets", list_resets)

  // This hashes a password, so it gets a longer time limit.
  router.with(members.slow, group => group.write("POST /join", join))
}

// Every code is made here. It becomes the only one that works for the account, which is added if
// the login is new. The caller saves `employee`, which then says who sent the code, and when.
pub fn issue_code(edit tx: Tx, edit employee: Employee, login: Str, code: NewToken) -> Member {
  member = password_reset.invite_by_hand(edit tx, login, code, members.allowed_by_app(), database)
  employee.invited_by = tx.user_id
  employee.invitation_id = tx.new_id()
  member
}

// The last step of both a new invitation and a reset. Returns the employee's profile.
fn replace_code(edit state: State, edit tx: Tx, id: Str, code: NewToken) -> Response {
  spec is_allowed = (old state).is_staying_personnel((old tx).user_id)
  claim if not is_allowed { fails and password_reset.invite_by_hand never called }

  access.viewer(state, tx.user_id).check_staying_personnel(state)
  member = error.found(tx.members.get(id))
  if not member.invited {
    fail error.conflict("They have already joined.", code: "joined")
  }

  var employee = state.employee(id)
  _ = issue_code(edit tx, edit employee, member.name, code)
  state.employees.put(id, employee)
  Created(profiles.whole_profile(state, id, member.name)).respond()
}

// For a code that was lost or has expired. It can't open the account of someone who has joined.
fn add_invitation(caller: SignedIn<Text>, request: Request, id: Str) -> Response {
  code = auth.new_token()
  response =
    database.write(request, caller, (state, tx) => { invite_again(edit state, edit tx, id, code) })

  response.with_token("code", code)
}

// After a reset, a new code opens the account just as the reset's did, so it's listed as one too.
fn invite_again(edit state: State, edit tx: Tx, id: Str, code: NewToken) -> Response {
  spec was_reset = any key: Text { (old state).resets.row((id, key)) is not none }
  claim if not was_reset { identical(state.resets, (old state).resets) }
  claim if succeeds and was_reset {
    has_new_reset(old state, state, id, (old tx).user_id, (old tx).now)
  }

  response = replace_code(edit state, edit tx, id, code)
  if state.resets.count_under(id) > 0 { record_reset(edit state, edit tx, id) }
  response
}

// For a password that was forgotten or stolen. The reply has the code for choosing a new one.
fn add_reset(caller: SignedIn<Text>, request: Request, id: Str) -> Response {
  code = auth.new_token()
  response = database.write(request, caller, (state, tx) => {
    reset_password(edit state, edit tx, id)
    replace_code(edit state, edit tx, id, code)
  })

  response.with_token("code", code)
}

// Ends their password, tokens and codes, which leaves them as someone who hasn't joined. Its record
// ends the codes that they have sent (`check_sender`).
fn reset_password(edit state: State, edit tx: Tx, id: Str) {
  spec is_allowed = (old state).may_reset((old tx).user_id, id)
  claim before members.set_password(_, member) { member == id and is_allowed }
  claim if succeeds { is_allowed and members.set_password returned _ }
  claim if succeeds {
    has_new_reset(old state, state, id, (old tx).user_id, (old tx).now)
  }

  access.viewer(state, tx.user_id).check_may_reset(state, id)
  if not state.works_here(id) {
    fail error.conflict("They have left the company.", code: "cleared")
  }

  record_reset(edit state, edit tx, id)
  members.set_password(edit tx, id, members.no_password(), members.allowed_by_app(), database)
}

fn record_reset(edit state: State, edit tx: Tx, id: Str) {
  state.resets.insert((id, tx.new_id()), Reset { by: tx.user_id, at: tx.now })
}

spec fn has_new_reset(before: State, after: State, id: Str, by: Str, at: Moment) -> Bool {
  any key: Text {
    before.resets.row((id, key)) is none
      and after.resets.row((id, key)) is some(reset)
      and reset.by == by
      and reset.at == at
  }
}

pub data ResetView is Json { by: Text, at: Moment }

fn list_resets(
  caller: SignedIn<Text>,
  request: Request,
  id: Str,
  paging: Paging,
) -> Page<ResetView> {
  database.read(request, state => resets_of(state, caller.id, id, paging))
}

pub fn resets_of(state: State, user: Str, id: Str, paging: Paging) -> Page<ResetView> {
  claim succeeds == state.may_look_at(user, id)

  access.viewer(state, user).check_oversees(state, id)
  oldest_first = state.resets.all().under(id)
  Page.of(oldest_first.page(paging.from, paging.limit, (_, reset) => ResetView {
    by: reset.by,
    at: reset.at,
  }))
}

data Joining is Json { code: Text, password: account.Password }

// The library limits the rate of this, and refuses a code that's used, replaced or expired.
fn join(_: Anyone<NoLimit>, request: Request, sent: Joining) -> Response {
  password_reset.finish(request, sent.code, sent.password, database, (draft, member) => {
    check_sender(draft.state, member.id)
    http.empty(204)
  })
}

// A code ends with its sender's rights or their reset, or they or a thief could keep it as a way
// back in. That's tested here, since a reset may have too many codes to end in one change. Ids sort
// in the order they were made, even if the clock is set back.
fn check_sender(state: State, invitee: Str) {
  if state.employee(invitee).invited_by is some(sender)
      and state.is_personnel(sender)
      and (latest_reset_id(state, sender) is not some(reset_id)
        or reset_id < invitation_id(state, invitee)) {
    return
  }

  fail error.forbidden("Ask personnel for a new code.", code: "bad_code")
}

fn latest_reset_id(state: State, id: Str) -> Text? {
  state.resets.all()
    .under(id)
    .reversed()
    .limit(1)
    .keys()
    .first()
    .map(((_, reset_id)) => copy reset_id)
}

// An invitation from before they had ids is no older than the invitee's latest reset, or else their
// account, whose id is "m" and then one from `Tx.new_id`. So it may seem older than it is, but
// never newer.
fn invitation_id(state: State, invitee: Str) -> Text {
  state.employee(invitee).invitation_id
    else latest_reset_id(state, invitee)
    else copy (invitee.strip_prefix("m") else panic("it's an account's id"))
}
