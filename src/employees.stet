// The routes with which personnel hire and edit employees.
import error
import json { Json }
import client/new_token { NewToken }
import server/auth
import server/http { Created, Reply, Request, Response, SignedIn }
import server/members
import server/password_reset
import server/saved_state { Tx }
import server/verbs { Verbs }
import ./access
import ./profiles { Logins }
import ./state { database, Employee, EmployeeSkills, max_employees, Name, Reset, State }

pub fn add_routes(edit router: http.Router<Text>) {
  router.write("POST /employees", add)
  router.write("PATCH /employees/:id", change)
  router.write("POST /employees/:id/invitation", invite_again)
}

data NewEmployee is Json {
  login: Text,
  name: Name,
  skills: EmployeeSkills = [],
  manager: Text? = none,
  is_personnel: Bool = false,
}

// The reply has the code with which the employee chooses their password.
fn add(caller: SignedIn<Text>, request: Request, new: NewEmployee) -> Response {
  code = auth.new_token()
  response = database.write(request, caller, (state, tx) => {
    access.viewer(state, tx.user_id).check_staying_personnel(state)
    if state.employees.size() - state.clearances.size() >= max_employees {
      fail error.conflict("There are too many employees.", code: "too_many_employees")
    }

    if tx.members.any_by_name(new.login) is not none {
      fail error.conflict("That login is taken.", code: "taken")
    }

    member =
      password_reset.invite_by_hand(edit tx, new.login, code, members.allowed_by_app(), database)
    check_manager(state, member.id, new.manager)
    NewEmployee { name, skills, manager, is_personnel, .. } = new
    invitation_id = tx.new_id()
    state.employees.insert(member.id, Employee {
      name,
      skills,
      manager,
      is_personnel,
      invited_by: tx.user_id,
      invitation_id,
    })

    Created(profiles.whole_profile(state, member.id, member.name)).respond()
  })

  response.with_token("code", code)
}

// For a code that was lost or has expired. It can't open the account of someone who has joined.
fn invite_again(caller: SignedIn<Text>, request: Request, id: Str) -> Response {
  code = auth.new_token()
  response = database.write(request, caller, (state, tx) => {
    replace_invitation(edit state, edit tx, id, code)
  })

  response.with_token("code", code)
}

// After a reset, a new code opens the account just as the reset's did, so it's listed as one too.
fn replace_invitation(edit state: State, edit tx: Tx, id: Str, code: NewToken) -> Response {
  spec was_reset = any key: Text { (old state).resets.row((id, key)) is not none }
  claim if not was_reset { identical(state.resets, (old state).resets) }
  claim if succeeds and was_reset {
    any key: Text {
      (old state).resets.row((id, key)) is none
        and state.resets.row((id, key)) is some(reset)
        and reset.by == (old tx).user_id
        and reset.at == (old tx).now
    }
  }

  response = renew_invitation(edit state, edit tx, id, code)
  if state.resets.count_under(id) > 0 {
    state.resets.insert((id, tx.new_id()), Reset { by: tx.user_id, at: tx.now })
  }

  response
}

// Makes `code` the only one that works for an employee, and returns their profile.
pub fn renew_invitation(edit state: State, edit tx: Tx, id: Str, code: NewToken) -> Response {
  spec is_allowed = (old state).is_staying_personnel((old tx).user_id)
  claim if not is_allowed { fails and password_reset.invite_by_hand never called }

  access.viewer(state, tx.user_id).check_staying_personnel(state)
  member = error.found(tx.members.get(id))
  if not member.invited {
    fail error.conflict("They have already joined.", code: "joined")
  }

  _ = password_reset.invite_by_hand(edit tx, member.name, code, members.allowed_by_app(), database)
  invitation_id = tx.new_id()
  _ = state.employees.update(id, employee => {
    employee.invited_by = tx.user_id
    employee.invitation_id = invitation_id
  })

  Created(profiles.whole_profile(state, id, member.name)).respond()
}

data Details is Json { name: Name, skills: EmployeeSkills, manager: Text?, is_personnel: Bool }

fn change(
  caller: SignedIn<Text>,
  request: Request,
  id: Str,
  patch: http.Patch<Details>,
) -> Response {
  database.write(request, caller, (state, tx) => {
    viewer = access.viewer(state, tx.user_id)
    viewer.check_staying_personnel(state)
    was = error.found(state.employees.get(id))
    Details { name, skills, manager, is_personnel } = patch.applied_to(Details {
      name: was.name,
      skills: was.skills,
      manager: was.manager,
      is_personnel: was.is_personnel,
    })

    if manager != was.manager { check_manager(state, id, manager) }
    if was.is_personnel and not is_personnel {
      viewer.check_may_demote(id)
      tx.withhold_stored_responses(id)
    }

    state.employees.put(id, Employee { ..was, name, skills, manager, is_personnel })
    http.json_of(200, profiles.whole_profile(state, id, tx.members.login_of(id)))
  })
}

fn check_manager(state: State, employee: Str, manager: Text?) {
  if manager is some(id) and (id == employee or not state.works_here(id)) {
    fail error.bad_request(
      "The manager has to be someone else who works here.",
      code: "bad_manager",
    )
  }
}
