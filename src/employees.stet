// The routes with which personnel hire and edit employees.
import error
import json { Json }
import server/auth
import server/http { Created, Reply, Request, Response, SignedIn }
import server/verbs { Verbs }
import ./access
import ./invitations
import ./profiles { Logins }
import ./state { database, Employee, EmployeeSkills, max_employees, Name, State }

pub fn add_routes(edit router: http.Router<Text>) {
  router.write("POST /employees", add)
  router.write("PATCH /employees/:id", change)
}

data NewEmployee is Json {
  login: Text,
  name: Name,
  skills: EmployeeSkills = [],
  manager: Text? = none,
  is_personnel: Bool = false,
}

// The reply has the code with which the employee chooses their password.
fn add(caller: SignedIn<Text>, request: Request, new: NewEmployee) -> Response {
  code = auth.new_token()
  response = database.write(request, caller, (state, tx) => {
    access.viewer(state, tx.user_id).check_staying_personnel(state)
    if state.employees.size() - state.clearances.size() >= max_employees {
      fail error.conflict("There are too many employees.", code: "too_many_employees")
    }

    if tx.members.any_by_name(new.login) is not none {
      fail error.conflict("That login is taken.", code: "taken")
    }

    NewEmployee { login, name, skills, manager, is_personnel } = new
    var employee = Employee { name, skills, manager, is_personnel }
    member = invitations.issue_code(edit tx, edit employee, login, code)
    check_manager(state, member.id, new.manager)
    state.employees.insert(member.id, employee)
    Created(profiles.whole_profile(state, member.id, member.name)).respond()
  })

  response.with_token("code", code)
}

data Details is Json { name: Name, skills: EmployeeSkills, manager: Text?, is_personnel: Bool }

fn change(
  caller: SignedIn<Text>,
  request: Request,
  id: Str,
  patch: http.Patch<Details>,
) -> Response {
  database.write(request, caller, (state, tx) => {
    viewer = access.viewer(state, tx.user_id)
    viewer.check_staying_personnel(state)
    was = error.found(state.employees.get(id))
    Details { name, skills, manager, is_personnel } = patch.applied_to(Details {
      name: was.name,
      skills: was.skills,
      manager: was.manager,
      is_personnel: was.is_personnel,
    })

    if manager != was.manager { check_manager(state, id, manager) }
    if was.is_personnel and not is_personnel {
      viewer.check_may_demote(id)
      tx.withhold_stored_responses(id)
    }

    state.employees.put(id, Employee { ..was, name, skills, manager, is_personnel })
    http.json_of(200, profiles.whole_profile(state, id, tx.members.login_of(id)))
  })
}

fn check_manager(state: State, employee: Str, manager: Text?) {
  if manager is some(id) and (id == employee or not state.works_here(id)) {
    fail error.bad_request(
      "The manager has to be someone else who works here.",
      code: "bad_manager",
    )
  }
}
