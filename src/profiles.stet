// The routes that show employees' profiles, each with just the fields that its reader may see.
import error
import json { Json }
import server/http { Request, SignedIn }
import server/members { Members }
import server/saved_state
import server/verbs { Verbs }
import ./access
import ./paging { Page, Paging }
import ./state { database, State, Status }

pub fn add_routes(edit router: http.Router<Text>) {
  router.read("GET /me", show_me)
  router.read("GET /employees", list)
  router.read("GET /employees/:id", show)
}

pub data Profile is Json {
  id: Text,
  login: Text?,
  name: Text,
  skills: List<Text>,
  manager: Text?,
  is_personnel: Bool,
  workload: Int?,
  status: Status?,
}

// Gives an employee's login, by their id. The library keeps those apart from the State.
pub trait Logins { login_of(self, id: Str) -> Text }

pub Members is Logins {
  fn login_of(self, id: Str) -> Text { @get(id)?.name else panic("every employee has an account") }
}

// The accounts are fetched last, so they include everyone in the State, even during a hiring.
fn read_with_logins<T: Copy + Owned>(
  request: Request,
  f: pure fn(State, Members) -> T fails error.Error,
) -> T {
  snapshot = database.state()
  accounts = database.members()
  saved_state.read(request, snapshot, state => f(state, accounts))
}

// The workload, status and login are each true if `user` may see them, and otherwise left out.
spec fn Profile.is_right_for(self, state: State, logins: any Logins, user: Str) -> Bool {
  @workload == (if state.may_see_workload(user, @id) { some(state.workload(@id)) } else { none })
    and @status == (if state.is_overseer(user, @id) { some(state.status(@id)) } else { none })
    and @login == (if state.is_overseer(user, @id) { some(logins.login_of(@id)) } else { none })
}

// All of it, which is only for the employee and personnel.
pub fn whole_profile(state: State, id: Str, login: Str) -> Profile {
  employee = state.employee(id)
  Profile {
    id,
    login,
    name: employee.name,
    skills: employee.skills,
    manager: employee.manager,
    is_personnel: employee.is_personnel,
    workload: state.workload(id),
    status: state.status(id),
  }
}

// `sees_every_workload` takes a walk of the viewer's reports, so a list works it out just once.
fn profile_for(
  viewer: access.Viewer,
  state: State,
  logins: any Logins,
  id: Str,
  sees_every_workload: Bool,
) -> Profile {
  whole = whole_profile(state, id, logins.login_of(id))
  is_overseer = viewer.oversees(state, id)
  Profile {
    ..whole,
    login: if is_overseer { whole.login } else { none },
    workload: if sees_every_workload or viewer.is_self(id) { whole.workload } else { none },
    status: if is_overseer { whole.status } else { none },
  }
}

fn show_me(caller: SignedIn<Text>, request: Request) -> Profile {
  read_with_logins(request, (state, logins) => own_profile(state, logins, caller.id))
}

pub fn own_profile(state: State, logins: any Logins, user: Str) -> Profile {
  claim result.id == user and result.is_right_for(state, logins, user)

  whole_profile(state, user, logins.login_of(user))
}

fn show(caller: SignedIn<Text>, request: Request, id: Str) -> Profile {
  read_with_logins(request, (state, logins) => find_profile(state, logins, caller.id, id))
}

pub fn find_profile(state: State, logins: any Logins, user: Str, id: Str) -> Profile {
  claim if succeeds { result.id == id and result.is_right_for(state, logins, user) }

  viewer = access.viewer(state, user)
  if not viewer.sees_profile(state, id) { fail error.not_found() }
  profile_for(viewer, state, logins, id, viewer.sees_every_workload(state))
}

fn list(caller: SignedIn<Text>, request: Request, paging: Paging) -> Page<Profile> {
  read_with_logins(request, (state, logins) => directory(state, logins, caller.id, paging))
}

pub fn directory(state: State, logins: any Logins, user: Str, paging: Paging) -> Page<Profile> {
  claim if succeeds {
    every shown in result.results { shown.is_right_for(state, logins, user) }
  }

  viewer = access.viewer(state, user)
  ids = state.employees.all().page(paging.from, paging.limit, (id, _) => {
    if viewer.sees_profile(state, id) { copy id } else { none }
  })

  sees_every_workload = viewer.sees_every_workload(state)
  Page.of_ids(ids, id => profile_for(viewer, state, logins, id, sees_every_workload))
}
