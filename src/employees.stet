// The routes for the company's employees.
import json { Json }
import server/http { Request, SignedIn }
import server/verbs { Verbs }
import ./access
import ./state { database, State }

pub fn add_routes(edit router: http.Router<Text>) { router.read("GET /me", show_me) }

data Profile is Json {
  id: Text,
  name: Text,
  skills: List<Text>,
  manager: Text?,
  is_personnel: Bool,
}

fn profile(state: State, id: Str) -> Profile {
  employee = state.employee(id)
  Profile {
    id,
    name: employee.name,
    skills: employee.skills,
    manager: employee.manager,
    is_personnel: employee.is_personnel,
  }
}

fn show_me(caller: SignedIn<Text>, request: Request) -> Profile {
  database.read(request, state => profile(state, access.viewer(state, caller.id).id))
}
