// Logging in and out. Nobody signs up by themselves.
import error
import server/http { Anyone, NoLimit, Request, Response, SignedIn }
import server/members
import server/verbs { Verbs }
import ./state { database, Employee, Name }

pub fn add_routes(edit router: http.Router<Text>) {
  router.write("POST /logout", log_out)

  // These hash a password, so they get a longer time limit.
  router.with(members.slow, group => { group.write("POST /login", log_in) })
}

// Adds the member of personnel that ADMIN_NAME and ADMIN_PASSWORD describe, if that name is new.
pub fn add_admin() {
  members.add_admin_from_env_with("ADMIN_NAME", "ADMIN_PASSWORD", database, (draft, admin) => {
    name = Name.of(admin.name) else fail error.bad_request("ADMIN_NAME is too long")
    draft.state.employees.insert(admin.id, Employee { name, is_personnel: true })
  })
}

// server/members limits the rate of this itself.
fn log_in(_: Anyone<NoLimit>, request: Request) -> Response {
  members.log_in_by_name(request, database)
}

fn log_out(caller: SignedIn<Text>, request: Request) -> Response {
  members.log_out(request, caller, database)
}
