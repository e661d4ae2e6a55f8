// The first account, logging in and out, and changing a password. invitations.stet has joining.
import error
import json { Json }
import server/account
import server/http { Anyone, NoLimit, Request, Response, SignedIn }
import server/members
import server/verbs { Verbs }
import ./state { database, Employee, Name }

pub fn add_routes(edit router: http.Router<Text>) {
  router.write("POST /logout", log_out)

  // These hash a password, so they get a longer time limit.
  router.with(members.slow, group => {
    group.write("POST /login", log_in)
    group.write("PUT /me/password", change_password)
  })
}

// Adds the member of personnel that ADMIN_NAME and ADMIN_PASSWORD describe, if that name is new.
pub fn add_admin() {
  members.add_admin_from_env_with("ADMIN_NAME", "ADMIN_PASSWORD", database, (draft, admin) => {
    name = Name.of(admin.name) else fail error.bad_request("ADMIN_NAME is too long")
    draft.state.employees.insert(admin.id, Employee { name, is_personnel: true })
  })
}

// The library limits the rate of this.
fn log_in(_: Anyone<NoLimit>, request: Request) -> Response {
  members.log_in_by_name(request, database)
}

fn log_out(caller: SignedIn<Text>, request: Request) -> Response {
  members.log_out(request, caller, database)
}

data PasswordChange is Json { old_password: account.Password, new_password: account.Password }

fn change_password(caller: SignedIn<Text>, request: Request, sent: PasswordChange) -> Response {
  members.new_password(
    request,
    caller,
    sent.old_password,
    sent.new_password,
    database,
    (_, member) => { member.to_response() },
  )
}
