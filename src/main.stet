// Departing Employee Handover: finds successors for everything that a leaver owns, and clears the
// leaver once it has all been handed over. NOTES.md lists what must always hold, and rules.stet
// refuses any change that would break it.

import cores
import settings
import system
import server/auth
import server/config
import server/http
import server/members
import server/password_reset
import server/saved_state
import ./accounts
import ./clearances
import ./conflicts
import ./departures
import ./employees
import ./invitations
import ./items
import ./leftovers
import ./offers
import ./privacy
import ./profiles
import ./state { database }

// Nothing else takes a password away, so every reset is checked and recorded.
claim never uses members.set_password except [invitations.reset_password]

// Nothing else makes a code. The rules say who may hire, and `replace_code` who may invite
// again.
claim never uses password_reset.invite_by_hand except [employees.add, invitations.replace_code]

fn add_routes(edit router: http.Router<Text>) {
  accounts.add_routes(edit router)
  profiles.add_routes(edit router)
  employees.add_routes(edit router)
  invitations.add_routes(edit router)
  clearances.add_routes(edit router)

  // These plan, move or explain hundreds of items at once. The limits leave a wide margin, so
  // that neither a slow machine nor 10,000 people's longest skills get a resignation refused.
  router.with(http.Options { cpu: 10s, memory: 1 << 30 }, group => {
    items.add_routes(edit group)
    conflicts.add_routes(edit group)
    departures.add_routes(edit group)
    offers.add_routes(edit group)
    leftovers.add_routes(edit group)
  })

  router.health("/healthz", () => true)
}

fn sign_in(request: http.SignInRequest) -> auth.SignIn<Text> {
  members.identify_caller(request, database.members())
}

// HOSTS lists the names that the server answers to, and DATA is the folder for its data.
fn main() {
  system.private_file_modes()  // so that this machine's other users can't read what it saves
  host = settings.host("HOST") else "127.0.0.1"
  port = settings.port("PORT") else 8080

  http_config = http.Config {
    max_body: 65_536,
    logged_params: ["id"],  // The log shows each write's :id, so it mustn't be a secret.
  }

  // Check the settings first, since opening the data may upgrade it, and that can't be undone.
  http_config.validate(host)
  with saved_state.Store = database.open() {
    accounts.add_admin()
    cores.each(config.core_count(port), _ => {
      http.serve(
        host,
        port,
        http_config,
        sign_in,
        http.coded_errors,
        add_routes,
        store: database.upkeep(),
      )
    })
  }
}
