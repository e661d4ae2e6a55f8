// Who may do what. Handlers ask these functions, and don't test the caller themselves.
import error
import ./state { Item, State }

// Who is asking. Clearance ends all of their rights, except to see their own profile.
pub check Viewer { pub readonly id: Text, is_personnel: Bool }

pub fn viewer(state: State, id: Str) -> Viewer {
  if not state.works_here(id) {
    fail error.forbidden("You have left the company.", code: "cleared")
  }

  Viewer { id, is_personnel: state.is_personnel(id) }
}

pub fn Viewer.check_personnel(self) {
  if not @is_personnel {
    fail error.forbidden("Only personnel may do that.", code: "not_allowed")
  }
}

// A leaver could otherwise make or take an account, or choose who settles their own departure.
pub fn Viewer.check_staying_personnel(self, state: State) {
  @check_personnel()
  if not state.is_staying(@id) {
    fail error.forbidden("You can't do that once you have resigned.", code: "not_allowed")
  }
}

// Someone else has to do it, so that an edit never leaves personnel empty.
pub fn Viewer.check_may_demote(self, id: Str) {
  if id == @id {
    fail error.forbidden("You can't take yourself out of personnel.", code: "not_allowed")
  }
}

pub fn Viewer.check_may_reset(self, state: State, id: Str) {
  @check_staying_personnel(state)
  if not state.employees.has(id) { fail error.not_found() }
  if id == @id {
    fail error.forbidden("You can't reset your own password.", code: "not_allowed")
  }
}

// Whether the viewer may see what an employee owns, and whether they have resigned.
pub fn Viewer.oversees(self, state: State, id: Str) -> Bool {
  @is_personnel or id == @id or state.employees.get(id)?.manager == @id
}

// Anyone else gets 404, as for an employee who doesn't exist.
pub fn Viewer.check_oversees(self, state: State, id: Str) {
  if not (state.employees.has(id) and @oversees(state, id)) { fail error.not_found() }
}

pub fn Viewer.check_sees_item(self, state: State, id: Str) {
  item = error.found(state.items.get(id))
  if not item.is_offered_to(@id) { @check_oversees(state, item.owner) }
}

// Or someone in personnel could drop what they own, and then resign with nothing to hand over.
pub fn Viewer.check_not_owner(self, item: Item) {
  if item.owner == @id {
    fail error.forbidden(
      "Someone else in personnel has to change your own items.",
      code: "not_allowed",
    )
  }
}

// The directory has everyone who works here, and personnel also see those who have left.
pub fn Viewer.sees_profile(self, state: State, id: Str) -> Bool {
  state.works_here(id) or (@is_personnel and state.employees.has(id))
}

pub fn Viewer.is_self(self, id: Str) -> Bool { id == @id }

// Workloads give a resignation away, even a report's, so anyone else sees only their own. A
// leaver's manager needs them all to choose successors.
pub fn Viewer.sees_every_workload(self, state: State) -> Bool {
  @is_personnel or state.manages_a_leaver(@id)
}

pub fn Viewer.check_may_resign(self, state: State, id: Str) {
  @check_oversees(state, id)
  if id != @id { @check_staying_personnel(state) }
}

// Only its successor may answer an offer. One that's been answered or withdrawn no longer exists.
pub fn Viewer.check_may_answer(self, state: State, offer_id: Str) {
  claim if succeeds { state.is_offer_to(@id, offer_id) }

  ids = state.items_in(offer_id)
  if ids.is_empty() or not ids.all(id => state.item(id).is_offered_to(@id)) {
    fail error.not_found()
  }
}

// Someone who is leaving may be named, since a refusal would tell the decliner that they are.
pub fn check_may_name(state: State, decliner: Str, colleague: Str) {
  if colleague == decliner or not state.works_here(colleague) {
    fail error.bad_request(
      "The colleague has to be someone else who works here.",
      code: "bad_colleague",
    )
  }
}

pub fn Viewer.check_may_settle(self, state: State, leaver: Str) {
  @check_oversees(state, leaver)
  if not state.departures.has(leaver) { fail error.not_found() }
  if not state.may_settle(@id, leaver) {
    fail error.forbidden("That's for the leaver's manager to do.", code: "not_allowed")
  }
}

// The leaver is kept out even if they're in personnel, so that colleagues can be frank.
pub fn Viewer.check_sees_leftovers(self, state: State, leaver: Str) {
  @check_oversees(state, leaver)
  if not state.departures.has(leaver) { fail error.not_found() }
  if leaver == @id {
    fail error.forbidden("That's for your manager and personnel to read.", code: "not_allowed")
  }
}
