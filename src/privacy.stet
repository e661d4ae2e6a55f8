// Proves that the record of a resignation changes nothing that a colleague reads, and that only the
// leftovers show a decline's reason. Nothing calls this code.
import error
import json
import ./clearances
import ./departures
import ./invitations
import ./items
import ./leftovers
import ./offers
import ./paging { Paging }
import ./profiles { Logins }
import ./state { Departure, Reason, State }

// Every GET route that reads the stored data, but for GET /departures, which walks the very table
// that changes. Add a case for each new one.
pub type Get =
  | me
  | directory(Paging)
  | profile(id: Text)
  | resets(id: Text, paging: Paging)
  | owned_items(owner: Text, paging: Paging)
  | item(id: Text)
  | offers
  | departure(id: Text)
  | leftovers(id: Text, paging: Paging)
  | clearances(Paging)
  | clearance(id: Text)

fn reply_to(state: State, logins: any Logins, user: Str, get: Get) -> Text {
  match get {
    :me => json.encode(profiles.own_profile(state, logins, user))
    :directory(paging) => json.encode(profiles.directory(state, logins, user, paging))
    :profile(id) => json.encode(profiles.find_profile(state, logins, user, id))
    :resets(id, paging) => json.encode(invitations.resets_of(state, user, id, paging))
    :owned_items(owner, paging) => json.encode(items.owned_items(state, user, owner, paging))
    :item(id) => json.encode(items.find_item(state, user, id))
    :offers => json.encode(offers.open_offers(state, user))
    :departure(id) => json.encode(departures.progress(state, user, id))
    :leftovers(id, paging) => json.encode(leftovers.left_by(state, user, id, paging))
    :clearances(paging) => json.encode(clearances.summaries(state, user, paging))
    :clearance(id) => json.encode(clearances.record(state, user, id))
  }
}

type Outcome = replied(Text) | refused(error.Error)

fn outcome_of(state: State, logins: any Logins, user: Str, get: Get) -> Outcome {
  :replied(reply_to(state, logins, user, get) catch refusal { return :refused(refusal) })
}

// The offers and the clearance that follow a resignation do show, as README.md says.
pub fn resignation_changes_no_reply(
  edit state: State,
  logins: any Logins,
  user: Str,
  get: Get,
  leaver: Text,
  departure: Departure,
) -> ProofOnly<Bool> fails nothing {
  claim if not (old state).is_overseer(user, leaver) { result }

  before = outcome_of(state, logins, user, get)
  state.departures.put(leaver, departure)
  after = outcome_of(state, logins, user, get)
  proof_only(identical(before, after))
}

// `leftovers.left_by` claims who reads that list, and which reasons it has.
pub fn reason_changes_no_other_reply(
  edit state: State,
  logins: any Logins,
  user: Str,
  get: Get,
  key: (Text, Text),
  reason: Reason,
) -> ProofOnly<Bool> fails nothing {
  claim if get is not :leftovers(_, _) { result }

  before = outcome_of(state, logins, user, get)
  state.reasons.put(key, reason)
  after = outcome_of(state, logins, user, get)
  proof_only(identical(before, after))
}
