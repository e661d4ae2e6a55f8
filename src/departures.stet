// The routes for resigning, and for following and settling a departure.
import error
import format
import json { Json }
import server/http { Created, Reply, Request, Response, SignedIn }
import server/verbs { Verbs }
import ./access
import ./clearances { HandoverView }
import ./handover
import ./items { ItemIds, ItemView }
import ./paging { Page, Paging }
import ./state { database, State, Status }

// A departure has the id of the employee who is leaving.
pub fn add_routes(edit router: http.Router<Text>) {
  router.write("POST /employees/:id/resignation", record_resignation)
  router.read("GET /departures", list_open)
  router.read("GET /departures/:id", show)
  router.write("POST /departures/:id/proposals", propose_rest)
  router.write("POST /departures/:id/settlements", settle)
}

pub data Summary is Json {
  id: Text,
  name: Text,
  status: Status,
  resigned_at: Moment,
  items_left: Int,
}

fn summary(state: State, id: Str) -> Summary {
  departure = state.departures.get(id) else panic("the id is a leaver's")
  Summary {
    id,
    name: state.employee(id).name,
    status: state.status(id),
    resigned_at: departure.resigned_at,
    items_left: state.items.count_by(it => it.owner, id),
  }
}

pub data Progress is Json {
  summary: format.Flat<Summary>,
  items: List<ItemView>,
  handovers: List<HandoverView>,
}

pub fn progress(state: State, user: Str, id: Str) -> Progress {
  claim succeeds == (state.may_look_at(user, id) and state.has_resigned(id))
  claim if succeeds { clearances.shows_handovers(state, id, result.handovers) }
  claim if succeeds {
    every item in result.items { item.owner == id }
  }

  access.viewer(state, user).check_oversees(state, id)
  if not state.departures.has(id) { fail error.not_found() }
  Progress {
    summary: format.Flat(summary(state, id)),
    items: state.owned_by(id).map(item_id => items.view(state, item_id)),
    handovers: clearances.handovers_by(state, id),
  }
}

fn record_resignation(caller: SignedIn<Text>, request: Request, id: Str) -> Response {
  database.write(request, caller, (state, tx) => {
    access.viewer(state, tx.user_id).check_may_resign(state, id)
    handover.resign(edit state, edit tx, id)
    Created(summary(state, id)).respond()
  })
}

fn show(caller: SignedIn<Text>, request: Request, id: Str) -> Progress {
  database.read(request, state => progress(state, caller.id, id))
}

fn list_open(caller: SignedIn<Text>, request: Request, paging: Paging) -> Page<Summary> {
  database.read(request, state => open_departures(state, caller.id, paging))
}

pub fn open_departures(state: State, user: Str, paging: Paging) -> Page<Summary> {
  claim if succeeds {
    every leaver in result.results { state.is_here(user) and state.is_overseer(user, leaver.id) }
  }

  viewer = access.viewer(state, user)
  ids = state.departures.all().page(paging.from, paging.limit, (id, _) => {
    if state.is_leaving(id) and viewer.oversees(state, id) { copy id } else { none }
  })

  Page.of_ids(ids, id => summary(state, id))
}

fn propose_rest(caller: SignedIn<Text>, request: Request, id: Str) -> Response {
  database.write(request, caller, (state, tx) => {
    access.viewer(state, tx.user_id).check_may_settle(state, id)
    handover.propose_rest(edit state, edit tx, id)
    http.json_of(200, summary(state, id))
  })
}

data Settlement is Json { successor: Text, items: ItemIds }

fn settle(caller: SignedIn<Text>, request: Request, id: Str, sent: Settlement) -> Response {
  database.write(request, caller, (state, tx) => {
    access.viewer(state, tx.user_id).check_may_settle(state, id)
    handover.settle(edit state, edit tx, id, sent.successor, Set.of(sent.items))
    http.json_of(200, summary(state, id))
  })
}
