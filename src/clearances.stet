// The routes with which personnel receive clearance records.
import error
import format
import json { Json }
import server/http { Request, SignedIn }
import server/verbs { Verbs }
import ./access
import ./paging { Page, Paging }
import ./state { Clearance, database, Decision, Kind, State }

// A clearance has the id of the employee who was cleared.
pub fn add_routes(edit router: http.Router<Text>) {
  router.read("GET /clearances", list)
  router.read("GET /clearances/:id", show)
}

pub data Summary is Json { id: Text, name: Text, resigned_at: Moment, cleared_at: Moment }

fn summary(state: State, id: Str, clearance: Clearance) -> Summary {
  departure = state.departures.get(id) else panic("only a leaver is cleared")
  Summary {
    id,
    name: clearance.name,
    resigned_at: departure.resigned_at,
    cleared_at: clearance.cleared_at,
  }
}

fn list(caller: SignedIn<Text>, request: Request, paging: Paging) -> Page<Summary> {
  database.read(request, state => summaries(state, caller.id, paging))
}

pub fn summaries(state: State, user: Str, paging: Paging) -> Page<Summary> {
  claim succeeds == state.is_personnel(user)

  access.viewer(state, user).check_personnel()
  newest_first = state.clearances.all_by(it => it.cleared_at).reversed()
  Page.of(
    newest_first.page(paging.from, paging.limit, (id, clearance) => summary(state, id, clearance))
  )
}

pub data HandoverView {
  item: Text,
  item_name: Text,
  kind: Kind,
  successor: Text,
  successor_name: Text,
  decision: Decision,
  decided_by: Text,
  at: Moment,
}

pub HandoverView is Json

// What a leaver has handed over so far.
pub fn handovers_by(state: State, leaver: Str) -> List<HandoverView> {
  claim shows_handovers(state, leaver, result)

  state.handovers.all().under(leaver).to_list().map((((_, item), handover)) => HandoverView {
    item,
    item_name: handover.item_name,
    kind: handover.kind,
    successor: handover.successor,
    successor_name: handover.successor_name,
    decision: handover.decision,
    decided_by: handover.decided_by,
    at: handover.at,
  })
}

// Whether these are all of a leaver's handovers, as they were recorded, and nobody else's.
pub spec fn shows_handovers(state: State, leaver: Str, views: [HandoverView]) -> Bool {
  (every view in views {
    state.handovers.row((leaver, view.item)) is some(saved)
      and view.item_name == saved.item_name
      and view.kind == saved.kind
      and view.successor == saved.successor
      and view.successor_name == saved.successor_name
      and view.decision == saved.decision
      and view.decided_by == saved.decided_by
      and view.at == saved.at
  })
    and every item: Text {
      if state.handovers.row((leaver, item)) is not none { views.any(view => view.item == item) }
    }
}

pub data Record is Json { summary: format.Flat<Summary>, handovers: List<HandoverView> }

fn show(caller: SignedIn<Text>, request: Request, id: Str) -> Record {
  database.read(request, state => record(state, caller.id, id))
}

pub fn record(state: State, user: Str, id: Str) -> Record {
  claim succeeds == (state.is_personnel(user) and state.clearances.row(id) is not none)
  claim if succeeds { shows_handovers(state, id, result.handovers) }

  access.viewer(state, user).check_personnel()
  clearance = error.found(state.clearances.get(id))
  Record { summary: format.Flat(summary(state, id, clearance)), handovers: handovers_by(state, id) }
}
