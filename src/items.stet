// The routes for the register of who owns what.
import error
import json { Json }
import server/http { Created, Reply, Request, Response, SignedIn }
import server/verbs { Verbs }
import ./access
import ./paging { Page, Paging }
import ./planner
import ./state {
  database, Description, Effort, Item, ItemSkills, Kind, max_items, Name, State, Tag,
}

pub fn add_routes(edit router: http.Router<Text>) {
  router.read("GET /employees/:id/items", list_owned)
  router.read("GET /items/:id", show)
  router.write("POST /items", add)
  router.write("PATCH /items/:id", change)
  router.write("DELETE /items/:id", remove)
}

pub type ItemIds = List<Text> where not it.is_empty(), "must name an item"

pub data ItemView {
  id: Text,
  name: Text,
  kind: Kind,
  skills: List<Text>,
  effort: Int,
  group: Text?,
  owner: Text,
  conflicts: List<Text>,
  offered_to: Text?,
  declined_by: List<Text>,
}

pub ItemView is Json

pub fn view(state: State, id: Str) -> ItemView {
  item = state.item(id)
  Description { name, kind, skills, effort, group } = item.about
  ItemView {
    id,
    name,
    kind,
    skills,
    effort,
    group,
    owner: item.owner,
    conflicts: state.conflicts_of(id),
    offered_to: item.offer?.successor,
    declined_by: item.declined_by,
  }
}

fn show(caller: SignedIn<Text>, request: Request, id: Str) -> ItemView {
  database.read(request, state => find_item(state, caller.id, id))
}

pub fn find_item(state: State, user: Str, id: Str) -> ItemView {
  claim if succeeds {
    result.id == id and state.is_here(user) and state.may_see_item(user, id)
  }

  claim if state.is_sound() and state.is_here(user) and state.may_see_item(user, id) { succeeds }

  access.viewer(state, user).check_sees_item(state, id)
  view(state, id)
}

fn list_owned(caller: SignedIn<Text>, request: Request, id: Str, paging: Paging) -> Page<ItemView> {
  database.read(request, state => owned_items(state, caller.id, id, paging))
}

pub fn owned_items(state: State, user: Str, owner: Str, paging: Paging) -> Page<ItemView> {
  claim succeeds == state.may_look_at(user, owner)
  claim if succeeds {
    every item in result.results { item.owner == owner }
  }

  access.viewer(state, user).check_oversees(state, owner)
  owned = state.items.all_with_key(it => it.owner, owner)
  Page.of_ids(owned.page(paging.from, paging.limit, (id, _) => copy id), id => view(state, id))
}

data NewItem is Json {
  owner: Text,
  name: Name,
  kind: Kind,
  skills: ItemSkills = [],
  effort: Effort = 1,
  group: Tag? = none,
}

fn add(caller: SignedIn<Text>, request: Request, new: NewItem) -> Response {
  database.write(request, caller, (state, tx) => {
    access.viewer(state, tx.user_id).check_personnel()
    NewItem { owner, name, kind, skills, effort, group } = new
    if not state.works_here(owner) {
      fail error.bad_request("The owner has to work here.", code: "bad_owner")
    }

    if state.items.size() >= max_items or state.room(owner) <= 0 {
      fail error.conflict("There are too many items.", code: "too_many_items")
    }

    id = tx.new_id()
    state.items.insert(id, Item { about: Description { name, kind, skills, effort, group }, owner })
    if state.is_leaving(owner) { planner.propose(edit state, edit tx, [copy id]) }
    Created(view(state, id)).respond()
  })
}

// The owner isn't part of a Description, since it only changes by a handover.
fn change(
  caller: SignedIn<Text>,
  request: Request,
  id: Str,
  patch: http.Patch<Description>,
) -> Response {
  database.write(request, caller, (state, tx) => {
    item = editable_item(state, tx.user_id, id)
    state.items.put(id, Item { ..item, about: patch.applied_to(item.about) })
    http.json_of(200, view(state, id))
  })
}

fn remove(caller: SignedIn<Text>, request: Request, id: Str) -> Response {
  database.write(request, caller, (state, tx) => {
    _ = editable_item(state, tx.user_id, id)
    for other in state.conflicts_of(id) { state.remove_conflict(id, other) }
    state.items.remove(id)
    http.empty(204)
  })
}

// A successor gets what they were shown, and removing an item is no way round handing it over.
fn editable_item(state: State, user: Str, id: Str) -> Item {
  viewer = access.viewer(state, user)
  viewer.check_personnel()
  item = error.found(state.items.get(id))
  if state.is_leaving(item.owner) {
    fail error.conflict("The item is being handed over.", code: "in_handover")
  }

  viewer.check_not_owner(item)
  item
}
