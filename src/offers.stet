// The routes with which a successor sees and answers their offers.
import json { Json }
import server/http { Body, Later, Request, Response, SignedIn }
import server/verbs { Verbs }
import ./access
import ./handover
import ./items { ItemIds, ItemView }
import ./state { database, ReasonText, State }

pub fn add_routes(edit router: http.Router<Text>) {
  router.read("GET /offers", list)
  router.write("POST /offers/:id/accept", accept)
  router.write("POST /offers/:id/decline", decline)
}

pub data OfferView is Json { id: Text, items: List<ItemView> }
pub data Offers is Json { results: List<OfferView> }

fn list(caller: SignedIn<Text>, request: Request) -> Offers {
  database.read(request, state => open_offers(state, caller.id))
}

pub fn open_offers(state: State, user: Str) -> Offers {
  claim if succeeds {
    every offer in result.results {
      every item in offer.items { item.offered_to == user }
    }
  }

  viewer = access.viewer(state, user)
  var offers = Map<Text, OfferView>()
  for item_id in state.offered_to(viewer.id) {
    invariant every _, offer in offers {
      every item in offer.items { item.offered_to == user }
    }

    id = state.item(item_id).offer?.id else panic("it was found by its offer")
    offers.get_or_insert(id, OfferView { id, items: [] }).items.push(items.view(state, item_id))
  }

  Offers { results: offers.values() }
}

// An answer is for the `items` that it lists, or without them, for the whole offer.
data Acceptance is Json { items: ItemIds? = none }
data Decline is Json { items: ItemIds? = none, reason: ReasonText? = none, pass_to: Text? = none }

fn accept(
  caller: SignedIn<Text>,
  request: Request,
  id: Str,
  body: Body,
  sent: Later<Acceptance>,
) -> Response {
  answer = if body.bytes.is_empty() { Acceptance {} } else { sent.read() }
  database.write(request, caller, (state, tx) => {
    access.viewer(state, tx.user_id).check_may_answer(state, id)
    handover.accept(edit state, edit tx, id, answer.items)
    http.empty(204)
  })
}

fn decline(
  caller: SignedIn<Text>,
  request: Request,
  id: Str,
  body: Body,
  sent: Later<Decline>,
) -> Response {
  answer = if body.bytes.is_empty() { Decline {} } else { sent.read() }
  database.write(request, caller, (state, tx) => {
    access.viewer(state, tx.user_id).check_may_answer(state, id)
    handover.decline(edit state, edit tx, id, answer.items, answer.reason, answer.pass_to)
    http.empty(204)
  })
}
