// The route that tells a leaver's manager which items have no offer, and why.
part leftovers_proofs

import json { Json }
import server/http { Request, SignedIn }
import server/verbs { Verbs }
import ./access
import ./paging { Page, Paging }
import ./state { database, decline_limit, Item, State, tag_key }

pub fn add_routes(edit router: http.Router<Text>) {
  router.read("GET /departures/:id/leftovers", list)
}

pub type Why = no_skills | declined | unplaced
pub data Decline is Json { by: Text, reason: Text? = none }
pub data Leftover is Json { id: Text, name: Text, declines: List<Decline>, why: Why }

fn list(caller: SignedIn<Text>, request: Request, id: Str, paging: Paging) -> Page<Leftover> {
  database.read(request, state => left_by(state, caller.id, id, paging))
}

pub fn left_by(state: State, user: Str, leaver: Str, paging: Paging) -> Page<Leftover> {
  claim succeeds
    == (state.may_look_at(user, leaver) and state.has_resigned(leaver) and user != leaver)
  claim if succeeds {
    every left in result.results { is_true_leftover(state, user, leaver, left) }
  }

  access.viewer(state, user).check_sees_leftovers(state, leaver)
  owned = state.items.all_with_key(it => it.owner, leaver)
  ids = owned.page(paging.from, paging.limit, (id, item) => {
    if item.offer is none { copy id } else { none }
  })

  items = ids.items.map(id => state.item(id))
  whys = explain(state, leaver, items)
  results = List.filled_by(items.size, at => Leftover {
    id: ids.items[at],
    name: items[at].about.name,
    declines: items[at].declined_by.map(by => Decline {
      by,
      reason: reason_for(state, user, ids.items[at], by),
    }),
    why: whys[at],
  })

  Page { results, next: ids.next }
}

// The reader may be leaving too, and isn't shown a reason that was also given for an item of
// theirs.
fn reason_for(state: State, reader: Str, id: Str, decliner: Str) -> Text? {
  reason = try state.reasons.get((id, decliner))
  if reason.leavers.has(reader) { none } else { copy reason.text }
}

// Why each of a leaver's items has no offer. It looks at neither resignations nor conflicts, so it
// can't give them away. One walk of the employees serves all of the items.
fn explain(state: State, leaver: Str, items: [Item]) -> List<Why> {
  claim result.size == items.size
  claim every at, item in items {
    is_true_why(item, result[at], person => is_skilled_colleague(state, leaver, item, person))
  }

  var whys = List.filled(items.size, Why.no_skills)
  if items.is_empty() { return whys }
  needs = items.map(item => item.about.skills.map(skill => tag_key(skill)))
  for row in state.employees.all() {
    invariant whys.size == items.size
    invariant every at, item in items {
      is_true_why(
        item,
        whys[at],
        one => is_skilled_colleague(state, leaver, item, one) and not _rest.rows_left().has(one),
      )
    }

    person = row.key()
    if person == leaver or not state.works_here(person) { continue }
    spec earlier = whys
    skills = Set.of(row.value().skills.map(skill => tag_key(skill)))
    for at, item in items {
      invariant whys.size == items.size
      invariant every other, one in items {
        whys[other]
          == if other < at and state.is_skilled_for(person, one) {
            with_one_more(one, earlier[other], person)
          } else {
            earlier[other]
          }
      }

      if whys[at] is :unplaced or not needs[at].all(skill => skills.has(skill)) { continue }
      is_declined = item.is_declined_too_often() or item.declined_by.has(person)
      whys[at] = if is_declined { :declined } else { :unplaced }
    }
  }

  whys
}
