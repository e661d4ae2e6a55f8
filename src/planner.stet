// Proposes successors. Items are gathered into bundles, and each bundle is offered to one person.
import server/saved_state { Tx }
import ./ranking { Candidate, Roster, Vacancy }
import ./state { Offer, State }

// Offers each of these items, which have no offer now, to a successor. One that nobody can take is
// left for its owner's manager.
pub fn propose(edit state: State, edit tx: Tx, ids: [Text]) {
  if ids.is_empty() { return }
  var roster = stayers(state), bundles = gather(state, ids)
  put_hardest_first(edit bundles, roster)
  familiar = holders_by_group(state, bundles)
  for bundle in bundles {
    vacancy = Vacancy {
      skills: bundle.skills.keys(),
      item_count: bundle.items.size,
      barred: barred_from(state, bundle),
      familiar: if bundle.group is some(group) { familiar[group] } else { Set() },
    }

    at = roster.choose(vacancy) else continue
    make_offer(edit state, bundle, Offer { id: tx.new_id(), successor: roster.candidates[at].id })
    roster.add_load(at, bundle.effort, bundle.items.size)
  }
}

fn make_offer(edit state: State, bundle: Bundle, offer: Offer) {
  for id in bundle.items {
    _ = state.items.update(id, item => { item.offer = offer })
  }
}

// Everyone who hasn't resigned, in order of name, since that's what breaks a tie.
fn stayers(state: State) -> Roster {
  var employees = state.employees.all().to_list(), roster = Roster()
  employees.sort_by(((_, employee)) => employee.name[..])
  for (id, employee) in take employees {
    if not state.is_staying(id) { continue }
    (workload, room) = (state.workload(id), state.room(id))
    roster.add(Candidate { id, skills: employee.skills, workload, room })
  }

  roster
}

// Related items, no two of which conflict. `skills` and `effort` are for all of them together.
data Bundle { group: Text?, items: Set<Text> = Set(), skills: Set<Text> = Set(), effort: Int = 0 }

// A group makes one bundle, unless its own items conflict. An item with no group goes alone.
fn gather(state: State, ids: [Text]) -> List<Bundle> {
  var bundles = List<Bundle>()
  for id in ids {
    (about, conflicts) = (state.item(id).about, state.conflicts_of(id))
    fitting = bundles.find_where(bundle => {
      about.group is not none
        and bundle.group == about.group
        and not conflicts.any(other => bundle.items.has(other))
    })

    if fitting is none { bundles.push(Bundle { group: about.group }) }
    edit bundle = bundles[fitting else (bundles.size - 1)]
    bundle.items.add(id)
    bundle.skills.extend(about.skills)
    bundle.effort += about.effort
  }

  bundles
}

// Bundles that need a rare skill go first, so that its few holders aren't given work that anyone
// could do, or a duty that would bar them. Then larger go before smaller, which evens out the load.
fn put_hardest_first(edit bundles: List<Bundle>, roster: Roster) {
  bundles.sort_by(bundle => {
    rarest = bundle.skills.map(skill => roster.supply(skill)).min() else roster.candidates.size
    (rarest, -bundle.effort)
  })
}

// For each of the bundles' groups, who owns or has been offered any item in it.
fn holders_by_group(state: State, bundles: [Bundle]) -> Map<Text, Set<Text>> {
  var holders = Map<Text, Set<Text>>()
  for group in Set.of(bundles.filter_map(bundle => bundle.group)) {
    var people = Set<Text>()
    for row in state.items.all_with_key(it => it.group, group) {
      people.extend(row.value().holders())
    }

    holders[group] = people
  }

  holders
}

// Those who have declined one of the items, or who hold something that conflicts with one.
fn barred_from(state: State, bundle: Bundle) -> Set<Text> {
  var barred = Set<Text>()
  for id in bundle.items {
    barred.extend(state.item(id).declined_by)
    for other in state.conflicts_of(id) { barred.extend(state.item(other).holders()) }
  }

  barred
}
