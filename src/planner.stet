// Proposes successors. Items are gathered into bundles, and each bundle is offered to one person.
import server/saved_state { Tx }
import ./ranking { Candidate, Roster, Vacancy }
import ./state { Employee, max_items_each, Offer, State, tag_key }

// Offers each of these items, which have no offer now, to a successor. One that nobody can take is
// left for its owner's manager.
pub fn propose(edit state: State, edit tx: Tx, ids: [Text]) {
  claim state.changes_only_offers(old state)
  claim if (old state).is_sound() and every id in ids { (old state).is_leavers_item(id) } {
    state.is_sound()
  }

  if ids.is_empty() { return }
  spec is_valid = state.is_sound() and every id in ids { state.is_leavers_item(id) }
  var roster = stayers(state), bundles = gather(state, ids)
  put_hardest_first(edit bundles, roster)
  familiar = holders_by_group(state, bundles)
  for bundle in bundles {
    invariant state.changes_only_offers(old state)
    invariant if is_valid { state.is_sound() }
    invariant every candidate in roster.candidates { (old state).stays(candidate.id) }

    vacancy = Vacancy {
      skills: bundle.skills.keys(),
      item_count: bundle.items.size,
      barred: barred_from(state, bundle),
      familiar: if bundle.group is some(group) { familiar[group] } else { Set() },
    }

    at = roster.choose(vacancy) else continue
    make_offer(edit state, bundle, Offer { id: tx.new_id(), successor: roster.candidates[at].id })
    roster.add_load(at, bundle.effort, bundle.items.size)
  }
}

fn make_offer(edit state: State, bundle: Bundle, offer: Offer) {
  claim state.changes_only_offers(old state)
  claim if (old state).is_sound()
      and is_offerable(old state, bundle)
      and every id in bundle.items { (old state).can_be_given(offer.successor, id) } {
    state.is_sound()
  }

  for id in bundle.items {
    invariant state.changes_only_offers(old state)
    invariant every other: Text {
      state.items.row(other)?.offer == (old state).items.row(other)?.offer
        or (bundle.items.has(other) and state.items.row(other)?.offer == offer)
    }

    _ = state.items.update(id, item => { item.offer = offer })
  }
}

// Everyone who hasn't resigned, in order of name, since that's what breaks a tie.
fn stayers(state: State) -> Roster {
  claim every candidate in result.candidates { state.stays(candidate.id) }
  claim every candidate in result.candidates { is_true_to(state, candidate) }
  claim if state.only_leavers_are_cleared() {
    every id: Text {
      if state.stays(id) { result.candidates.any(candidate => candidate.id == id) }
    }
  }

  claim is_in_name_order(state, result.candidates)

  var employees = staying_employees(state), roster = Roster()
  employees.sort_by(((_, employee)) => employee.name[..])
  for done, (id, employee) in employees {
    invariant every candidate in roster.candidates {
      every (_, later) in employees[done..] { name_of(state, candidate.id) <= later.name }
    }

    invariant every (earlier, _) in employees[..done] {
      roster.candidates.any(candidate => candidate.id == earlier)
    }

    (workload, room) = (state.workload(id), state.room(id))
    roster.add(Candidate {
      id,
      skills: employee.skills.map(skill => tag_key(skill)),
      workload,
      room,
    })
  }

  roster
}

// Former employees are skipped on the way, since there may be too many to hold at once.
fn staying_employees(state: State) -> List<(Text, Employee)> {
  claim every (id, employee) in result {
    state.stays(id) and identical(state.employees.row(id), some(employee))
  }

  claim every id: Text {
    if state.only_leavers_are_cleared() and state.stays(id) { result.any(((one, _)) => one == id) }
  }

  var found = List<(Text, Employee)>()
  for row in state.employees.all() {
    if state.is_staying(row.key()) { found.push((row.key(), row.value())) }
  }

  found
}

spec fn is_true_to(state: State, candidate: Candidate) -> Bool {
  state.employees.row(candidate.id) is some(employee)
    and candidate.skills == employee.skills.map(skill => tag_key(skill))
    and candidate.room == max_items_each - state.held_count(candidate.id)
}

spec fn is_in_name_order(state: State, candidates: [Candidate]) -> Bool {
  every at in 1..candidates.size {
    name_of(state, candidates[at - 1].id) <= name_of(state, candidates[at].id)
  }
}

spec fn name_of(state: State, id: Str) -> Text { state.employees.row(id)?.name else "" }

// Related items, no two of which conflict. `skills` and `effort` are for all of them together.
// The group and the skills are tags' keys.
data Bundle { group: Text?, items: Set<Text> = Set(), skills: Set<Text> = Set(), effort: Int = 0 }

spec fn is_offerable(state: State, bundle: Bundle) -> Bool {
  every a in bundle.items {
    state.is_leavers_item(a) and every b in bundle.items { not state.in_conflict(a, b) }
  }
}

// A group makes one bundle, unless its own items conflict. An item with no group goes alone.
fn gather(state: State, ids: [Text]) -> List<Bundle> {
  claim if state.conflicts_are_mutual() and every id in ids { state.is_leavers_item(id) } {
    every bundle in result { is_offerable(state, bundle) }
  }

  var bundles = List<Bundle>()
  for id in ids {
    invariant if state.conflicts_are_mutual() and every one in ids { state.is_leavers_item(one) } {
      every bundle in bundles { is_offerable(state, bundle) }
    }

    (about, conflicts) = (state.item(id).about, state.conflicts_of(id))
    group = about.group.map(tag => tag_key(tag))
    fitting = bundles.find_where(bundle => {
      group is not none
        and bundle.group == group
        and not conflicts.any(other => bundle.items.has(other))
    })

    if fitting is none { bundles.push(Bundle { group }) }
    edit bundle = bundles[fitting else (bundles.size - 1)]
    bundle.items.add(id)
    for skill in about.skills { bundle.skills.add(tag_key(skill)) }
    bundle.effort += about.effort
  }

  bundles
}

// Bundles that need a rare skill go first, so that its few holders aren't given work that anyone
// could do, or a duty that would bar them. Then larger go before smaller, which evens out the load.
fn put_hardest_first(edit bundles: List<Bundle>, roster: Roster) {
  claim is_permutation(bundles, old bundles)

  bundles.sort_by(bundle => {
    rarest = bundle.skills.map(skill => roster.supply(skill)).min() else roster.candidates.size
    (rarest, -bundle.effort)
  })
}

// For each of the bundles' groups, who owns or has been offered any item in it.
fn holders_by_group(state: State, bundles: [Bundle]) -> Map<Text, Set<Text>> {
  var holders = Map<Text, Set<Text>>()
  for group in Set.of(bundles.filter_map(bundle => bundle.group)) {
    var people = Set<Text>()
    for row in state.items.all_with_key(it => it.group, group) {
      people.extend(row.value().holders())
    }

    holders[group] = people
  }

  holders
}

// Those who have declined one of the items, or who hold something that conflicts with one.
fn barred_from(state: State, bundle: Bundle) -> Set<Text> {
  claim every id in bundle.items { has_all_clashing(state, id, result) }

  var barred = Set<Text>()
  for id in bundle.items {
    barred.extend(state.item(id).declined_by)
    barred.extend(clashing(state, id))
  }

  barred
}

// Everyone who holds something that conflicts with an item.
fn clashing(state: State, id: Str) -> List<Text> {
  claim every person: Text, other: Text {
    if state.in_conflict(id, other) and state.has(person, other) { result.has(person) }
  }

  var people = List<Text>()
  conflicts = state.conflicts_of(id)
  for done, other in conflicts {
    invariant every person: Text, earlier: Text {
      if conflicts[..done].has(earlier) and state.has(person, earlier) { people.has(person) }
    }

    people += state.item(other).holders()
  }

  people
}

spec fn has_all_clashing(state: State, id: Str, people: Set<Text>) -> Bool {
  every person: Text, other: Text {
    if state.in_conflict(id, other) and state.has(person, other) { people.has(person) }
  }
}
