// Proposes successors. Items are gathered into lots, and each lot is shared out, starting with
// whoever can take the most of it. planner_proofs.stet defines the words that the claims here use.
part planner_proofs

import server/saved_state { Tx }
import ./ranking { Candidate, Pool, Roster, Vacancy }
import ./state { Employee, Item, max_items_each, Offer, State, tag_key }

// Offers each of these items, which have no offer now, to a successor. One that nobody can take is
// left for its owner's manager.
pub fn propose(edit state: State, edit tx: Tx, ids: [Text]) {
  claim state.differs_only_in_offers(old state)
  claim if (old state).is_sound() and every id in ids { (old state).is_leavers_item(id) } {
    state.is_sound()
  }

  claim state.proposes_within(old state, id => ids.has(id))
  spec is_fresh = (old state).only_leavers_are_cleared()
    and every id in ids { (old state).items.row(id)?.offer is none }
  claim if is_fresh {
    every id in ids { state.is_placed_if_possible(id) }
  }

  claim if is_fresh { leaves_no_more_room(old state, state) }

  if ids.is_empty() { return }
  spec is_valid = state.is_sound() and every id in ids { state.is_leavers_item(id) }
  var roster = stayers(state), lots = gather(state, Set.of(ids))
  put_hardest_first(edit lots, roster)
  var holders = holders_by_group(state, lots)
  for done, lot in lots {
    invariant state.differs_only_in_offers(old state)
    invariant state.proposes_within(old state, id => ids.has(id))
    invariant if is_valid { state.is_sound() }
    invariant every candidate in roster.candidates { (old state).stays(candidate.id) }
    invariant if is_fresh {
      is_roster_of(state, roster) and has_placed(state, ids, lots[done..])
    }

    invariant if is_fresh { leaves_no_more_room(old state, state) }

    spec earlier = state
    prove every id in lot.items { ids.has(id) and times_in(lots[done..], id) > 0 }
    familiar = if lot.group is some(group) { holders[group] } else { Set() }
    successors = share_out(edit state, edit tx, edit roster, lot, familiar)
    if lot.group is some(group) { holders[group].extend(successors) }
    prove if is_fresh { has_placed(state, ids, lots[done + 1..]) } by {
      one_more_lot(earlier, state, ids, lots[done..])
    }
  }
}

// Makes one offer of these items, which have none now, to a colleague who needn't have their
// skills. Every other rule still holds, and the earlier items get the room. Returns those that are
// left out.
pub fn offer_to(edit state: State, edit tx: Tx, ids: Set<Text>, colleague: Text) -> List<Text> {
  spec is_valid = (old state).is_sound()
    and is_offerable(old state, ids)
    and every id in ids { (old state).items.row(id)?.offer is none }
  claim state.differs_only_in_offers(old state)
  claim state.proposes_within(old state, id => ids.has(id))
  claim if is_valid { state.is_sound() }
  claim every id in result { ids.has(id) }
  claim if is_valid {
    every id in ids { result.has(id) == (state.items.row(id)?.offer is none) }
  }

  claim if is_valid {
    every id in ids {
      every other in ids {
        result.has(id)
          or result.has(other)
          or state.items.row(id)?.offer == state.items.row(other)?.offer
      }
    }
  }

  claim if is_valid {
    every id in ids {
      if result.has(id) {
        not (old state).qualifies_when_named(colleague, id) or state.is_full(colleague)
      } else {
        state.items.row(id)?.offer?.successor == colleague
      }
    }
  }

  offer = Offer { id: tx.new_id(), successor: colleague }
  var left_out = List<Text>()
  for id in ids {
    invariant state.differs_only_in_offers(old state)
    invariant state.proposes_within(old state, one => ids.has(one))
    invariant if is_valid { state.is_sound() }
    invariant every one in left_out { ids.has(one) and not _rest.has(one) }
    invariant if is_valid {
      every one in ids {
        state.items.row(one)?.offer
          == if _rest.has(one) or left_out.has(one) { none } else { some(offer) }
      }
    }

    invariant if is_valid {
      every one in left_out {
        not (old state).qualifies_when_named(colleague, one) or state.is_full(colleague)
      }
    }

    if state.is_staying(colleague)
        and state.room(colleague) > 0
        and not state.item(id).declined_by.has(colleague)
        and not state.holds_conflicting(colleague, id) {
      make_offer(edit state, [copy id], offer)
    } else {
      left_out.push(id)
    }
  }

  left_out
}

// Offers a lot to whoever can take the most of it, and then the rest likewise. `familiar` is who
// has something related to it. Returns those who got an offer. They can't take any more of this
// lot, so becoming familiar only matters for the group's next one.
fn share_out(
  edit state: State,
  edit tx: Tx,
  edit roster: Roster,
  lot: Lot,
  familiar: Set<Text>,
) -> List<Text> {
  spec is_valid = (old state).is_sound()
    and is_offerable(old state, lot.items)
    and every candidate in (old roster).candidates { (old state).stays(candidate.id) }
  claim state.differs_only_in_offers(old state)
  claim state.proposes_within(old state, id => lot.items.has(id))
  claim has_same_people(roster, old roster)
  claim if is_valid { state.is_sound() }
  spec is_fresh = is_roster_of(old state, old roster)
    and every id in lot.items { (old state).items.row(id)?.offer is none }
  claim if is_fresh {
    keeps_open_offers(old state, state)
      and leaves_no_more_room(old state, state)
      and is_roster_of(state, roster)
  }

  claim if is_fresh {
    every id in lot.items { state.is_placed_if_possible(id) }
  }

  var pool = pool_of(state, roster, lot), successors = List<Text>()
  while roster.choose(pool.counts, familiar) is some(at) {
    invariant state.differs_only_in_offers(old state)
    invariant has_same_people(roster, old roster)
    invariant if is_valid { state.is_sound() }
    invariant state.proposes_within(old state, id => lot.items.has(id))
    invariant is_pool_of(old state, old roster, lot, pool)
    invariant if is_fresh {
      keeps_open_offers(old state, state)
        and leaves_no_more_room(old state, state)
        and is_roster_of(state, roster)
    }

    invariant if is_fresh { holds_the_rest(state, lot, pool) }

    successor = roster.candidates[at].id
    share = pool.share_for(at, roster.candidates[at].room)
    pool.remove(share)
    spec earlier = state
    prove is_share_of(old state, lot, share, successor)
    make_offer(edit state, share, Offer { id: tx.new_id(), successor })
    proof one_more_offer(old state, earlier, state, lot, share, successor)
    (workload, room) = (state.workload(successor), state.room(successor))
    prove if is_fresh { keeps_open_offers(earlier, state) }
    prove if is_fresh { leaves_no_more_room(earlier, state) } by {
      offers_make_no_room(earlier, state)
    }

    roster.set_load(at, workload, room)
    successors.push(successor)
  }

  prove if is_fresh {
    every id in lot.items { state.is_placed_if_possible(id) }
  } by {
    nobody_is_missed(old state, state, old roster, roster, lot, pool)
  }

  successors
}

fn pool_of(state: State, roster: Roster, lot: Lot) -> Pool {
  claim is_pool_of(state, roster, lot, result)
  claim every id in lot.items { result.takers.has(id) and state.items.row(id) is not none }

  var pool = Pool(roster.candidates.size)
  for id in lot.items { pool.add(id, roster.takers(vacancy(state, id))) }

  pool
}

fn make_offer(edit state: State, ids: [Text], offer: Offer) {
  claim is_offer_of(old state, state, ids, offer.successor)
  claim every id in ids { state.items.row(id) is not some(item) or item.offer == offer }

  for id in ids {
    _ = state.items.update(id, item => { item.offer = offer })
  }
}

// Everyone who hasn't resigned, in order of name, since that's what breaks a tie.
fn stayers(state: State) -> Roster {
  claim every candidate in result.candidates { state.stays(candidate.id) }
  claim every candidate in result.candidates {
    has_true_skills(state, candidate) and candidate.room == true_room(state, candidate.id)
  }

  claim if state.only_leavers_are_cleared() {
    every id: Text {
      if state.stays(id) { result.candidates.any(candidate => candidate.id == id) }
    }
  }

  claim is_in_name_order(state, result.candidates)

  var employees = staying_employees(state), roster = Roster()
  employees.sort_by(((_, employee)) => employee.name[..])
  for done, (id, employee) in employees {
    invariant every candidate in roster.candidates {
      every (_, later) in employees[done..] { name_of(state, candidate.id) <= later.name }
    }

    invariant every (earlier, _) in employees[..done] {
      roster.candidates.any(candidate => candidate.id == earlier)
    }

    (workload, room) = (state.workload(id), state.room(id))
    roster.add(Candidate {
      id,
      skills: employee.skills.map(skill => tag_key(skill)),
      workload,
      room,
    })
  }

  roster
}

// Former employees are skipped on the way, since there may be too many to hold at once.
fn staying_employees(state: State) -> List<(Text, Employee)> {
  claim every (id, employee) in result {
    state.stays(id) and identical(state.employees.row(id), some(employee))
  }

  claim every id: Text {
    if state.only_leavers_are_cleared() and state.stays(id) { result.any(((one, _)) => one == id) }
  }

  var found = List<(Text, Employee)>()
  for row in state.employees.all() {
    if state.is_staying(row.key()) { found.push((row.key(), row.value())) }
  }

  found
}

// Related items, no two of which conflict. `skills` and `effort` are for all of them together.
// The group and the skills are tags' keys.
data Lot { group: Text?, items: Set<Text> = Set(), skills: Set<Text> = Set(), effort: Int = 0 }

// A group makes one lot, unless its own items conflict. An item with no group goes alone.
fn gather(state: State, ids: Set<Text>) -> List<Lot> {
  claim every id: Text {
    times_in(result, id) == if ids.has(id) { 1 } else { 0 }
  }

  claim every lot in result {
    every id in lot.items { ids.has(id) }
  }

  claim if state.conflicts_are_mutual() and every id in ids { state.is_leavers_item(id) } {
    every lot in result { is_offerable(state, lot.items) }
  }

  var lots = List<Lot>()
  for id in ids {
    invariant every one: Text {
      times_in(lots, one) == if ids.has(one) and not _rest.has(one) { 1 } else { 0 }
    }

    invariant if state.conflicts_are_mutual() and every one in ids { state.is_leavers_item(one) } {
      every lot in lots { is_offerable(state, lot.items) }
    }

    (about, conflicts) = (state.item(id).about, state.conflicts_of(id))
    group = about.group.map(tag => tag_key(tag))
    fitting = lots.find_where(lot => {
      group is not none and lot.group == group and not conflicts.any(other => lot.items.has(other))
    })

    if fitting is none { lots.push(Lot { group }) }
    edit lot = lots[fitting else (lots.size - 1)]
    lot.items.add(id)
    for skill in about.skills { lot.skills.add(tag_key(skill)) }
    lot.effort += about.effort
  }

  lots
}

// Lots that need a rare skill go first, so that its few holders aren't given work that anyone
// could do, or a duty that would bar them. Then larger go before smaller, which evens out the load.
fn put_hardest_first(edit lots: List<Lot>, roster: Roster) {
  claim is_permutation(lots, old lots)

  lots.sort_by(lot => {
    rarest = lot.skills.map(skill => roster.supply(skill)).min() else roster.candidates.size
    (rarest, -lot.effort)
  })
}

// For each of the lots' groups, who owns or has been offered any item in it.
fn holders_by_group(state: State, lots: [Lot]) -> Map<Text, Set<Text>> {
  var holders = Map<Text, Set<Text>>()
  for group in Set.of(lots.filter_map(lot => lot.group)) {
    var people = Set<Text>()
    for row in state.items.all_with_key(it => it.group, group) {
      people.extend(row.value().holders())
    }

    holders[group] = people
  }

  holders
}

// It's barred to those who have declined the item, or who hold something that conflicts with it.
fn vacancy(state: State, id: Str) -> Vacancy {
  claim every person: Text { result.barred.has(person) == is_barred(state, person, id) }
  claim state.items.row(id) is some(item)
    and result.skills == item.about.skills.map(skill => tag_key(skill))

  item = state.item(id)
  Vacancy {
    skills: item.about.skills.map(skill => tag_key(skill)),
    barred: Set.of(item.declined_by + clashing(state, id)),
  }
}

// Everyone who holds something that conflicts with an item.
fn clashing(state: State, id: Str) -> List<Text> {
  claim every person: Text, other: Text {
    if state.in_conflict(id, other) and state.has(person, other) { result.has(person) }
  }

  claim every person in result {
    any other: Text { state.in_conflict(id, other) and state.has(person, other) }
  }

  var people = List<Text>()
  conflicts = state.conflicts_of(id)
  for done, other in conflicts {
    invariant every person: Text, earlier: Text {
      if conflicts[..done].has(earlier) and state.has(person, earlier) { people.has(person) }
    }

    people += state.item(other).holders()
  }

  people
}
