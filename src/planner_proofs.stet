// The words that planner.stet's claims use, and why a run of offers is safe and misses nobody.
part of planner

// ## The roster

// Whether everyone who is staying is a candidate, with their skills and at least their room.
spec fn is_roster_of(state: State, roster: Roster) -> Bool {
  (every candidate in roster.candidates {
    has_true_skills(state, candidate) and candidate.room >= true_room(state, candidate.id)
  })
    and every id: Text {
      if state.stays(id) { roster.candidates.any(candidate => candidate.id == id) }
    }
}

spec fn has_true_skills(state: State, candidate: Candidate) -> Bool {
  state.employees.row(candidate.id) is some(employee)
    and candidate.skills == employee.skills.map(skill => tag_key(skill))
}

spec fn true_room(state: State, person: Text) -> Int { max_items_each - state.held_count(person) }

spec fn has_same_people(roster: Roster, earlier: Roster) -> Bool {
  roster.candidates.size == earlier.candidates.size and every at, candidate in roster.candidates {
    candidate.id == earlier.candidates[at].id and candidate.skills == earlier.candidates[at].skills
  }
}

spec fn is_in_name_order(state: State, candidates: [Candidate]) -> Bool {
  every at in 1..candidates.size {
    name_of(state, candidates[at - 1].id) <= name_of(state, candidates[at].id)
  }
}

spec fn name_of(state: State, id: Str) -> Text { state.employees.row(id)?.name else "" }

// ## Lots and pools

// Whether these are leavers' items, no two of which conflict.
spec fn is_offerable(state: State, ids: Set<Text>) -> Bool {
  every a in ids {
    state.is_leavers_item(a) and every b in ids { not state.in_conflict(a, b) }
  }
}

spec fn is_pool_of(state: State, roster: Roster, lot: Lot, pool: Pool) -> Bool {
  pool.counts.size == roster.candidates.size and every id, flags in pool.takers {
    lot.items.has(id) and every at, candidate in roster.candidates {
      flags.get(at)
        == (has_skills_for(state, candidate, id) and not is_barred(state, candidate.id, id))
    }
  }
}

spec fn has_skills_for(state: State, candidate: Candidate, id: Str) -> Bool {
  state.items.row(id) is some(item)
    and every key in item.about.skills.map(skill => tag_key(skill)) { candidate.skills.has(key) }
}

spec fn is_barred(state: State, person: Str, id: Str) -> Bool {
  state.has_declined(person, id)
    or any other: Text { state.in_conflict(id, other) and state.has(person, other) }
}

// Whether the pool has just those of the lot's items that have no offer.
spec fn holds_the_rest(state: State, lot: Lot, pool: Pool) -> Bool {
  every id in lot.items {
    state.items.row(id) is some(item) and pool.takers.has(id) == (item.offer is none)
  }
}

spec fn is_share_of(state: State, lot: Lot, share: [Text], successor: Str) -> Bool {
  every id in share { lot.items.has(id) and not is_barred(state, successor, id) }
}

spec fn times_in(lots: [Lot], id: Text) -> Int { lots.count(lot => lot.items.has(id)) }

// Whether each of `ids` has been dealt with, or else is in just one of the lots that are to come.
spec fn has_placed(state: State, ids: [Text], to_come: [Lot]) -> Bool {
  every id in ids {
    if times_in(to_come, id) == 0 {
      state.is_placed_if_possible(id)
    } else {
      times_in(to_come, id) == 1 and state.items.row(id)?.offer is none
    }
  }
}

// ## Offers

// All that `make_offer` does.
spec fn is_offer_of(before: State, after: State, ids: [Text], successor: Str) -> Bool {
  after.differs_only_in_offers(before) and every id: Text {
    if ids.has(id) and before.items.row(id) is not none {
      after.items.row(id)?.offer?.successor == successor
    } else {
      identical(after.items.row(id), before.items.row(id))
    }
  }
}

// Whether every offer stands, and nothing has changed but that more items have one.
spec fn keeps_open_offers(before: State, after: State) -> Bool {
  after.differs_only_in_offers(before) and every id: Text {
    before.items.row(id)?.offer is none or identical(after.items.row(id), before.items.row(id))
  }
}

spec fn leaves_no_more_room(before: State, after: State) -> Bool {
  every person: Text { after.held_count(person) >= before.held_count(person) }
}

// ## Lemmas

// A lot's items don't conflict, so an offer of some changes nobody's right to the others.
proof fn one_more_offer(
  start: State,
  before: State,
  after: State,
  lot: Lot,
  share: [Text],
  successor: Str,
) {
  require before.differs_only_in_offers(start),
    before.proposes_within(start, id => lot.items.has(id))
  require is_share_of(start, lot, share, successor)
  require is_offer_of(before, after, share, successor)

  claim after.differs_only_in_offers(start)
    and after.proposes_within(start, id => lot.items.has(id))
  claim if before.is_sound() and is_offerable(start, lot.items) and start.stays(successor) {
    after.is_sound()
  }
}

proof fn offers_make_no_room(before: State, after: State) {
  require keeps_open_offers(before, after), after.is_indexed()

  claim leaves_no_more_room(before, after)

  prove every person: Text { after.held_count(person) >= before.held_count(person) } by {
    keeps_holdings(before, after, person)
    subset_is_no_larger(
      before.items.rows_with(it => it.owner, person),
      after.items.rows_with(it => it.owner, person),
    )
    subset_is_no_larger(
      before.items.rows_with(it => it.successor, person),
      after.items.rows_with(it => it.successor, person),
    )
  }
}

proof fn keeps_holdings(before: State, after: State, person: Text) {
  require keeps_open_offers(before, after), after.is_indexed()

  claim every id: Text {
    if before.items.rows_with(it => it.owner, person).has(id) {
      after.items.rows_with(it => it.owner, person).has(id)
    }
  }

  claim every id: Text {
    if before.items.rows_with(it => it.successor, person).has(id) {
      after.items.rows_with(it => it.successor, person).has(id)
    }
  }
}

proof fn subset_is_no_larger(some_rows: SpecMap<Text, Item>, rows: SpecMap<Text, Item>) {
  require every id: Text {
    if some_rows.has(id) { rows.has(id) }
  }

  claim some_rows.size() <= rows.size()
}

// Once nobody is chosen, all who could take one of the rest have no room.
proof fn nobody_is_missed(
  start: State,
  now: State,
  first: Roster,
  roster: Roster,
  lot: Lot,
  pool: Pool,
) {
  require keeps_open_offers(start, now), is_roster_of(now, roster), has_same_people(roster, first)
  require is_pool_of(start, first, lot, pool), holds_the_rest(now, lot, pool)
  require every at, candidate in roster.candidates { pool.counts[at] <= 0 or candidate.room <= 0 }

  claim every id in lot.items { now.is_placed_if_possible(id) }
}

// More offers never let someone take an item that they couldn't before.
proof fn one_more_lot(before: State, after: State, ids: [Text], lots: [Lot]) {
  require lots.size > 0, has_placed(before, ids, lots), keeps_open_offers(before, after)
  require leaves_no_more_room(before, after)
  require after.proposes_within(before, id => lots[0].items.has(id))
  require every id in lots[0].items { after.is_placed_if_possible(id) }

  claim has_placed(after, ids, lots[1..])
}
