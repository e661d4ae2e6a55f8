// Why a run of offers, as a lot is shared out, is safe.
part of planner

spec fn has_same_people(roster: Roster, earlier: Roster) -> Bool {
  roster.candidates.size == earlier.candidates.size and every at, candidate in roster.candidates {
    candidate.id == earlier.candidates[at].id and candidate.skills == earlier.candidates[at].skills
  }
}

spec fn is_pool_of(state: State, roster: Roster, lot: Lot, pool: Pool) -> Bool {
  pool.counts.size == roster.candidates.size and every id, flags in pool.takers {
    lot.items.has(id) and every at, candidate in roster.candidates {
      if flags.get(at) == true { not is_barred(state, candidate.id, id) }
    }
  }
}

spec fn is_barred(state: State, person: Str, id: Str) -> Bool {
  state.has_declined(person, id)
    or any other: Text { state.in_conflict(id, other) and state.has(person, other) }
}

// All that `make_offer` does.
spec fn is_offer_of(before: State, after: State, ids: [Text], successor: Str) -> Bool {
  after.changes_only_offers(before) and every id: Text {
    if ids.has(id) and before.items.row(id) is not none {
      after.items.row(id)?.offer?.successor == successor
    } else {
      identical(after.items.row(id), before.items.row(id))
    }
  }
}

spec fn is_share_of(state: State, lot: Lot, share: [Text], successor: Str) -> Bool {
  every id in share { lot.items.has(id) and not is_barred(state, successor, id) }
}

// A lot's items don't conflict, so an offer of some changes nobody's right to the others.
proof fn one_more_offer(
  start: State,
  before: State,
  after: State,
  lot: Lot,
  share: [Text],
  successor: Str,
) {
  require before.changes_only_offers(start), before.offers_only(start, id => lot.items.has(id))
  require is_share_of(start, lot, share, successor)
  require is_offer_of(before, after, share, successor)

  claim after.changes_only_offers(start) and after.offers_only(start, id => lot.items.has(id))
  claim if before.is_sound() and is_offerable(start, lot.items) and start.stays(successor) {
    after.is_sound()
  }
}
