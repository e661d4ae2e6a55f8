// The words that handover.stet's claims use, and the lemma behind a run of handovers.
part of handover

// ## Answers

// An answer covers the items of its offer that it lists, or all of them if `listed` is none.
spec fn covers(state: State, offer_id: Str, listed: List<Text>?, id: Text) -> Bool {
  state.items.row(id)?.offer?.id == offer_id and (listed is not some(ids) or ids.has(id))
}

// Whether an answer lists an item that isn't in its offer.
spec fn lists_a_stray(state: State, offer_id: Str, listed: List<Text>?) -> Bool {
  listed is some(ids) and any id in ids { state.items.row(id)?.offer?.id != offer_id }
}

spec fn keeps_the_rest(before: State, after: State, offer_id: Str, listed: List<Text>?) -> Bool {
  every id: Text {
    covers(before, offer_id, listed, id) or identical(after.items.row(id), before.items.row(id))
  }
}

// ## Declines

spec fn is_bad_colleague(state: State, decliner: Str, pass_to: Text?) -> Bool {
  pass_to is some(colleague) and (colleague == decliner or not state.is_here(colleague))
}

spec fn records_decline(
  before: State,
  after: State,
  offer_id: Str,
  listed: List<Text>?,
  decliner: Str,
) -> Bool {
  every id: Text {
    if covers(before, offer_id, listed, id) {
      after.has_declined(decliner, id) and after.items.row(id)?.offer?.successor != decliner
    }
  }
}

// Each item has the reason, which is hidden from the owners of them all.
spec fn records_reason(
  before: State,
  after: State,
  offer_id: Str,
  listed: List<Text>?,
  decliner: Str,
  text: ReasonText,
) -> Bool {
  every id: Text, other: Text {
    if covers(before, offer_id, listed, id) and covers(before, offer_id, listed, other) {
      after.reasons.row((id, decliner)) is some(kept)
        and kept.text == text
        and after.items.row(other) is some(item)
        and kept.leavers.has(item.owner)
    }
  }
}

// Nobody is asked twice, and nobody at all once an item has reached the limit on declines.
spec fn pesters_nobody(before: State, after: State, offer_id: Str, listed: List<Text>?) -> Bool {
  every id: Text {
    if covers(before, offer_id, listed, id)
        and after.items.row(id) is some(item)
        and item.offer is some(offer) {
      item.declined_by.size < decline_limit and not item.declined_by.has(offer.successor)
    }
  }
}

// Each item that's under the limit has a new offer, or nobody can take it.
spec fn places_the_declined(
  before: State,
  after: State,
  offer_id: Str,
  listed: List<Text>?,
) -> Bool {
  every id: Text {
    if goes_on(before, after, offer_id, listed, id) { after.is_placed_if_possible(id) }
  }
}

// The colleague gets all that they may have, in one offer.
spec fn offers_all_that_is_due(
  before: State,
  after: State,
  offer_id: Str,
  listed: List<Text>?,
  colleague: Str,
) -> Bool {
  is_one_offer(
    after,
    colleague,
    id => goes_on(before, after, offer_id, listed, id)
      and before.qualifies_when_named(colleague, id),
  )
}

// Whether a decline covers an item, and leaves it under the limit.
spec fn goes_on(before: State, after: State, offer_id: Str, listed: List<Text>?, id: Text) -> Bool {
  covers(before, offer_id, listed, id)
    and after.items.row(id) is some(item)
    and item.declined_by.size < decline_limit
}

// Whether all the items that are due are in the same offer to `successor`.
spec fn is_one_offer(state: State, successor: Str, is_due: fn(Text) -> Bool) -> Bool {
  every id: Text, other: Text {
    if is_due(id) and is_due(other) {
      state.items.row(id)?.offer?.successor == successor
        and state.items.row(id)?.offer == state.items.row(other)?.offer
    }
  }
}

// Whether these are leavers' items with no offer, no two of which conflict.
spec fn is_ready_to_pass_on(state: State, ids: [Text]) -> Bool {
  every id in ids {
    state.is_leavers_item(id)
      and state.items.row(id)?.offer is none
      and every other in ids { not state.in_conflict(id, other) }
  }
}

spec fn is_marked_declined(before: State, after: State, ids: [Text], decliner: Str) -> Bool {
  every id: Text {
    if ids.has(id) and before.items.row(id) is not none {
      after.items.row(id)?.offer is none and every person: Text {
        after.has_declined(person, id) == (person == decliner or before.has_declined(person, id))
      }
    } else {
      identical(after.items.row(id), before.items.row(id))
    }
  }
}

// ## Withdrawals

spec fn only_withdraws(before: State, after: State) -> Bool {
  after.differs_only_in_offers(before) and every id: Text {
    after.items.row(id)?.offer is none or after.items.row(id)?.offer == before.items.row(id)?.offer
  }
}

// ## Handovers

// All that `hand_over` does.
spec fn is_handover(
  before: State,
  after: State,
  id: Str,
  successor: Str,
  decision: Decision,
  user: Str,
) -> Bool {
  keeps_register(before, after)
    and before.items.row(id) is some(was)
    and after.items.row(id) is some(now)
    and now.owner == successor
    and identical(now, Item { about: was.about, owner: now.owner })
    and (every other: Text {
      other == id or identical(after.items.row(other), before.items.row(other))
    })
    and before.handovers.row((was.owner, id)) is none
    and after.handovers.row((was.owner, id)) is some(record)
    and record.item_name == was.about.name
    and record.kind == was.about.kind
    and record.successor == successor
    and record.successor_name == before.employees.row(successor)?.name
    and record.decision == decision
    and record.decided_by == user
    and (every leaver: Text, other: Text {
      (leaver == was.owner and other == id)
        or identical(after.handovers.row((leaver, other)), before.handovers.row((leaver, other)))
    })
    and clears_if_done(before, after, was.owner)
}

spec fn keeps_register(before: State, after: State) -> Bool {
  identical(after.employees, before.employees)
    and identical(after.conflicts, before.conflicts)
    and identical(after.departures, before.departures)
}

spec fn clears_if_done(before: State, after: State, leaver: Str) -> Bool {
  not after.waits_for_nothing(leaver) and every person: Text {
    identical(after.clearances.row(person), before.clearances.row(person))
      or (person == leaver
        and before.clearances.row(person) is none
        and every id: Text { after.items.row(id)?.owner != leaver })
  }
}

// A safe step in which each item either changes hands or is left alone.
spec fn only_hands_over(before: State, after: State, user: Str) -> Bool {
  is_safe_step(before, after, user) and keeps_register(before, after) and every id: Text {
    identical(after.items.row(id), before.items.row(id))
      or (before.items.row(id) is some(was)
        and after.items.row(id) is some(now)
        and now.owner != was.owner)
  }
}

// Whether `user`, as things stood at the start, may give an item to this successor now.
spec fn may_hand_over(
  start: State,
  now: State,
  id: Str,
  successor: Str,
  decision: Decision,
  user: Str,
) -> Bool {
  now.items.row(id) is some(item)
    and now.has_resigned(item.owner)
    and now.is_safe_successor(successor, id)
    and match decision {
      :accepted => user == successor and item.offer?.successor == user
      :settled => start.settles_for(user, item.owner)
    }
}

// Why a run of handovers, as an acceptance or a settlement makes, adds up to one safe step.
proof fn one_more_move(
  start: State,
  before: State,
  after: State,
  id: Str,
  successor: Str,
  decision: Decision,
  user: Str,
) {
  require only_hands_over(start, before, user)
  require may_hand_over(start, before, id, successor, decision, user)
  require is_handover(before, after, id, successor, decision, user)

  claim only_hands_over(start, after, user)

  prove identical(before.items.row(id), start.items.row(id))
  prove after.owners_are_here()
  prove after.offers_are_safe()
  prove after.conflicts_are_mutual()
  prove after.only_leavers_are_cleared()
  prove moves_are_safe(start, after)
  prove moves_are_agreed(start, after, user)
  prove keeps_nobody_waiting(before, after)
}
