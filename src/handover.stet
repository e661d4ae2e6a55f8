// The steps of a departure, from the resignation to the clearance. Each is part of one change. Its
// route has checked that the caller may take it, and the step checks the items and people that they
// chose. handover_proofs.stet defines the words that the claims here use.
part handover_proofs

import error
import server/saved_state { Tx }
import ./access
import ./planner
import ./state {
  decline_limit, declines_are_true, is_safe_step, keeps_nobody_waiting, moves_are_safe,
  moves_are_agreed, records_are_kept, records_are_true, Clearance, Conflict, Decision, Departure,
  Handover, Item, Reason, ReasonText, State,
}

pub fn resign(edit state: State, edit tx: Tx, leaver: Str) {
  claim if succeeds and (old state).is_sound() { is_safe_step(old state, state, tx.user_id) }
  claim fails == (old state).has_resigned(leaver)
  claim state.has_resigned(leaver)
    and state.departures.differs_only_at((old state).departures, leaver)
  claim every id: Text {
    identical(state.items.row(id)?.about, (old state).items.row(id)?.about)
  }

  claim if succeeds and (old state).is_sound() {
    every id: Text {
      if (old state).has(leaver, id) { state.is_placed_if_possible(id) }
    }
  }

  if state.departures.has(leaver) {
    fail error.conflict("They have already resigned.", code: "already_resigned")
  }

  state.departures.insert(leaver, Departure { resigned_at: tx.now, recorded_by: tx.user_id })
  promised = state.offered_to(leaver)
  withdraw(edit state, promised)
  ids = promised + state.owned_by(leaver)
  prove if (old state).is_sound() { state.is_sound() }

  planner.propose(edit state, edit tx, ids)
  clear_if_done(edit state, edit tx, leaver)
}

// The items that an answer covers, each once, in the order they were registered.
fn answered_items(state: State, offer_id: Str, listed: List<Text>?) -> List<Text> {
  claim fails == lists_a_stray(state, offer_id, listed)
  claim if succeeds {
    every id: Text { result.has(id) == covers(state, offer_id, listed, id) }
  }

  offered = state.items_in(offer_id)
  wanted = Set.of(listed else return offered)
  if not Set.of(offered).has_all(wanted) {
    fail error.conflict("One of the items isn't in this offer.", code: "not_offered")
  }

  offered.filter(id => wanted.has(id))
}

pub fn accept(edit state: State, edit tx: Tx, offer_id: Str, listed: List<Text>? = none) {
  spec is_valid = (old state).is_sound() and (old state).is_offer_to((old tx).user_id, offer_id)
  claim if succeeds and is_valid { is_safe_step(old state, state, tx.user_id) }
  claim if succeeds and is_valid {
    every id: Text {
      if covers(old state, offer_id, listed, id) { state.items.row(id)?.owner == tx.user_id }
    }
  }

  claim keeps_the_rest(old state, state, offer_id, listed)

  ids = answered_items(state, offer_id, listed)
  for done, id in ids {
    invariant if is_valid {
      every moved in ids[..done] { state.items.row(moved)?.owner == tx.user_id }
    }

    // The moves so far add up to one safe step, and `one_more_move` extends it.
    invariant if is_valid { only_hands_over(old state, state, tx.user_id) }

    offer = state.item(id).offer else panic("it was found by its offer")
    spec earlier = state
    hand_over(edit state, edit tx, id, offer.successor, :accepted)
    prove if is_valid { only_hands_over(old state, state, tx.user_id) } by {
      one_more_move(old state, earlier, state, id, offer.successor, :accepted, tx.user_id)
    }
  }
}

// Records a decline, and finds the items' next successors. One that has now been declined too often
// waits for its owner's manager instead.
pub fn decline(
  edit state: State,
  edit tx: Tx,
  offer_id: Str,
  listed: List<Text>? = none,
  reason: ReasonText? = none,
  pass_to: Text? = none,
) {
  spec is_valid = (old state).is_sound() and (old state).is_offer_to((old tx).user_id, offer_id)
  claim fails
    == (lists_a_stray(old state, offer_id, listed)
      or is_bad_colleague(old state, tx.user_id, pass_to))
  claim if fails { identical(state, old state) }
  claim if is_valid { is_safe_step(old state, state, tx.user_id) }
  claim state.differs_only_in_answers(old state)
  claim keeps_the_rest(old state, state, offer_id, listed)
  claim if succeeds {
    records_decline(old state, state, offer_id, listed, tx.user_id)
  }

  claim if succeeds and reason is some(text) {
    records_reason(old state, state, offer_id, listed, tx.user_id, text)
  }

  claim if succeeds { pesters_nobody(old state, state, offer_id, listed) }
  claim if succeeds and is_valid { places_the_declined(old state, state, offer_id, listed) }
  claim if pass_to is none { planner.offer_to never called }
  claim if succeeds and is_valid and pass_to is some(colleague) {
    state.is_full(colleague)
      or offers_all_that_is_due(old state, state, offer_id, listed, colleague)
  }

  ids = answered_items(state, offer_id, listed)
  if pass_to is some(colleague) { access.check_may_name(state, tx.user_id, colleague) }
  mark_declined(edit state, ids, tx.user_id)
  if reason is some(text) { keep_reason(edit state, ids, tx.user_id, text) }
  under_limit = ids.filter(id => state.items.get(id)?.is_declined_too_often() == false)
  pass_on(edit state, edit tx, under_limit, pass_to)
}

// Offers declined items to the colleague in `pass_to`, and proposes the rest afresh.
fn pass_on(edit state: State, edit tx: Tx, ids: [Text], pass_to: Text?) {
  spec is_valid = (old state).is_sound() and is_ready_to_pass_on(old state, ids)
  claim state.differs_only_in_offers(old state)
  claim state.proposes_within(old state, id => ids.has(id))
  claim if is_valid {
    state.is_sound() and every id in ids { state.is_placed_if_possible(id) }
  }

  claim if pass_to is none { planner.offer_to never called }
  claim if is_valid and pass_to is some(colleague) {
    state.is_full(colleague)
      or is_one_offer(
        state,
        colleague,
        id => ids.has(id) and (old state).qualifies_when_named(colleague, id),
      )
  }

  colleague = pass_to else return planner.propose(edit state, edit tx, ids)
  left_out = planner.offer_to(edit state, edit tx, Set.of(ids), colleague)
  planner.propose(edit state, edit tx, left_out)
}

fn mark_declined(edit state: State, ids: [Text], decliner: Str) {
  claim state.differs_only_in_answers(old state) and identical(state.reasons, (old state).reasons)
  claim is_marked_declined(old state, state, ids, decliner)

  for id in ids {
    _ = state.items.update(id, item => {
      item.offer = none
      item.declined_by.push(decliner)
    })
  }
}

fn keep_reason(edit state: State, ids: [Text], decliner: Str, text: ReasonText) {
  claim identical(state, State { ..old state, reasons: state.reasons })
  claim every id in ids {
    state.reasons.row((id, decliner)) is some(kept) and kept.text == text and every other in ids {
      state.items.row(other) is some(item) and kept.leavers.has(item.owner)
    }
  }

  leavers = Set.of(ids.map(id => state.item(id).owner)).keys()
  for id in ids { state.reasons.put((id, decliner), Reason { text, leavers }) }
}

// The manager's choice needs no acceptance, and replaces any offer. If one item is refused, none
// of them move.
pub fn settle(edit state: State, edit tx: Tx, leaver: Str, successor: Str, ids: Set<Text>) {
  spec is_valid = (old state).is_sound()
    and (old state).has_resigned(leaver)
    and (old state).settles_for((old tx).user_id, leaver)
  claim if succeeds and is_valid { is_safe_step(old state, state, tx.user_id) }
  claim if succeeds {
    every id in ids { state.items.row(id)?.owner == successor }
  }

  if ids.any(id => state.items.get(id)?.owner != leaver) {
    fail error.conflict("The leaver doesn't own one of the items.", code: "not_owned")
  }

  if successor != leaver { check_conflicts_and_room(state, successor, ids) }

  // This comes last, or a manager could use a hopeless settlement to ask who has resigned.
  if not state.is_staying(successor) {
    fail error.conflict("The successor has to be someone who is staying.", code: "not_staying")
  }

  for id in ids {
    invariant tx.user_id == (old tx).user_id
    invariant if is_valid { only_hands_over(old state, state, tx.user_id) }
    invariant every one in ids {
      state.items.row(one)?.owner == if _rest.has(one) { leaver } else { successor }
    }

    invariant every other: Text {
      ids.has(other) or identical(state.items.row(other), (old state).items.row(other))
    }

    spec earlier = state
    hand_over(edit state, edit tx, id, successor, :settled)
    prove if is_valid { only_hands_over(old state, state, tx.user_id) } by {
      one_more_move(old state, earlier, state, id, successor, :settled, tx.user_id)
    }
  }
}

fn check_conflicts_and_room(state: State, successor: Str, ids: Set<Text>) {
  claim if succeeds {
    every id: Text, other: Text {
      if ids.has(id) and state.in_conflict(id, other) {
        not ids.has(other) and not state.has(successor, other)
      }
    }
  }

  for id in ids {
    if state.conflicts_of(id).any(other => ids.has(other) or state.holds(successor, other)) {
      fail error.conflict(
        "The successor would have conflicting duties.",
        code: "conflicting_duties",
      )
    }
  }

  // What they have been offered already takes up room.
  if ids.count(id => not state.holds(successor, id)) > state.room(successor) {
    fail error.conflict("The successor would have too many items.", code: "too_many_items")
  }
}

// Looks again for successors for whatever has no offer.
pub fn propose_rest(edit state: State, edit tx: Tx, leaver: Str) {
  claim if (old state).is_sound() and (old state).has_resigned(leaver) {
    is_safe_step(old state, state, tx.user_id)
  }

  claim if (old state).is_sound() {
    every id: Text {
      if state.items.row(id)?.owner == leaver { state.is_placed_if_possible(id) }
    }
  }

  unoffered = state.owned_by(leaver).filter(id => state.items.get(id)?.offer is none)
  planner.propose(edit state, edit tx, unoffered)
}

// An offer that the new conflict rules out is withdrawn, and its items are proposed afresh.
pub fn mark_conflict(edit state: State, edit tx: Tx, id: Str, other: Str) {
  claim if (old state).is_sound() and id != other { is_safe_step(old state, state, tx.user_id) }
  claim every one: Text {
    identical(state.items.row(one)?.about, (old state).items.row(one)?.about)
  }

  claim if (old state).is_sound() {
    every one: Text {
      if (old state).items.row(one)?.offer is not none { state.is_placed_if_possible(one) }
    }
  }

  withdrawn = withdraw_if_held(edit state, id, other) + withdraw_if_held(edit state, other, id)
  state.conflicts.put((id, other), Conflict { marked_by: tx.user_id })
  state.conflicts.put((other, id), Conflict { marked_by: tx.user_id })
  planner.propose(edit state, edit tx, withdrawn)
}

// Withdraws the whole offer that an item is in, if its successor holds `other`. Returns the items.
fn withdraw_if_held(edit state: State, id: Str, other: Str) -> List<Text> {
  claim only_withdraws(old state, state)
  claim state.items.row(id) is some(item)
    and (item.offer is not some(kept) or not state.has(kept.successor, other))
  claim if (old state).is_sound() {
    every one in result { state.is_leavers_item(one) }
  }

  claim every one: Text {
    if result.has(one) {
      state.items.row(one)?.offer is none
    } else {
      state.items.row(one)?.offer == (old state).items.row(one)?.offer
    }
  }

  offer = state.item(id).offer else return []
  if not state.holds(offer.successor, other) { return [] }
  ids = state.items_in(offer.id)
  withdraw(edit state, ids)
  ids
}

fn withdraw(edit state: State, ids: [Text]) {
  claim only_withdraws(old state, state)
  claim every id in ids { state.items.row(id)?.offer is none }
  claim every id: Text {
    ids.has(id) or state.items.row(id)?.offer == (old state).items.row(id)?.offer
  }

  for id in ids {
    _ = state.items.update(id, item => { item.offer = none })
  }
}

// This is the only place where an item's owner changes.
fn hand_over(edit state: State, edit tx: Tx, id: Str, successor: Str, decision: Decision) {
  claim is_handover(old state, state, id, successor, decision, tx.user_id)

  Item { about, owner: leaver, .. } = state.item(id)
  state.handovers.insert((leaver, id), Handover {
    item_name: about.name,
    kind: about.kind,
    successor,
    successor_name: state.employee(successor).name,
    decision,
    decided_by: tx.user_id,
    at: tx.now,
  })

  state.items.put(id, Item { about, owner: successor })
  _ = state.reasons.remove_range(:under(id))
  clear_if_done(edit state, edit tx, leaver)
}

fn clear_if_done(edit state: State, edit tx: Tx, leaver: Str) {
  claim identical(state, State { ..old state, clearances: state.clearances })
  claim clears_if_done(old state, state, leaver)

  if state.owns_anything(leaver) { return }
  state.clearances.insert(leaver, Clearance {
    name: state.employee(leaver).name,
    cleared_at: tx.now,
  })

  tx.withhold_stored_responses(leaver)
}
