// Why a run of handovers, as an acceptance or a settlement makes, adds up to one safe step.
part of handover

// All that `hand_over` does.
spec fn is_handover(
  before: State,
  after: State,
  id: Str,
  successor: Str,
  decision: Decision,
  user: Str,
) -> Bool {
  keeps_register(before, after)
    and before.items.row(id) is some(was)
    and after.items.row(id) is some(now)
    and now.owner == successor
    and identical(now, Item { about: was.about, owner: now.owner })
    and (every other: Text {
      other == id or identical(after.items.row(other), before.items.row(other))
    })
    and before.handovers.row((was.owner, id)) is none
    and after.handovers.row((was.owner, id)) is some(record)
    and record.item_name == was.about.name
    and record.kind == was.about.kind
    and record.successor == successor
    and record.successor_name == before.employees.row(successor)?.name
    and record.decision == decision
    and record.decided_by == user
    and (every leaver: Text, other: Text {
      (leaver == was.owner and other == id)
        or identical(after.handovers.row((leaver, other)), before.handovers.row((leaver, other)))
    })
    and clears_if_done(before, after, was.owner)
}

spec fn keeps_register(before: State, after: State) -> Bool {
  identical(after.employees, before.employees)
    and identical(after.conflicts, before.conflicts)
    and identical(after.departures, before.departures)
}

spec fn clears_if_done(before: State, after: State, leaver: Str) -> Bool {
  not after.waits_for_nothing(leaver) and every person: Text {
    identical(after.clearances.row(person), before.clearances.row(person))
      or (person == leaver
        and before.clearances.row(person) is none
        and every id: Text { after.items.row(id)?.owner != leaver })
  }
}

// A safe step in which each item either changes hands or is left alone.
spec fn only_hands_over(before: State, after: State, user: Str) -> Bool {
  is_safe_step(before, after, user) and keeps_register(before, after) and every id: Text {
    identical(after.items.row(id), before.items.row(id))
      or (before.items.row(id) is some(was)
        and after.items.row(id) is some(now)
        and now.owner != was.owner)
  }
}

// Whether `user`, as things stood at the start, may give an item to this successor now.
spec fn may_hand_over(
  start: State,
  now: State,
  id: Str,
  successor: Str,
  decision: Decision,
  user: Str,
) -> Bool {
  now.items.row(id) is some(item)
    and now.has_resigned(item.owner)
    and now.can_be_given(successor, id)
    and match decision {
      :accepted => user == successor and item.offer?.successor == user
      :settled => start.settles_for(user, item.owner)
    }
}

proof fn one_more_move(
  start: State,
  before: State,
  after: State,
  id: Str,
  successor: Str,
  decision: Decision,
  user: Str,
) {
  require only_hands_over(start, before, user)
  require may_hand_over(start, before, id, successor, decision, user)
  require is_handover(before, after, id, successor, decision, user)

  claim only_hands_over(start, after, user)

  prove identical(before.items.row(id), start.items.row(id))
  prove after.owners_are_here()
  prove after.offers_are_safe()
  prove after.conflicts_are_mutual()
  prove after.only_leavers_are_cleared()
  prove moves_are_safe(start, after)
  prove moves_are_agreed(start, after, user)
  prove keeps_nobody_waiting(before, after)
}
