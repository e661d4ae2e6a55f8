// The main rules, as they're proved: a new State is sound, and every change to a sound one is a
// safe step. rules.stet asks that of every route. These are built from the words in terms/, and
// share no helper with the code that they judge.
part of state

pub proof fn new_state_is_sound() {
  claim State {}.is_sound()
  claim every person: Text { not State {}.waits_for_nothing(person) }
}

// ## A sound State

pub spec fn State.is_sound(self) -> Bool {
  @owners_are_here()
    and @offers_are_safe()
    and @conflicts_are_mutual()
    and @only_leavers_are_cleared()
}

pub spec fn State.owners_are_here(self) -> Bool {
  every id: Text {
    if @items.row(id) is some(item) { @is_here(item.owner) }
  }
}

pub spec fn State.offers_are_safe(self) -> Bool {
  every id: Text {
    if @items.row(id) is some(item) and item.offer is some(offer) {
      @has_resigned(item.owner) and @is_safe_successor(offer.successor, id)
    }
  }
}

pub spec fn State.conflicts_are_mutual(self) -> Bool {
  every a: Text, b: Text {
    if @in_conflict(a, b) { a != b and @in_conflict(b, a) and @items.row(a) is not none }
  }
}

pub spec fn State.only_leavers_are_cleared(self) -> Bool {
  every id: Text {
    if @clearances.row(id) is not none { @has_resigned(id) }
  }
}

// Whether someone is staying, and neither owns nor is offered anything that conflicts with an item.
pub spec fn State.is_safe_successor(self, person: Str, id: Str) -> Bool {
  @stays(person) and every other: Text {
    if @in_conflict(id, other) { not @has(person, other) }
  }
}

// ## A safe step

// `user` is whoever makes the change.
pub spec fn is_safe_step(before: State, after: State, user: Str) -> Bool {
  after.is_sound()
    and moves_are_safe(before, after)
    and leavers_items_are_fixed(before, after)
    and moves_are_agreed(before, after, user)
    and declines_are_true(before, after, user)
    and records_are_kept(before, after)
    and records_are_true(before, after)
    and keeps_nobody_waiting(before, after)
}

pub spec fn moves_are_safe(before: State, after: State) -> Bool {
  every id: Text {
    if before.items.row(id) is some(was) and after.items.row(id) is some(now) {
      now.owner == was.owner or after.is_safe_successor(now.owner, id)
    }
  }
}

// They aren't edited or removed, even by the change that records the resignation.
pub spec fn leavers_items_are_fixed(before: State, after: State) -> Bool {
  every id: Text {
    if before.items.row(id) is some(was)
        and (before.has_resigned(was.owner) or after.has_resigned(was.owner)) {
      after.items.row(id) is some(now) and identical(now.about, was.about)
    }
  }
}

// Only a leaver's item moves, by the act of someone who may move it, and their record says so.
pub spec fn moves_are_agreed(before: State, after: State, user: Str) -> Bool {
  every id: Text {
    if before.items.row(id) is some(was)
        and after.items.row(id) is some(now)
        and now.owner != was.owner {
      before.has_resigned(was.owner)
        and identical(now, Item { about: was.about, owner: now.owner })
        and after.handovers.row((was.owner, id)) is some(record)
        and record.item_name == was.about.name
        and record.kind == was.about.kind
        and record.successor == now.owner
        and record.successor_name == before.employees.row(now.owner)?.name
        and record.decided_by == user
        and match record.decision {
          :accepted => user == now.owner and was.offer?.successor == user
          :settled => before.settles_for(user, was.owner)
        }
    }
  }
}

// Someone is marked as having declined an item only by their own act, while it's offered to them.
pub spec fn declines_are_true(before: State, after: State, user: Str) -> Bool {
  every id: Text, person: Text {
    if after.has_declined(person, id) and not before.has_declined(person, id) {
      person == user and before.items.row(id)?.offer?.successor == user
    }
  }
}

pub spec fn records_are_kept(before: State, after: State) -> Bool {
  every leaver: Text, id: Text {
    keeps(before.departures.row(leaver), after.departures.row(leaver))
      and keeps(before.clearances.row(leaver), after.clearances.row(leaver))
      and keeps(before.handovers.row((leaver, id)), after.handovers.row((leaver, id)))
  }
}

spec fn keeps<T: Exact>(was: T?, now: T?) -> Bool { was is none or identical(now, was) }

// A handover is recorded only by the change that makes it.
pub spec fn records_are_true(before: State, after: State) -> Bool {
  every leaver: Text, id: Text {
    if before.handovers.row((leaver, id)) is none
        and after.handovers.row((leaver, id)) is not none {
      before.items.row(id)?.owner == leaver
        and after.items.row(id) is some(now)
        and now.owner != leaver
    }
  }
}

// Nobody is waiting in a new State, so by this, nobody ever is.
pub spec fn keeps_nobody_waiting(before: State, after: State) -> Bool {
  every person: Text {
    if after.waits_for_nothing(person) { before.waits_for_nothing(person) }
  }
}

// Whether someone has resigned and owns nothing, but hasn't been cleared.
pub spec fn State.waits_for_nothing(self, person: Str) -> Bool {
  @has_resigned(person)
    and @clearances.row(person) is none
    and every id: Text { @items.row(id)?.owner != person }
}

// ## Resets

// A reset is recorded only by personnel who are staying, in their own name, and then never changes.
pub spec fn resets_are_true(before: State, after: State, user: Str) -> Bool {
  every person: Text, id: Text {
    identical(after.resets.row((person, id)), before.resets.row((person, id)))
      or (before.resets.row((person, id)) is none
        and after.resets.row((person, id))?.by == user
        and before.is_staying_personnel(user))
  }
}
