// The main rules, as they're proved: a new State is sound, and every change to a sound one is a
// safe step. rules.stet asks that of every route. These read the rows themselves, and share no
// helper with the code that they judge.
part of state

// An item with this many declines waits for the manager. Only claims use this, so that they catch a
// slip in the code's own limit (`Item.is_declined_too_often`).
pub const decline_limit = 3

pub proof fn new_state_is_sound() {
  claim State {}.is_sound()
  claim every person: Text { not State {}.waits_for_nothing(person) }
}

pub spec fn State.is_sound(self) -> Bool {
  @owners_are_here()
    and @offers_are_safe()
    and @conflicts_are_mutual()
    and @only_leavers_are_cleared()
}

// `user` is whoever makes the change.
pub spec fn is_safe_step(before: State, after: State, user: Str) -> Bool {
  after.is_sound()
    and moves_are_safe(before, after)
    and leavers_items_are_fixed(before, after)
    and moves_are_agreed(before, after, user)
    and declines_are_true(before, after, user)
    and records_are_kept(before, after)
    and records_are_true(before, after)
    and keeps_nobody_waiting(before, after)
}

pub spec fn moves_are_safe(before: State, after: State) -> Bool {
  every id: Text {
    if before.items.row(id) is some(was) and after.items.row(id) is some(now) {
      now.owner == was.owner or after.can_be_given(now.owner, id)
    }
  }
}

// They aren't edited or removed, even by the change that records the resignation.
pub spec fn leavers_items_are_fixed(before: State, after: State) -> Bool {
  every id: Text {
    if before.items.row(id) is some(was)
        and (before.has_resigned(was.owner) or after.has_resigned(was.owner)) {
      after.items.row(id) is some(now) and identical(now.about, was.about)
    }
  }
}

// Only a leaver's item moves, by the act of someone who may move it, and their record says so.
pub spec fn moves_are_agreed(before: State, after: State, user: Str) -> Bool {
  every id: Text {
    if before.items.row(id) is some(was)
        and after.items.row(id) is some(now)
        and now.owner != was.owner {
      before.has_resigned(was.owner)
        and identical(now, Item { about: was.about, owner: now.owner })
        and after.handovers.row((was.owner, id)) is some(record)
        and record.item_name == was.about.name
        and record.kind == was.about.kind
        and record.successor == now.owner
        and record.successor_name == before.employees.row(now.owner)?.name
        and record.decided_by == user
        and match record.decision {
          :accepted => user == now.owner and was.offer?.successor == user
          :settled => before.settles_for(user, was.owner)
        }
    }
  }
}

// Someone is marked as having declined an item only by their own act, while it's offered to them.
pub spec fn declines_are_true(before: State, after: State, user: Str) -> Bool {
  every id: Text, person: Text {
    if after.has_declined(person, id) and not before.has_declined(person, id) {
      person == user and before.items.row(id)?.offer?.successor == user
    }
  }
}

pub spec fn records_are_kept(before: State, after: State) -> Bool {
  every leaver: Text, id: Text {
    keeps(before.departures.row(leaver), after.departures.row(leaver))
      and keeps(before.clearances.row(leaver), after.clearances.row(leaver))
      and keeps(before.handovers.row((leaver, id)), after.handovers.row((leaver, id)))
  }
}

spec fn keeps<T: Exact>(was: T?, now: T?) -> Bool { was is none or identical(now, was) }

// A handover is recorded only by the change that makes it.
pub spec fn records_are_true(before: State, after: State) -> Bool {
  every leaver: Text, id: Text {
    if before.handovers.row((leaver, id)) is none
        and after.handovers.row((leaver, id)) is not none {
      before.items.row(id)?.owner == leaver
        and after.items.row(id) is some(now)
        and now.owner != leaver
    }
  }
}

// A reset is recorded only by personnel who are staying, in their own name, and then never changes.
pub spec fn resets_are_true(before: State, after: State, user: Str) -> Bool {
  every person: Text, id: Text {
    identical(after.resets.row((person, id)), before.resets.row((person, id)))
      or (before.resets.row((person, id)) is none
        and after.resets.row((person, id))?.by == user
        and before.is_staying_personnel(user))
  }
}

// Nobody is waiting in a new State, so by this, nobody ever is.
pub spec fn keeps_nobody_waiting(before: State, after: State) -> Bool {
  every person: Text {
    if after.waits_for_nothing(person) { before.waits_for_nothing(person) }
  }
}

// Whether someone has resigned and owns nothing, but hasn't been cleared.
pub spec fn State.waits_for_nothing(self, person: Str) -> Bool {
  @has_resigned(person)
    and @clearances.row(person) is none
    and every id: Text { @items.row(id)?.owner != person }
}

pub spec fn State.owners_are_here(self) -> Bool {
  every id: Text {
    if @items.row(id) is some(item) { @is_here(item.owner) }
  }
}

pub spec fn State.offers_are_safe(self) -> Bool {
  every id: Text {
    if @items.row(id) is some(item) and item.offer is some(offer) {
      @has_resigned(item.owner) and @can_be_given(offer.successor, id)
    }
  }
}

pub spec fn State.conflicts_are_mutual(self) -> Bool {
  every a: Text, b: Text {
    if @in_conflict(a, b) { a != b and @in_conflict(b, a) and @items.row(a) is not none }
  }
}

pub spec fn State.only_leavers_are_cleared(self) -> Bool {
  every id: Text {
    if @clearances.row(id) is not none { @has_resigned(id) }
  }
}

pub spec fn State.can_be_given(self, person: Str, id: Str) -> Bool {
  @stays(person) and every other: Text {
    if @in_conflict(id, other) { not @has(person, other) }
  }
}

pub spec fn State.can_take(self, person: Text, id: Str) -> Bool {
  @can_be_given(person, id)
    and @items.row(id) is some(item)
    and @is_skilled_for(person, item)
    and @held_count(person) < max_items_each
    and not @has_declined(person, id)
}

// Whether a colleague who is named may be offered an item, if they have the room.
pub spec fn State.can_be_asked(self, person: Str, id: Str) -> Bool {
  @can_be_given(person, id) and not @has_declined(person, id)
}

pub spec fn State.is_full(self, person: Text) -> Bool { @held_count(person) >= max_items_each }

pub spec fn State.is_skilled_for(self, person: Str, item: Item) -> Bool {
  @employees.row(person) is some(employee)
    and every key in item.about.skills.map(skill => tag_key(skill)) {
      employee.skills.map(skill => tag_key(skill)).has(key)
    }
}

// Whether an item has an offer, or nobody can take it.
pub spec fn State.is_placed_if_possible(self, id: Str) -> Bool {
  @items.row(id)?.offer is not none or every person: Text { not @can_take(person, id) }
}

pub spec fn State.stays(self, person: Str) -> Bool {
  @employees.row(person) is not none and not @has_resigned(person)
}

// That's the leaver's manager, or personnel if they have none who is still here.
pub spec fn State.settles_for(self, user: Str, leaver: Str) -> Bool {
  user != leaver
    and @is_here(user)
    and if @employees.row(leaver)?.manager is some(manager) and @is_here(manager) {
      user == manager
    } else {
      @employees.row(user)?.is_personnel == true
    }
}

pub spec fn State.is_overseer(self, user: Str, person: Str) -> Bool {
  user == person or @employees.row(person)?.manager == user or @is_in_personnel(user)
}

pub spec fn State.is_in_personnel(self, user: Str) -> Bool {
  @is_here(user) and @employees.row(user)?.is_personnel == true
}

pub spec fn State.is_staying_personnel(self, user: Str) -> Bool {
  @is_in_personnel(user) and not @has_resigned(user)
}

pub spec fn State.may_reset(self, user: Str, person: Str) -> Bool {
  @is_staying_personnel(user) and @is_here(person) and person != user
}

pub spec fn State.may_look_at(self, user: Str, person: Str) -> Bool {
  @is_here(user) and @employees.row(person) is not none and @is_overseer(user, person)
}

pub spec fn State.may_see_item(self, user: Str, id: Str) -> Bool {
  @items.row(id) is some(item) and (@is_overseer(user, item.owner) or item.offer?.successor == user)
}

pub spec fn State.may_see_workload(self, user: Str, person: Str) -> Bool {
  user == person or @is_in_personnel(user) or @is_a_leavers_manager(user)
}

pub spec fn State.is_a_leavers_manager(self, user: Str) -> Bool {
  any leaver: Text {
    @employees.row(leaver)?.manager == user and @has_resigned(leaver) and @is_here(leaver)
  }
}

pub spec fn State.is_here(self, person: Str) -> Bool {
  @employees.row(person) is not none and @clearances.row(person) is none
}

pub spec fn State.has_resigned(self, person: Str) -> Bool { @departures.row(person) is not none }

pub spec fn State.in_conflict(self, a: Str, b: Str) -> Bool { @conflicts.row((a, b)) is not none }

// Whether someone owns an item, or has been offered it.
pub spec fn State.has(self, person: Str, id: Str) -> Bool {
  @items.row(id) is some(item) and (item.owner == person or item.offer?.successor == person)
}

pub spec fn State.has_declined(self, person: Str, id: Str) -> Bool {
  @items.row(id) is some(item) and item.declined_by.has(person)
}

// How many items someone owns or has been offered. The store stops counting at 2^50.
pub spec fn State.held_count(self, person: Text) -> Int {
  min(@items.rows_with(it => it.owner, person).size(), 1 << 50)
    + min(@items.rows_with(it => it.successor, person).size(), 1 << 50)
}

// Whether the rows that `held_count` counts are the right ones. A proof only learns that from code
// that has used the indexes.
pub spec fn State.is_indexed(self) -> Bool {
  every person: Text, id: Text {
    @items.rows_with(it => it.owner, person).has(id) == (@items.row(id)?.owner == person)
      and @items.rows_with(it => it.successor, person).has(id)
        == (@items.row(id)?.offer?.successor == person)
  }
}

pub spec fn State.is_offer_to(self, person: Str, offer_id: Str) -> Bool {
  every id: Text {
    if @items.row(id)?.offer is some(offer) and offer.id == offer_id { offer.successor == person }
  }
}

pub spec fn State.is_leavers_item(self, id: Str) -> Bool {
  @items.row(id) is some(item) and @has_resigned(item.owner)
}

// Whether all is as it was, but for offers, who has declined them and why.
pub spec fn State.changes_only_answers(self, before: State) -> Bool {
  identical(self, State { ..before, items: @items, reasons: @reasons }) and every id: Text {
    @items.row(id)?.owner == before.items.row(id)?.owner
      and identical(@items.row(id)?.about, before.items.row(id)?.about)
  }
}

pub spec fn State.changes_only_offers(self, before: State) -> Bool {
  @changes_only_answers(before) and identical(@reasons, before.reasons) and every id: Text {
    identical(@items.row(id)?.declined_by, before.items.row(id)?.declined_by)
  }
}

// Whether the only items that changed were proposed, and each went to someone who hadn't declined
// it.
pub spec fn State.offers_only(self, before: State, is_proposed: fn(Text) -> Bool) -> Bool {
  every id: Text {
    identical(@items.row(id), before.items.row(id))
      or (is_proposed(id)
        and @items.row(id)?.offer is some(offer)
        and not before.has_declined(offer.successor, id))
  }
}
