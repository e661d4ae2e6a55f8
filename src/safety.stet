// The main rules, as they're proved: a new State is sound, and every change to a sound one is a
// safe step. rules.stet asks that of every route. These read the rows themselves, and share no
// helper with the code that they judge.
part of state

pub proof fn new_state_is_sound() { claim State {}.is_sound() }

pub spec fn State.is_sound(self) -> Bool {
  @owners_are_here()
    and @offers_are_safe()
    and @conflicts_are_mutual()
    and @only_leavers_are_cleared()
}

pub spec fn is_safe_step(before: State, after: State) -> Bool {
  after.is_sound() and every id: Text {
    if before.items.row(id) is some(was) {
      if after.items.row(id) is some(now) {
        now.owner == was.owner or after.can_be_given(now.owner, id)
      } else {
        not before.has_resigned(was.owner)
      }
    }
  }
}

pub spec fn State.owners_are_here(self) -> Bool {
  every id: Text {
    if @items.row(id) is some(item) {
      @employees.row(item.owner) is not none and @clearances.row(item.owner) is none
    }
  }
}

pub spec fn State.offers_are_safe(self) -> Bool {
  every id: Text {
    if @items.row(id) is some(item) and item.offer is some(offer) {
      @has_resigned(item.owner) and @can_be_given(offer.successor, id)
    }
  }
}

pub spec fn State.conflicts_are_mutual(self) -> Bool {
  every a: Text, b: Text {
    if @in_conflict(a, b) { a != b and @in_conflict(b, a) and @items.row(a) is not none }
  }
}

pub spec fn State.only_leavers_are_cleared(self) -> Bool {
  every id: Text {
    if @clearances.row(id) is not none { @has_resigned(id) }
  }
}

pub spec fn State.can_be_given(self, person: Str, id: Str) -> Bool {
  @stays(person) and every other: Text {
    if @in_conflict(id, other) { not @has(person, other) }
  }
}

pub spec fn State.stays(self, person: Str) -> Bool {
  @employees.row(person) is not none and not @has_resigned(person)
}

pub spec fn State.has_resigned(self, person: Str) -> Bool { @departures.row(person) is not none }

pub spec fn State.in_conflict(self, a: Str, b: Str) -> Bool { @conflicts.row((a, b)) is not none }

// Whether someone owns an item, or has been offered it.
pub spec fn State.has(self, person: Str, id: Str) -> Bool {
  @items.row(id) is some(item) and (item.owner == person or item.offer?.successor == person)
}

// How many items someone owns or has been offered. The store stops counting at 2^50.
pub spec fn State.held_count(self, person: Text) -> Int {
  min(@items.rows_with(it => it.owner, person).size(), 1 << 50)
    + min(@items.rows_with(it => it.successor, person).size(), 1 << 50)
}

pub spec fn State.is_leavers_item(self, id: Str) -> Bool {
  @items.row(id) is some(item) and @has_resigned(item.owner)
}

// Whether there are the same items as before, with the same owners.
pub spec fn State.keeps_owners(self, before: State) -> Bool {
  every id: Text { @items.row(id)?.owner == before.items.row(id)?.owner }
}

pub spec fn State.changes_only_offers(self, before: State) -> Bool {
  identical(self, State { ..before, items: @items }) and @keeps_owners(before)
}
