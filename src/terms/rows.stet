// The plainest words of the claims: what the stored rows say of a person or an item. Like the rest
// of terms/, they read the rows themselves, and aren't for the code to use.
part of state

// ## People

// They were hired and haven't been cleared, though they may be leaving.
pub spec fn State.is_here(self, person: Str) -> Bool {
  @employees.row(person) is not none and @clearances.row(person) is none
}

pub spec fn State.has_resigned(self, person: Str) -> Bool { @departures.row(person) is not none }

pub spec fn State.stays(self, person: Str) -> Bool {
  @employees.row(person) is not none and not @has_resigned(person)
}

pub spec fn State.is_in_personnel(self, user: Str) -> Bool {
  @is_here(user) and @employees.row(user)?.is_personnel == true
}

pub spec fn State.is_staying_personnel(self, user: Str) -> Bool {
  @is_in_personnel(user) and not @has_resigned(user)
}

pub spec fn State.is_a_leavers_manager(self, user: Str) -> Bool {
  any leaver: Text {
    @employees.row(leaver)?.manager == user and @has_resigned(leaver) and @is_here(leaver)
  }
}

// ## Items

// Whether someone owns an item, or has been offered it.
pub spec fn State.has(self, person: Str, id: Str) -> Bool {
  @items.row(id) is some(item) and (item.owner == person or item.offer?.successor == person)
}

pub spec fn State.has_declined(self, person: Str, id: Str) -> Bool {
  @items.row(id) is some(item) and item.declined_by.has(person)
}

pub spec fn State.is_leavers_item(self, id: Str) -> Bool {
  @items.row(id) is some(item) and @has_resigned(item.owner)
}

pub spec fn State.in_conflict(self, a: Str, b: Str) -> Bool { @conflicts.row((a, b)) is not none }

pub spec fn State.is_offer_to(self, person: Str, offer_id: Str) -> Bool {
  every id: Text {
    if @items.row(id)?.offer is some(offer) and offer.id == offer_id { offer.successor == person }
  }
}

pub spec fn State.is_skilled_for(self, person: Str, item: Item) -> Bool {
  @employees.row(person) is some(employee)
    and every key in item.about.skills.map(skill => tag_key(skill)) {
      employee.skills.map(skill => tag_key(skill)).has(key)
    }
}

// How many items someone owns or has been offered. The store stops counting at 2^50.
pub spec fn State.held_count(self, person: Text) -> Int {
  min(@items.rows_with(it => it.owner, person).size(), 1 << 50)
    + min(@items.rows_with(it => it.successor, person).size(), 1 << 50)
}

pub spec fn State.is_full(self, person: Text) -> Bool { @held_count(person) >= max_items_each }

// Whether the rows that `held_count` counts are the right ones. A proof only learns that from code
// that has used the indexes.
pub spec fn State.is_indexed(self) -> Bool {
  every person: Text, id: Text {
    @items.rows_with(it => it.owner, person).has(id) == (@items.row(id)?.owner == person)
      and @items.rows_with(it => it.successor, person).has(id)
        == (@items.row(id)?.offer?.successor == person)
  }
}
