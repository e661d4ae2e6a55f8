// The words in which the planner's and the handover's claims speak of offers.
part of state

// ## Who can be offered an item
// Each of the first two asks more than `is_safe_successor`, which holds of every offer and
// handover.

// Whether a colleague who is named in a decline may be offered an item, if they have the room. They
// needn't have its skills.
pub spec fn State.qualifies_when_named(self, person: Str, id: Str) -> Bool {
  @is_safe_successor(person, id) and not @has_declined(person, id)
}

// Whether a proposal may choose someone, which also takes the skills and the room. NOTES.md says
// that they "can take" the item.
pub spec fn State.qualifies_for_proposal(self, person: Text, id: Str) -> Bool {
  @is_safe_successor(person, id)
    and @items.row(id) is some(item)
    and @is_skilled_for(person, item)
    and @held_count(person) < max_items_each
    and not @has_declined(person, id)
}

// Whether an item has an offer, or nobody can take it.
pub spec fn State.is_placed_if_possible(self, id: Str) -> Bool {
  @items.row(id)?.offer is not none
    or every person: Text { not @qualifies_for_proposal(person, id) }
}

// An item with this many declines waits for the manager. Only claims use this, so that they catch a
// slip in the code's own limit (`Item.is_declined_too_often`).
pub const decline_limit = 3

// ## What a step leaves alone

// Whether all is as it was, but for offers, who has declined them and why.
pub spec fn State.differs_only_in_answers(self, before: State) -> Bool {
  identical(self, State { ..before, items: @items, reasons: @reasons }) and every id: Text {
    @items.row(id)?.owner == before.items.row(id)?.owner
      and identical(@items.row(id)?.about, before.items.row(id)?.about)
  }
}

// Whether all is as it was, but for offers. Any item may have gained, lost or changed one.
pub spec fn State.differs_only_in_offers(self, before: State) -> Bool {
  @differs_only_in_answers(before) and identical(@reasons, before.reasons) and every id: Text {
    identical(@items.row(id)?.declined_by, before.items.row(id)?.declined_by)
  }
}

// Whether only the items that were proposed have changed, each by an offer to someone who hadn't
// declined it.
pub spec fn State.proposes_within(self, before: State, is_proposed: fn(Text) -> Bool) -> Bool {
  every id: Text {
    identical(@items.row(id), before.items.row(id))
      or (is_proposed(id)
        and @items.row(id)?.offer is some(offer)
        and not before.has_declined(offer.successor, id))
  }
}
