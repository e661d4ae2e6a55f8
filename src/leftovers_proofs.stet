// What the list of leftovers has to say, in the words of NOTES.md.
part of leftovers

spec fn is_true_leftover(state: State, reader: Str, leaver: Str, left: Leftover) -> Bool {
  state.items.row(left.id) is some(item)
    and item.owner == leaver
    and item.offer is none
    and is_true_why(item, left.why, person => is_skilled_colleague(state, leaver, item, person))
    and left.declines.size == item.declined_by.size
    and every at, decline in left.declines {
      decline.by == item.declined_by[at] and is_true_reason(state, reader, left.id, decline)
    }
}

spec fn is_true_reason(state: State, reader: Str, id: Str, decline: Decline) -> Bool {
  if state.reasons.row((id, decline.by)) is some(kept) and not kept.leavers.has(reader) {
    decline.reason == kept.text
  } else {
    decline.reason is none
  }
}

spec fn is_true_why(item: Item, why: Why, is_skilled: fn(Text) -> Bool) -> Bool {
  match why {
    :no_skills => every person: Text { not is_skilled(person) }
    :declined => (any person: Text { is_skilled(person) })
      and (item.declined_by.size >= decline_limit or every person: Text {
        if is_skilled(person) { item.declined_by.has(person) }
      })
    :unplaced => item.declined_by.size < decline_limit
      and any person: Text { is_skilled(person) and not item.declined_by.has(person) }
  }
}

spec fn is_skilled_colleague(state: State, leaver: Str, item: Item, person: Str) -> Bool {
  person != leaver and state.is_here(person) and state.is_skilled_for(person, item)
}

// The answer for an item, once one more person is known to have its skills.
spec fn with_one_more(item: Item, why: Why, person: Str) -> Why {
  if why is :unplaced
      or (item.declined_by.size < decline_limit and not item.declined_by.has(person)) {
    :unplaced
  } else {
    :declined
  }
}
