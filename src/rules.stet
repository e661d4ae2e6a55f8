// The rules that run after every change, whichever route made it. If one is broken, nothing is
// saved. state.tests breaks each of them on purpose.
part of state

pub State is saved_state.Stored {
  keeps_members = true

  fn rules(before: State, after: State, edit tx: Tx) {
    // A new table won't compile until it's listed here.
    State { employees, items, reasons, conflicts, departures, clearances, handovers, resets } =
      after

    nobody_is_removed = employees.all_changes(before.employees, (id, _, _) => employees.has(id))
    tx.guard_rule("an employee is never removed", nobody_is_removed)

    by_personnel = before.is_personnel(tx.user_id)
    by_staying_personnel = by_personnel and not before.departures.has(tx.user_id)

    // Only an admin from the server's settings has a role, and they add their own row.
    edited_by_personnel = employees.all_changes(before.employees, (id, was, _) => {
      by_staying_personnel or (was is none and id == tx.user_id and tx.role > 0)
    })

    tx.guard_rule("only staying personnel add or edit an employee", edited_by_personnel)

    owners_exist =
      items.all_new_values(before.items, item => item.owner, id => after.works_here(id))
    tx.guard_rule("an item's owner works here", owners_exist)

    registered_by_personnel =
      items.all_changes(before.items, (_, was, now) => { by_personnel or was?.about == now?.about })
    tx.guard_rule("only personnel add, edit or remove an item", registered_by_personnel)

    own_items_are_fixed = items.all_changes(before.items, (_, was, now) => {
      was?.owner != tx.user_id or was?.about == now?.about
    })

    tx.guard_rule("nobody edits or removes an item that they own", own_items_are_fixed)

    marked_by_personnel = conflicts.all_changes(before.conflicts, (_, _, _) => by_personnel)
    tx.guard_rule("only personnel mark or lift a conflict", marked_by_personnel)

    conflicts_are_mutual = conflicts.all_changes(before.conflicts, ((a, b), _, _) => {
      a != b and conflicts.has((a, b)) == conflicts.has((b, a))
    })

    tx.guard_rule("a conflict is between two items, both ways", conflicts_are_mutual)

    resigned_rightly = departures.all_changes(before.departures, (id, _, _) => {
      id == tx.user_id or by_staying_personnel
    })

    tx.guard_rule("only the leaver or staying personnel record a resignation", resigned_rightly)

    only_to_stayers = items.all_changes(before.items, (_, was, now) => {
      now is not some(item) or receivers(was, item).all(person => after.is_staying(person))
    })
      and departures.all_changes(
        before.departures,
        (id, _, _) => items.count_by(it => it.successor, id) == 0,
      )
    tx.guard_rule("nothing is offered or handed to someone who is leaving", only_to_stayers)

    duties_are_apart = items.all_changes(before.items, (id, was, now) => {
      now is not some(item)
        or not receivers(was, item).any(person => after.holds_conflicting(person, id))
    })
      and conflicts.all_changes(before.conflicts, ((a, b), _, now) => {
        now is none or not (items.get(a)?.offer is some(offer) and after.holds(offer.successor, b))
      })

    tx.guard_rule("nobody is offered or handed conflicting duties", duties_are_apart)

    within_limit = items.all_changes(before.items, (_, _, now) => {
      now is not some(item) or item.holders().all(person => not after.has_too_many(person))
    })

    tx.guard_rule("nobody owns or is offered too many items", within_limit)

    moved_by_consent = items.all_changes(before.items, (_, was, now) => {
      was is not some(item)
        or now?.owner == item.owner
        or before.may_move(tx.user_id, item, now?.owner)
    })

    tx.guard_rule("a leaver's item moves only when it's accepted or settled", moved_by_consent)

    moves_are_recorded = items.all_changes(before.items, (id, was, now) => {
      was is not some(item)
        or now is not some(moved)
        or moved.owner == item.owner
        or handovers.get((item.owner, id))?.successor == moved.owner
    })

    tx.guard_rule("every handover is on the leaver's record", moves_are_recorded)

    reasons_are_own = reasons.all_changes(before.reasons, ((id, person), _, now) => {
      now is none or (person == tx.user_id and before.items.get(id)?.offer?.successor == person)
    })

    tx.guard_rule("only an item's successor gives a reason, in their own name", reasons_are_own)

    reasons_are_kept = reasons.all_changes(before.reasons, ((id, _), was, _) => {
      was is none or items.get(id)?.owner != before.items.get(id)?.owner
    })
      and items.all_changes(before.items, (id, was, now) => {
        was?.owner == now?.owner or reasons.count_under(id) == 0
      })

    tx.guard_rule("a reason is kept until its item is handed over, and no longer", reasons_are_kept)

    cleared_when_done = clearances.all_changes(before.clearances, (id, _, _) => {
      departures.has(id) and not after.owns_anything(id)
    })

    tx.guard_rule("only a leaver who owns nothing is cleared", cleared_when_done)

    nobody_waits = departures.all_changes(before.departures, (id, _, _) => not after.is_waiting(id))
      and items.all_old_rows(before.items, item => not after.is_waiting(item.owner))
    tx.guard_rule("a leaver who owns nothing is cleared at once", nobody_waits)

    records_are_fixed = departures.all_old_rows(before.departures, _ => false)
      and clearances.all_old_rows(before.clearances, _ => false)
      and handovers.all_old_rows(before.handovers, _ => false)
    tx.guard_rule("a leaver's record is never rewritten", records_are_fixed)

    reset_by_personnel = resets.all_new_values(
      before.resets,
      reset => reset.by,
      id => by_staying_personnel and id == tx.user_id,
    )
    tx.guard_rule("only staying personnel record a reset, in their own name", reset_by_personnel)

    resets_are_fixed = resets.all_old_rows(before.resets, _ => false)
    tx.guard_rule("a reset's record is never rewritten", resets_are_fixed)

    if not tx.skips_proof {
      proved require if before.is_sound() { is_safe_step(before, after, tx.user_id) }
      proved require resets_are_true(before, after, tx.user_id)
      proved require nobody_is_removed
      proved require edited_by_personnel
      proved require registered_by_personnel
      proved require own_items_are_fixed
      proved require marked_by_personnel
      proved require resigned_rightly
    }
  }
}

// Whether `user` may give an item a new owner, or remove it if `to` is none.
fn State.may_move(self, user: Str, item: Item, to: Text?) -> Bool {
  successor = to else return not @departures.has(item.owner)
  (user == successor and item.is_offered_to(user))
    or (@departures.has(item.owner) and @may_settle(user, item.owner))
}

// This doesn't call `room`, so that a slip there is caught here.
fn State.has_too_many(self, id: Str) -> Bool {
  @items.count_by(it => it.owner, id) + @items.count_by(it => it.successor, id) > max_items_each
}

fn State.is_waiting(self, id: Str) -> Bool { @is_leaving(id) and not @owns_anything(id) }

// Whoever an item is offered to after a change, and its new owner if it has changed hands.
fn receivers(was: Item?, now: Item) -> List<Text> {
  var people = List<Text>()
  if now.offer is some(offer) { people.push(offer.successor) }
  if was is some(earlier) and earlier.owner != now.owner { people.push(now.owner) }
  people
}
