// The rules that run after every change, whichever route made it. If one is broken, nothing is
// saved. rules.tests breaks each of them on purpose.
//
// All but three are also proved of every route. One with a `proved require` is proved as it's
// written. Each of the others says which part of safety.stet proves it, or that it's only checked.
part of state

pub State is saved_state.Stored {
  keeps_members = true

  fn rules(before: State, after: State, edit tx: Tx) {
    // A new table won't compile until it's listed here, as a reminder to give it rules.
    State {
      employees: _,
      items: _,
      reasons: _,
      conflicts: _,
      departures: _,
      clearances: _,
      handovers: _,
      resets: _,
    } = after

    guard_employees(before, after, edit tx)
    guard_resets(before, after, edit tx)
    guard_register(before, after, edit tx)
    guard_conflicts(before, after, edit tx)
    guard_successors(before, after, edit tx)
    guard_reasons(before, after, edit tx)
    guard_departures(before, after, edit tx)

    if not tx.skips_proof {
      proved require if before.is_sound() { is_safe_step(before, after, tx.user_id) }
      proved require resets_are_true(before, after, tx.user_id)
    }
  }
}

// ## People

inline fn guard_employees(before: State, after: State, edit tx: Tx) {
  State { employees, .. } = after
  by_staying_personnel = before.is_unresigned_personnel(tx.user_id)

  nobody_is_removed = employees.all_changes(before.employees, (id, _, _) => employees.has(id))
  kept_nobody_is_removed = tx.keeps_rule("an employee is never removed", nobody_is_removed)
  proved require kept_nobody_is_removed

  // Only an admin from the server's settings has a role, and they add their own row.
  edited_by_personnel = employees.all_changes(before.employees, (id, was, _) => {
    by_staying_personnel or (was is none and id == tx.user_id and tx.role > 0)
  })

  kept_edited_by_personnel =
    tx.keeps_rule("only staying personnel add or edit an employee", edited_by_personnel)
  proved require kept_edited_by_personnel
}

inline fn guard_resets(before: State, after: State, edit tx: Tx) {
  State { resets, .. } = after
  by_staying_personnel = before.is_unresigned_personnel(tx.user_id)

  // Proved by `resets_are_true`.
  reset_by_personnel = resets.all_new_values(
    before.resets,
    reset => reset.by,
    id => by_staying_personnel and id == tx.user_id,
  )
  tx.guard_rule("only staying personnel record a reset, in their own name", reset_by_personnel)

  // Proved by `resets_are_true`.
  resets_are_fixed = resets.all_old_rows(before.resets, _ => false)
  tx.guard_rule("a reset's record is never rewritten", resets_are_fixed)
}

fn State.is_unresigned_personnel(self, id: Str) -> Bool {
  @is_personnel(id) and not @departures.has(id)
}

// ## Items and their conflicts

inline fn guard_register(before: State, after: State, edit tx: Tx) {
  State { items, .. } = after
  by_personnel = before.is_personnel(tx.user_id)

  // Proved by `owners_are_here`.
  owners_exist = items.all_new_values(before.items, item => item.owner, id => after.works_here(id))
  tx.guard_rule("an item's owner works here", owners_exist)

  registered_by_personnel =
    items.all_changes(before.items, (_, was, now) => { by_personnel or was?.about == now?.about })
  kept_registered_by_personnel =
    tx.keeps_rule("only personnel add, edit or remove an item", registered_by_personnel)
  proved require kept_registered_by_personnel

  own_items_are_fixed = items.all_changes(before.items, (_, was, now) => {
    was?.owner != tx.user_id or was?.about == now?.about
  })

  kept_own_items_are_fixed =
    tx.keeps_rule("nobody edits or removes an item that they own", own_items_are_fixed)
  proved require kept_own_items_are_fixed
}

inline fn guard_conflicts(before: State, after: State, edit tx: Tx) {
  State { conflicts, .. } = after
  by_personnel = before.is_personnel(tx.user_id)

  marked_by_personnel = conflicts.all_changes(before.conflicts, (_, _, _) => by_personnel)
  kept_marked_by_personnel =
    tx.keeps_rule("only personnel mark or lift a conflict", marked_by_personnel)
  proved require kept_marked_by_personnel

  // Proved by `conflicts_are_mutual`.
  conflicts_are_mutual = conflicts.all_changes(before.conflicts, ((a, b), _, _) => {
    a != b and conflicts.has((a, b)) == conflicts.has((b, a))
  })

  tx.guard_rule("a conflict is between two items, both ways", conflicts_are_mutual)
}

// ## Offers, handovers and declines

inline fn guard_successors(before: State, after: State, edit tx: Tx) {
  State { items, conflicts, departures, .. } = after

  // Proved by `offers_are_safe` and `moves_are_safe`.
  only_to_stayers = items.all_changes(before.items, (_, was, now) => {
    now is not some(item) or receivers(was, item).all(person => after.is_staying(person))
  })
    and departures.all_changes(
      before.departures,
      (id, _, _) => items.count_by(it => it.successor, id) == 0,
    )
  tx.guard_rule("nothing is offered or handed to someone who is leaving", only_to_stayers)

  // Proved by `offers_are_safe` and `moves_are_safe`.
  duties_are_apart = items.all_changes(before.items, (id, was, now) => {
    now is not some(item)
      or not receivers(was, item).any(person => after.holds_conflicting(person, id))
  })
    and conflicts.all_changes(before.conflicts, ((a, b), _, now) => {
      now is none or not (items.get(a)?.offer is some(offer) and after.holds(offer.successor, b))
    })

  tx.guard_rule("nobody is offered or handed conflicting duties", duties_are_apart)

  // Only checked.
  within_limit = items.all_changes(before.items, (_, _, now) => {
    now is not some(item) or item.holders().all(person => not after.has_too_many(person))
  })

  tx.guard_rule("nobody owns or is offered too many items", within_limit)

  // Proved by `moves_are_agreed` and `leavers_items_are_fixed`.
  moved_by_consent = items.all_changes(before.items, (_, was, now) => {
    was is not some(item)
      or now?.owner == item.owner
      or before.may_move(tx.user_id, item, now?.owner)
  })

  tx.guard_rule("a leaver's item moves only when it's accepted or settled", moved_by_consent)
}

inline fn guard_reasons(before: State, after: State, edit tx: Tx) {
  State { items, reasons, .. } = after

  // Only checked.
  reasons_are_own = reasons.all_changes(before.reasons, ((id, person), _, now) => {
    now is none or (person == tx.user_id and before.items.get(id)?.offer?.successor == person)
  })

  tx.guard_rule("only an item's successor gives a reason, in their own name", reasons_are_own)

  // Only checked.
  reasons_are_kept = reasons.all_changes(before.reasons, ((id, _), was, _) => {
    was is none or items.get(id)?.owner != before.items.get(id)?.owner
  })
    and items.all_changes(before.items, (id, was, now) => {
      was?.owner == now?.owner or reasons.count_under(id) == 0
    })

  tx.guard_rule("a reason is kept until its item is handed over, and no longer", reasons_are_kept)
}

// Whether `user` may give an item a new owner, or remove it if `to` is none.
fn State.may_move(self, user: Str, item: Item, to: Text?) -> Bool {
  successor = to else return not @departures.has(item.owner)
  (user == successor and item.is_offered_to(user))
    or (@departures.has(item.owner) and @may_settle(user, item.owner))
}

// This doesn't call `room`, so that a slip there is caught here.
fn State.has_too_many(self, id: Str) -> Bool {
  @items.count_by(it => it.owner, id) + @items.count_by(it => it.successor, id) > max_items_each
}

// Whoever an item is offered to after a change, and its new owner if it has changed hands.
fn receivers(was: Item?, now: Item) -> List<Text> {
  var people = List<Text>()
  if now.offer is some(offer) { people.push(offer.successor) }
  if was is some(earlier) and earlier.owner != now.owner { people.push(now.owner) }
  people
}

// ## A leaver's record

inline fn guard_departures(before: State, after: State, edit tx: Tx) {
  State { items, departures, clearances, handovers, .. } = after
  by_staying_personnel = before.is_unresigned_personnel(tx.user_id)

  resigned_rightly = departures.all_changes(before.departures, (id, _, _) => {
    id == tx.user_id or by_staying_personnel
  })

  kept_resigned_rightly =
    tx.keeps_rule("only the leaver or staying personnel record a resignation", resigned_rightly)
  proved require kept_resigned_rightly

  // Proved by `moves_are_agreed`.
  moves_are_recorded = items.all_changes(before.items, (id, was, now) => {
    was is not some(item)
      or now is not some(moved)
      or moved.owner == item.owner
      or handovers.get((item.owner, id))?.successor == moved.owner
  })

  tx.guard_rule("every handover is on the leaver's record", moves_are_recorded)

  // Proved by `only_leavers_are_cleared` and `owners_are_here`.
  cleared_when_done = clearances.all_changes(before.clearances, (id, _, _) => {
    departures.has(id) and not after.owns_anything(id)
  })

  tx.guard_rule("only a leaver who owns nothing is cleared", cleared_when_done)

  // Proved by `keeps_nobody_waiting`.
  nobody_waits = departures.all_changes(before.departures, (id, _, _) => not after.is_waiting(id))
    and items.all_old_rows(before.items, item => not after.is_waiting(item.owner))
  tx.guard_rule("a leaver who owns nothing is cleared at once", nobody_waits)

  // Proved by `records_are_kept`.
  records_are_fixed = departures.all_old_rows(before.departures, _ => false)
    and clearances.all_old_rows(before.clearances, _ => false)
    and handovers.all_old_rows(before.handovers, _ => false)
  tx.guard_rule("a leaver's record is never rewritten", records_are_fixed)
}

fn State.is_waiting(self, id: Str) -> Bool { @is_leaving(id) and not @owns_anything(id) }
