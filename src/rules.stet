// The rules that run after every change, whichever route made it. If one is broken, nothing is
// saved. state.tests breaks each of them on purpose.
part of state

pub State is saved_state.Stored {
  keeps_members = true

  fn rules(before: State, after: State, edit tx: Tx) {
    // A new table won't compile until it's listed here.
    State { employees, items, conflicts } = after

    nobody_is_removed = employees.all_changes(before.employees, (id, _, _) => employees.has(id))
    tx.guard_rule("an employee is never removed", nobody_is_removed)

    // Only an admin from the server's settings has a role, and they add their own row.
    by_personnel = before.is_personnel(tx.user_id)
    edited_by_personnel = employees.all_changes(before.employees, (id, was, _) => {
      by_personnel or (was is none and id == tx.user_id and tx.role > 0)
    })

    tx.guard_rule("only personnel add or edit an employee", edited_by_personnel)

    owners_exist = items.all_new_values(before.items, item => item.owner, id => employees.has(id))
    tx.guard_rule("an item's owner works here", owners_exist)

    registered_by_personnel =
      items.all_changes(before.items, (_, was, now) => { by_personnel or was?.about == now?.about })
    tx.guard_rule("only personnel add, edit or remove an item", registered_by_personnel)

    marked_by_personnel = conflicts.all_changes(before.conflicts, (_, _, _) => by_personnel)
    tx.guard_rule("only personnel mark or lift a conflict", marked_by_personnel)

    conflicts_are_mutual = conflicts.all_changes(before.conflicts, ((a, b), _, _) => {
      a != b and conflicts.has((a, b)) == conflicts.has((b, a))
    })

    tx.guard_rule("a conflict is between two items, both ways", conflicts_are_mutual)
  }
}
