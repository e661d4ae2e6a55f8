// Who may do and read what, in the words of the claims. access.stet has the code that they judge.
part of state

// ## Doing

// That's the leaver's manager, or personnel if they have none who is still here.
pub spec fn State.settles_for(self, user: Str, leaver: Str) -> Bool {
  user != leaver
    and @is_here(user)
    and if @employees.row(leaver)?.manager is some(manager) and @is_here(manager) {
      user == manager
    } else {
      @employees.row(user)?.is_personnel == true
    }
}

pub spec fn State.may_reset(self, user: Str, person: Str) -> Bool {
  @is_staying_personnel(user) and @is_here(person) and person != user
}

// ## Reading

pub spec fn State.is_overseer(self, user: Str, person: Str) -> Bool {
  user == person or @employees.row(person)?.manager == user or @is_in_personnel(user)
}

// Whether `user` may read someone's items, resets and departure.
pub spec fn State.may_look_at(self, user: Str, person: Str) -> Bool {
  @is_here(user) and @employees.row(person) is not none and @is_overseer(user, person)
}

pub spec fn State.may_see_item(self, user: Str, id: Str) -> Bool {
  @items.row(id) is some(item) and (@is_overseer(user, item.owner) or item.offer?.successor == user)
}

pub spec fn State.may_see_workload(self, user: Str, person: Str) -> Bool {
  user == person or @is_in_personnel(user) or @is_a_leavers_manager(user)
}
