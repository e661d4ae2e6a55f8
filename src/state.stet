// The stored data. rules.stet has the rules that every change to it has to follow.
part rules

import unicode
import server/saved_state { Tx }
import server/store

pub const max_employees = 10_000

pub type Name = Text
  where not it.is_blank() and it.char_count() <= 120, "must have 1 to 120 characters"

// A skill, or the name of a group of related items. Tags are matched exactly, so each has only one
// spelling.
pub type Tag = Text
  where 1 <= it.char_count() <= 40 and it == unicode.lower(unicode.trim(it)),
    "must have 1 to 40 characters, in lower case, with no space at either end"

pub type EmployeeSkills = List<Tag> where it.size <= 50, "must have at most 50 skills"

pub data Employee {
  name: Name,
  skills: EmployeeSkills = [],
  manager: Text? = none,
  is_personnel: Bool = false,
  invited_by: Text? = none,
}

pub type State {
  pub employees: store.Table<Text, Employee> = store.Table(),  // by the id of their account
}

pub State is store.Tables

pub const database = saved_state.Database<State>.new()

// Employees are never removed, so an id that's stored, or that has signed in, is always found.
pub fn State.employee(self, id: Str) -> Employee {
  @employees.get(id) else panic("every account has an employee")
}

pub fn State.is_personnel(self, id: Str) -> Bool { @employees.get(id)?.is_personnel == true }
