// The stored data. rules.stet has the rules that every change to it has to follow.
part rules, safety, terms/offers, terms/rights, terms/rows

import json { Json }
import unicode
import server/saved_state { Tx }
import server/store

// These keep the largest handover small enough to plan in one change.
pub const max_employees = 10_000
pub const max_items = 100_000
pub const max_items_each = 1_000
pub const max_conflicts_each = 50

pub type Name = Text
  where not it.is_blank() and it.char_count() <= 120, "must have 1 to 120 characters"

// A skill, or the name of a group of related items. It's kept as it was typed, so match it by
// `tag_key`.
pub type Tag = Text
  where 1 <= it.char_count() <= 40 and is_lower_and_trimmed(it),
    "must have 1 to 40 characters, in lower case, with no space at either end"

// This runs each time that a row is unpacked, so the usual case allocates nothing.
fn is_lower_and_trimmed(text: Str) -> Bool {
  unicode.trim(text).size == text.size
    and (text.bytes.all(byte => byte < 128 and byte is not 'A'..='Z')
      or text == unicode.lower(text))
}

// It's the same whether an accented letter was typed as one character or as two.
pub fn tag_key(tag: Str) -> Text { unicode.nfc(tag) }

pub type EmployeeSkills = List<Tag> where it.size <= 50, "must have at most 50 skills"

pub data Employee {
  name: Name,
  skills: EmployeeSkills = [],
  manager: Text? = none,
  is_personnel: Bool = false,
  invited_by: Text? = none,
  invitation_id: Text? = none,  // It's only for telling which resets came after their latest code.
}

pub data EmployeeIndexes { manager: store.Index<Text> }

pub EmployeeIndexes is store.Indexes<Text, Employee> {
  fn add_keys(edit self, _id: Text, employee: Employee) {
    if employee.manager is some(manager) { @manager.add(manager) }
  }
}

pub type Kind = customer | system | equipment | signing_duty
pub type ItemSkills = List<Tag> where it.size <= 10, "must have at most 10 skills"
pub type Effort = Int where 1 <= it <= 1_000

// What personnel say about an item. Items that have the same `group` are related, and `effort` is
// what the item adds to its owner's workload.
pub data Description {
  name: Name,
  kind: Kind,
  skills: ItemSkills = [],
  effort: Effort = 1,
  group: Tag? = none,
}

pub Description is Json

// Items that are offered together have the same `id`.
pub data Offer { id: Text, successor: Text }

// An offer doesn't change the owner. `declined_by` is for the present owner's departure alone.
pub data Item {
  about: Description,
  owner: Text,
  offer: Offer? = none,
  declined_by: List<Text> = [],
}

pub fn Item.is_offered_to(self, person: Str) -> Bool {
  @offer is some(offer) and offer.successor == person
}

// A decline no longer passes such an item on, so it waits for the manager.
pub fn Item.is_declined_too_often(self) -> Bool { @declined_by.size >= 3 }

// An item's holders are its owner, and whoever it's offered to.
pub fn Item.holders(self) -> List<Text> {
  if @offer is some(offer) { [@owner, offer.successor] } else { [@owner] }
}

pub data ItemIndexes {
  owner: store.Index<Text>,
  successor: store.Index<Text>,
  offer: store.Index<Text>,
  group: store.Index<Text>,
}

pub ItemIndexes is store.Indexes<Text, Item> {
  fn add_keys(edit self, _id: Text, item: Item) {
    @owner.add_amount(item.owner, item.about.effort)
    if item.about.group is some(group) { @group.add(tag_key(group)) }
    if item.offer is some(offer) {
      @successor.add_amount(offer.successor, item.about.effort)
      @offer.add(offer.id)
    }
  }
}

pub type ReasonText = Text
  where not it.is_blank() and it.char_count() <= 200, "must have 1 to 200 characters"

// Why someone declined an item. One decline can cover several people's items, and `leavers` has
// them all, since none of them may read it.
pub data Reason { text: ReasonText, leavers: List<Text> }

pub data Conflict { marked_by: Text }

pub data Departure { resigned_at: Moment, recorded_by: Text }

pub type Decision = accepted | settled

// It has its own copy of the names, so it stays true if they're edited or the item is removed.
pub data Handover {
  item_name: Text,
  kind: Kind,
  successor: Text,
  successor_name: Text,
  decision: Decision,
  decided_by: Text,
  at: Moment,
}

pub data Clearance { name: Text, cleared_at: Moment }
pub data ClearanceIndexes { cleared_at: store.Index<Moment> }

pub ClearanceIndexes is store.Indexes<Text, Clearance> {
  fn add_keys(edit self, _id: Text, clearance: Clearance) { @cleared_at.add(clearance.cleared_at) }
}

// Who reset someone's password, or sent them a new invitation after that, and when.
pub data Reset { by: Text, at: Moment }

pub type State {
  // By the id of their account.
  pub employees: store.Table<Text, Employee, store.InMemory, EmployeeIndexes> = store.Table(),

  pub items: store.Table<Text, Item, store.InMemory, ItemIndexes> = store.Table(),

  // By the ids of the item and of whoever declined it. They're apart from the items, so that code
  // which shows an item never has them.
  pub reasons: store.Table<(Text, Text), Reason> = store.Table(),

  // By the ids of the two items. Each pair is stored in both orders, so either one finds it.
  pub conflicts: store.Table<(Text, Text), Conflict> = store.Table(),

  // Both by the leaver's id.
  pub departures: store.Table<Text, Departure> = store.Table(),
  pub clearances: store.Table<Text, Clearance, store.InMemory, ClearanceIndexes> = store.Table(),

  // By the leaver's id and the item's. An item never goes back to a leaver, so each comes up once.
  pub handovers: store.Table<(Text, Text), Handover> = store.Table(),

  // By the employee's id and one of the reset's own, so each person's come oldest first.
  pub resets: store.Table<(Text, Text), Reset> = store.Table(),
}

pub State is store.Tables

pub const database = saved_state.Database<State>.new()

// Employees are never removed, so an id that's stored, or that has signed in, is always found.
pub fn State.employee(self, id: Str) -> Employee {
  @employees.get(id) else panic("every account has an employee")
}

pub fn State.item(self, id: Str) -> Item { @items.get(id) else panic("the id is a stored item's") }

// Someone who is leaving still works here until they're cleared.
pub fn State.works_here(self, id: Str) -> Bool { @employees.has(id) and not @clearances.has(id) }

pub fn State.is_staying(self, id: Str) -> Bool { @works_here(id) and not @departures.has(id) }

pub fn State.is_leaving(self, id: Str) -> Bool { @departures.has(id) and not @clearances.has(id) }

pub type Status = employed | leaving | cleared

pub fn State.status(self, id: Str) -> Status {
  if @clearances.has(id) { :cleared } else if @departures.has(id) { :leaving } else { :employed }
}

pub fn State.is_personnel(self, id: Str) -> Bool {
  claim result == @is_in_personnel(id)

  @works_here(id) and @employees.get(id)?.is_personnel == true
}

pub fn State.manages_a_leaver(self, id: Str) -> Bool {
  claim result == @is_a_leavers_manager(id)

  for report in @employees.all_with_key(it => it.manager, id) {
    if @is_leaving(report.key()) { return true }
  }

  false
}

// That's for the leaver's manager. Personnel stand in if they have none who still works here.
pub fn State.may_settle(self, user: Str, leaver: Str) -> Bool {
  if user == leaver { return false }
  if @employees.get(leaver)?.manager is some(manager) and @works_here(manager) {
    user == manager
  } else {
    @is_personnel(user)
  }
}

pub fn State.owned_by(self, id: Str) -> List<Text> {
  claim every item: Text { result.has(item) == (@items.row(item)?.owner == id) }

  @items.all_with_key(it => it.owner, id).keys()
}

pub fn State.owns_anything(self, id: Str) -> Bool {
  claim result == any item: Text { @items.row(item)?.owner == id }

  @items.count_by(it => it.owner, id) > 0
}

pub fn State.offered_to(self, id: Str) -> List<Text> {
  claim every item: Text {
    result.has(item) == (@items.row(item)?.offer?.successor == id)
  }

  @items.all_with_key(it => it.successor, id).keys()
}

pub fn State.items_in(self, offer_id: Str) -> List<Text> {
  claim every item: Text {
    result.has(item) == (@items.row(item)?.offer?.id == offer_id)
  }

  @items.all_with_key(it => it.offer, offer_id).keys()
}

// The total effort of what someone owns or has been offered.
pub fn State.workload(self, id: Str) -> Int {
  @items.sum_by(it => it.owner, id) + @items.sum_by(it => it.successor, id)
}

// How many more items someone may be given or offered.
pub fn State.room(self, id: Str) -> Int {
  claim result == max_items_each - @held_count(id)
  claim @is_indexed()

  max_items_each - @items.count_by(it => it.owner, id) - @items.count_by(it => it.successor, id)
}

pub fn State.holds(self, person: Str, id: Str) -> Bool {
  @items.get(id) is some(item) and (item.owner == person or item.is_offered_to(person))
}

// Whether `person` owns, or has been offered, something that conflicts with an item.
pub fn State.holds_conflicting(self, person: Str, id: Str) -> Bool {
  @conflicts_of(id).any(other => @holds(person, other))
}

pub fn State.conflicts_of(self, id: Str) -> List<Text> {
  claim every other: Text { result.has(other) == @in_conflict(id, other) }

  @conflicts.keys_in(:under(id)).map(((_, other)) => other)
}

pub fn State.remove_conflict(edit self, id: Str, other: Str) {
  @conflicts.remove((id, other))
  @conflicts.remove((other, id))
}
