// Builds the company in which departures are hardest to plan, with as many employees as the server
// allows.
import json
import tasks
import web
import ./api { Added, expect_status, joining, post }

pub const max_employees = 10_000
pub const max_items = 100_000
pub const max_items_each = 1_000

// Ann, Bo, Cy and Di will resign. Only the heir and Fay have the rare skill, and only they and Gus
// have joined. `others` has the ids of the rest, who each have a skill of their own and are managed
// by the heir.
pub data Staff {
  ann: Added,
  bo: Added,
  cy: Added,
  di: Added,
  heir: Added,
  spare: Added,
  fay: Added,
  gus: Added,
  others: List<Text>,
}

// The ids of Ann's items and of Bo's.
pub data Items { anns: List<Text>, bos: List<Text> }

// Reaches the limits on employees and on their skills.
pub fn hire_staff(hana: web.Client, long_skills_each: Int) -> Staff {
  (ann, bo) = (add_employee(hana, "ann", "other"), add_employee(hana, "bo", "other"))
  (cy, di) = (add_employee(hana, "cy", "other"), add_employee(hana, "di", "other"))
  (heir, spare) = (add_employee(hana, "heir", "rare"), add_employee(hana, "spare", "other"))
  (fay, gus) = (add_employee(hana, "fay", "rare"), add_employee(hana, "gus", "other"))
  for person in [heir, fay, gus] { _ = hana.request("/join", post(joining(person.code))) }
  others = tasks.map_index(
    max_employees - 9,
    max_tasks: 64,
    n => add_employee(hana, "e{n}", "niche {n}", long_skills_each, manager: heir.id).id,
  )

  one_more = json.object().put("login", "extra").put("name", "Extra").finish()
  expect_status(409, "one employee too many", () => hana.send("/employees", post(one_more)))
  Staff { ann, bo, cy, di, heir, spare, fay, gus, others }
}

// Reaches the limit on each leaver's items, and the one on all items if that's `item_count`.
pub fn register_items(hana: web.Client, staff: Staff, item_count: Int) -> Items {
  Staff { ann, bo, cy, di, spare, others, .. } = staff

  // Everyone has all but one of the skills for Ann's items, and each is in a group of its own.
  anns = add_items(hana, max_items_each, n => new_item(ann.id, "unknown", "g{n}"))
  expect_no_room(hana, ann, "one too many for Ann")

  // Cy's are in those groups too, and anyone could take them.
  _ = add_items(hana, max_items_each, n => new_item(cy.id, "skill 9", "g{n}"))

  // Bo's are all one group, and need the rare skill.
  bos = add_items(hana, max_items_each, _ => new_item(bo.id, "rare", "bo"))

  // Di's are one group too, and each needs a different successor.
  _ = add_items(hana, max_items_each, n => new_item(di.id, "niche {n}", "di"))

  _ = add_items(
    hana,
    item_count - 4 * max_items_each,
    n => new_item(others[n % others.size], "other", "g{n % max_items_each}"),
  )
  if item_count == max_items { expect_no_room(hana, spare, "one item too many") }
  Items { anns, bos }
}

// Each of Ann's items conflicts with some of Bo's. The limit for an item is 50.
pub fn mark_conflicts(hana: web.Client, items: Items, conflicts_each: Int) {
  _ = tasks.map_index(max_items_each * conflicts_each, max_tasks: 64, n => {
    (at, step) = (n / conflicts_each, n % conflicts_each)
    (anns, bos) = (items.anns[at], items.bos[(at + step) % max_items_each])
    _ = hana.request("/items/{anns}/conflicts/{bos}", web.Request { method: "PUT" })
  })
}

fn expect_no_room(hana: web.Client, owner: Added, what: Str) {
  expect_status(409, what, () => hana.send("/items", post(new_item(owner.id, "other", "g0"))))
}

fn skills(count: Int) -> List<Text> { List.filled_by(count, n => "skill {n}") }

// Nobody else has these skills. The musical note is the character whose key takes the most bytes.
fn longest_skills(count: Int, name: Str) -> List<Text> {
  List.filled_by(count, n => "{name} {n}" + "\u{1D160}".repeat(31))
}

fn add_employee(
  hana: web.Client,
  name: Str,
  last_skill: Str,
  long_count: Int = 0,
  manager: Text? = none,
) -> Added {
  all = skills(49 - long_count) + longest_skills(long_count, name) + [copy last_skill]
  body =
    json.object().put("login", name).put("name", name).put("skills", all).put("manager", manager)
  hana.post_json<Added>("/employees", body.finish())
}

fn new_item(owner: Str, last_skill: Str, group: Str) -> Text {
  json.object()
    .put("owner", owner)
    .put("name", "i".repeat(120))
    .put("kind", "system")
    .put("skills", skills(9) + [copy last_skill])
    .put("group", group)
    .finish()
}

fn add_items(hana: web.Client, count: Int, body: concurrent fn(Int) -> Text) -> List<Text> {
  tasks.map_index(count, max_tasks: 64, n => hana.post_json<Added>("/items", body(n)).id)
}
