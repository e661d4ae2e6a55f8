fn candidate(id: Str, skills: List<Text>, workload: Int, room: Int = 9) -> Candidate {
  Candidate { id, skills, workload, room }
}

fn chosen(vacancy: Vacancy) -> Text {
  candidates = [
    candidate("ann", ["sql", "tax"], 9),
    candidate("bo", ["sql"], 4),
    candidate("cy", ["sql"], 4),
    candidate("di", [], 0, room: 1),
  ]

  var roster = Roster()
  for one in candidates { roster.add(one) }
  if roster.choose(vacancy) is some(at) { candidates[at].id } else { "nobody" }
}

test "the least busy of those with every skill is chosen, and the first in a tie" {
  expect chosen(Vacancy {}) == "di"
  expect chosen(Vacancy { skills: ["sql"] }) == "bo"
  expect chosen(Vacancy { skills: ["sql", "tax"] }) == "ann"
  expect chosen(Vacancy { skills: ["sql", "law"] }) == "nobody"
  expect Roster().choose(Vacancy {}) is none
}

test "someone who is barred, or has no room, is passed over" {
  expect chosen(Vacancy { skills: ["sql"], barred: Set.of(["bo"]) }) == "cy"
  expect chosen(Vacancy { item_count: 2 }) == "bo"
}

test "someone with a related item comes first, if they're eligible" {
  expect chosen(Vacancy { familiar: Set.of(["ann"]) }) == "ann"
  expect chosen(Vacancy { familiar: Set.of(["ann", "cy"]) }) == "cy"
  expect chosen(Vacancy { skills: ["sql"], familiar: Set.of(["di"]) }) == "bo"
  expect chosen(Vacancy { familiar: Set.of(["ann"]), barred: Set.of(["ann"]) }) == "di"
}
