fn candidate(id: Str, skills: List<Text>, workload: Int, room: Int = 9) -> Candidate {
  Candidate { id, skills, workload, room }
}

// Who is chosen first for a lot of `count` items that are all alike.
fn chosen(vacancy: Vacancy, count: Int = 1, familiar: List<Text> = []) -> Text {
  candidates = [
    candidate("ann", ["sql", "tax"], 9),
    candidate("bo", ["sql"], 4),
    candidate("cy", ["sql"], 4),
    candidate("di", [], 0, room: 1),
  ]

  var roster = Roster()
  for one in candidates { roster.add(one) }
  counts = roster.takers(vacancy).map(can_take => if can_take { count } else { 0 })
  if roster.choose(counts, Set.of(familiar)) is some(at) { candidates[at].id } else { "nobody" }
}

test "the least busy of those with every skill is chosen, and the first in a tie" {
  expect chosen(Vacancy {}) == "di"
  expect chosen(Vacancy { skills: ["sql"] }) == "bo"
  expect chosen(Vacancy { skills: ["sql", "tax"] }) == "ann"
  expect chosen(Vacancy { skills: ["sql", "law"] }) == "nobody"
  expect Roster().choose([], Set()) is none
}

test "someone who is barred, or has room for fewer, is passed over" {
  expect chosen(Vacancy { skills: ["sql"], barred: Set.of(["bo"]) }) == "cy"
  expect chosen(Vacancy {}, count: 2) == "bo"
}

test "someone with a related item comes first, if they're eligible" {
  expect chosen(Vacancy {}, familiar: ["ann"]) == "ann"
  expect chosen(Vacancy {}, familiar: ["ann", "cy"]) == "cy"
  expect chosen(Vacancy { skills: ["sql"] }, familiar: ["di"]) == "bo"
  expect chosen(Vacancy { barred: Set.of(["ann"]) }, familiar: ["ann"]) == "di"
  expect chosen(Vacancy {}, count: 2, familiar: ["di"]) == "bo"
}
