// Chooses one successor, by skill and workload.

// `room` is how many more items they may be given.
pub data Candidate { id: Text, skills: List<Text>, workload: Int, room: Int }

// What a successor is wanted for. Those in `barred` can't have it, and those in `familiar` already
// have something that's related to it.
pub data Vacancy {
  skills: List<Text> = [],
  item_count: Int = 1,
  barred: Set<Text> = Set(),
  familiar: Set<Text> = Set(),
}

pub spec fn is_eligible(candidate: Candidate, vacancy: Vacancy) -> Bool {
  candidate.room >= vacancy.item_count
    and not vacancy.barred.has(candidate.id)
    and every skill in vacancy.skills { candidate.skills.has(skill) }
}

spec fn is_better(a: Candidate, b: Candidate, vacancy: Vacancy) -> Bool {
  if vacancy.familiar.has(a.id) == vacancy.familiar.has(b.id) {
    a.workload < b.workload
  } else {
    vacancy.familiar.has(a.id)
  }
}

// `skilled` has the positions of the candidates with each skill. Looking each skill up for each
// candidate took seconds, for a large handover in a large company.
pub type Roster {
  pub readonly candidates: List<Candidate> = [],
  skilled: Map<Text, List<Size>> = Map(),
}
  claim every skill: Text, at: Size {
    (@skilled.get(skill) is some(positions) and positions.has(at))
      == (at < @candidates.size and @candidates[at].skills.has(skill))
  }

pub fn Roster.new() -> Roster { Roster {} }

pub fn Roster.add(edit self, take candidate: Candidate) {
  claim @candidates == old @candidates + [candidate]

  for done, skill in candidate.skills {
    invariant every other: Text, at: Size {
      (@skilled.get(other) is some(positions) and positions.has(at))
        == if at < @candidates.size {
          @candidates[at].skills.has(other)
        } else {
          at == @candidates.size and candidate.skills[..done].has(other)
        }
    }

    // A skill may be listed twice, and `supply` has to count its holder once.
    edit holders = @skilled.get_or_insert(skill, [])
    if holders.last() != @candidates.size { holders.push(@candidates.size) }
  }

  @candidates.push(candidate)
}

// How many candidates have a skill.
pub fn Roster.supply(self, skill: Str) -> Int { @skilled.get(skill)?.size else 0 }

// Counts an offer toward a candidate's load, so that later choices allow for it.
pub fn Roster.add_load(edit self, at: Size, effort: Int, item_count: Int) {
  @candidates[at].workload += effort
  @candidates[at].room -= item_count
}

// Returns the position of the best candidate. A tie goes to the earlier one.
pub fn Roster.choose(self, vacancy: Vacancy) -> Size? {
  claim if result is some(at) {
    at < @candidates.size and is_eligible(@candidates[at], vacancy)
  }

  claim every other in @candidates {
    if is_eligible(other, vacancy) {
      result is some(at) and not is_better(other, @candidates[at], vacancy)
    }
  }

  claim if result is some(at) {
    every earlier in @candidates[..at] {
      if is_eligible(earlier, vacancy) { is_better(@candidates[at], earlier, vacancy) }
    }
  }

  is_qualified = @have_all(vacancy.skills)
  var best: Size? = none, best_rank = (false, 0)
  for at, candidate in @candidates {
    invariant if best is some(chosen) {
      chosen < @candidates.size
        and is_eligible(@candidates[chosen], vacancy)
        and best_rank
          == (not vacancy.familiar.has(@candidates[chosen].id), @candidates[chosen].workload)
    }

    // Nobody so far is better than the one who has been kept.
    invariant every other in @candidates[..at] {
      if is_eligible(other, vacancy) {
        best is some(chosen) and not is_better(other, @candidates[chosen], vacancy)
      }
    }

    // The one who has been kept beat all before them, which is why a tie goes to the earlier.
    invariant if best is some(chosen) {
      every earlier in @candidates[..chosen] {
        if is_eligible(earlier, vacancy) { is_better(@candidates[chosen], earlier, vacancy) }
      }
    }

    if not is_qualified[at] or candidate.room < vacancy.item_count { continue }
    rank = (not vacancy.familiar.has(candidate.id), candidate.workload)
    if (best is none or rank < best_rank) and not vacancy.barred.has(candidate.id) {
      best = at
      best_rank = rank
    }
  }

  best
}

// For each candidate, whether they have all of these skills.
fn Roster.have_all(self, skills: [Text]) -> List<Bool> {
  claim result.size == @candidates.size
  claim every at, candidate in @candidates {
    result[at] == every skill in skills { candidate.skills.has(skill) }
  }

  var have_all = List.filled(@candidates.size, true)
  for skill in skills {
    have_all =
      keep_only(have_all, if @skilled.get(skill) is some(positions) { positions[..] } else { [] })
  }

  have_all
}

fn keep_only(flags: [Bool], positions: [Size]) -> List<Bool> {
  claim result.size == flags.size
  claim every at in 0..flags.size { result[at] == (flags[at] and positions.has(at)) }

  var kept = List.filled(flags.size, false)
  for position in positions { kept[position] = flags[position] }

  kept
}
