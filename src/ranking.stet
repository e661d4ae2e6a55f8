// Chooses one successor, by skill and workload.

// `room` is how many more items they may be given.
pub data Candidate { id: Text, skills: Set<Text>, workload: Int, room: Int }

// What a successor is wanted for. Those in `barred` can't have it, and those in `familiar` already
// have something that's related to it.
pub data Vacancy {
  skills: List<Text> = [],
  item_count: Int = 1,
  barred: Set<Text> = Set(),
  familiar: Set<Text> = Set(),
}

pub spec fn is_eligible(candidate: Candidate, vacancy: Vacancy) -> Bool {
  candidate.room >= vacancy.item_count
    and not vacancy.barred.has(candidate.id)
    and every skill in vacancy.skills { candidate.skills.has(skill) }
}

spec fn is_better(a: Candidate, b: Candidate, vacancy: Vacancy) -> Bool {
  if vacancy.familiar.has(a.id) == vacancy.familiar.has(b.id) {
    a.workload < b.workload
  } else {
    vacancy.familiar.has(a.id)
  }
}

// Returns the position of the best candidate. A tie goes to the earlier one.
pub fn choose(candidates: [Candidate], vacancy: Vacancy) -> Size? {
  claim if result is some(at) {
    at < candidates.size and is_eligible(candidates[at], vacancy)
  }

  claim every other in candidates {
    if is_eligible(other, vacancy) {
      result is some(at) and not is_better(other, candidates[at], vacancy)
    }
  }

  var best: Size? = none, best_rank = (false, 0)
  for at, candidate in candidates {
    invariant if best is some(chosen) {
      chosen < candidates.size
        and best_rank
          == (not vacancy.familiar.has(candidates[chosen].id), candidates[chosen].workload)
    }

    invariant every other in candidates[..at] {
      if is_eligible(other, vacancy) {
        best is some(chosen) and not is_better(other, candidates[chosen], vacancy)
      }
    }

    // Comparing ranks is cheaper than comparing skills, so it comes first.
    rank = (not vacancy.familiar.has(candidate.id), candidate.workload)
    if (best is none or rank < best_rank) and can_fill(candidate, vacancy) {
      best = at
      best_rank = rank
    }
  }

  best
}

fn can_fill(candidate: Candidate, vacancy: Vacancy) -> Bool {
  candidate.room >= vacancy.item_count
    and vacancy.skills.all(skill => candidate.skills.has(skill))
    and not vacancy.barred.has(candidate.id)
}
