// Chooses successors, by how much they can take, what they know and their workload.

// `room` is how many more items they may be given.
pub data Candidate { id: Text, skills: List<Text>, workload: Int, room: Int }

// What one item asks of its successor. Those in `barred` can't have it.
pub data Vacancy { skills: List<Text> = [], barred: Set<Text> = Set() }

pub spec fn is_eligible(candidate: Candidate, vacancy: Vacancy) -> Bool {
  not vacancy.barred.has(candidate.id)
    and every skill in vacancy.skills { candidate.skills.has(skill) }
}

// `skilled` has the positions of the candidates with each skill. Looking each skill up for each
// candidate took seconds, for a large handover in a large company.
pub type Roster {
  pub readonly candidates: List<Candidate> = [],
  skilled: Map<Text, List<Size>> = Map(),
}
  claim every skill: Text, at: Size {
    (@skilled.get(skill) is some(positions) and positions.has(at))
      == (at < @candidates.size and @candidates[at].skills.has(skill))
  }

pub fn Roster.new() -> Roster { Roster {} }

pub fn Roster.add(edit self, take candidate: Candidate) {
  claim @candidates == old @candidates + [candidate]

  for done, skill in candidate.skills {
    invariant every other: Text, at: Size {
      (@skilled.get(other) is some(positions) and positions.has(at))
        == if at < @candidates.size {
          @candidates[at].skills.has(other)
        } else {
          at == @candidates.size and candidate.skills[..done].has(other)
        }
    }

    // A skill may be listed twice, and `supply` has to count its holder once.
    edit holders = @skilled.get_or_insert(skill, [])
    if holders.last() != @candidates.size { holders.push(@candidates.size) }
  }

  @candidates.push(candidate)
}

// How many candidates have a skill.
pub fn Roster.supply(self, skill: Str) -> Int { @skilled.get(skill)?.size else 0 }

// Brings a candidate up to date after an offer, so that later choices allow for it.
pub fn Roster.set_load(edit self, at: Size, workload: Int, room: Int) {
  @candidates[at].workload = workload
  @candidates[at].room = room
}

// For each candidate, whether they could take an item if they had the room.
pub fn Roster.takers(self, vacancy: Vacancy) -> List<Bool> {
  claim result.size == @candidates.size
  claim every at, candidate in @candidates { result[at] == is_eligible(candidate, vacancy) }

  var takers = @have_all(vacancy.skills)
  for at, candidate in @candidates {
    if takers[at] and vacancy.barred.has(candidate.id) { takers[at] = false }
  }

  takers
}

// Returns the position of the candidate who can take the most. `counts` has how many items each
// could take if they had the room, and `familiar` has those who already have a related one.
pub fn Roster.choose(self, counts: [Int], familiar: Set<Text>) -> Size? {
  require counts.size == @candidates.size

  claim if result is some(at) { at < @candidates.size and @share(counts, at) > 0 }
  claim every other in 0..@candidates.size {
    if @share(counts, other) > 0 {
      result is some(at) and not @outranks(counts, familiar, other, at)
    }
  }

  // A tie goes to the earlier one.
  claim if result is some(at) {
    every earlier in 0..at { @outranks(counts, familiar, at, earlier) }
  }

  var best: Size? = none, best_rank = (0, false, 0)
  for at, candidate in @candidates {
    invariant match best {
      some(chosen) => chosen < at
        and @share(counts, chosen) > 0
        and best_rank
          == (
            -@share(counts, chosen),
            not familiar.has(@candidates[chosen].id),
            @candidates[chosen].workload,
          )
      none => best_rank == (0, false, 0)
    }

    // Nobody so far is better than the one who has been kept.
    invariant every other in 0..at {
      if @share(counts, other) > 0 {
        best is some(chosen) and not @outranks(counts, familiar, other, chosen)
      }
    }

    // The one who has been kept beat all before them, which is why a tie goes to the earlier.
    invariant if best is some(chosen) {
      every earlier in 0..chosen { @outranks(counts, familiar, chosen, earlier) }
    }

    share = min(counts[at], candidate.room)
    if share <= 0 or -share > best_rank.0 { continue }
    rank = (-share, not familiar.has(candidate.id), candidate.workload)
    if rank < best_rank {
      best = at
      best_rank = rank
    }
  }

  best
}

spec fn Roster.share(self, counts: [Int], at: Int) -> Int { min(counts[at], @candidates[at].room) }

spec fn Roster.outranks(self, counts: [Int], familiar: Set<Text>, a: Int, b: Int) -> Bool {
  if @share(counts, a) != @share(counts, b) { return @share(counts, a) > @share(counts, b) }
  if familiar.has(@candidates[a].id) == familiar.has(@candidates[b].id) {
    @candidates[a].workload < @candidates[b].workload
  } else {
    familiar.has(@candidates[a].id)
  }
}

// For each candidate, whether they have all of these skills.
fn Roster.have_all(self, skills: [Text]) -> List<Bool> {
  claim result.size == @candidates.size
  claim every at, candidate in @candidates {
    result[at] == every skill in skills { candidate.skills.has(skill) }
  }

  var have_all = List.filled(@candidates.size, true)
  for skill in skills {
    have_all =
      keep_only(have_all, if @skilled.get(skill) is some(positions) { positions[..] } else { [] })
  }

  have_all
}

fn keep_only(flags: [Bool], positions: [Size]) -> List<Bool> {
  claim result.size == flags.size
  claim every at in 0..flags.size { result[at] == (flags[at] and positions.has(at)) }

  var kept = List.filled(flags.size, false)
  for position in positions { kept[position] = flags[position] }

  kept
}

// The items of a lot that are still to be placed, each with its takers. `counts` has how many of
// them each candidate could take. It's kept up to date, since a lot may split a thousand ways among
// 10,000 people.
pub type Pool { pub readonly takers: Map<Text, List<Bool>> = Map(), pub readonly counts: List<Int> }
  claim every _, flags in @takers { flags.size == @counts.size }
  claim every at in 0..@counts.size {
    @counts[at] == @takers.values().count(flags => flags.get(at) == true)
  }

pub fn Pool.new(candidate_count: Size) -> Pool { Pool { counts: List.filled(candidate_count, 0) } }

pub fn Pool.add(edit self, id: Str, take flags: List<Bool>) {
  require not @takers.has(id), flags.size == @counts.size

  adjust(edit @counts, flags, 1)
  @takers[id] = flags
}

// The items that a candidate can take. If they don't all fit, it's those that were registered
// first.
pub fn Pool.share_for(self, at: Size, room: Size) -> List<Text> {
  require at < @counts.size

  claim every id in result { @takers.get(id) is some(flags) and flags.get(at) == true }
  claim result.size == min(@counts[at], room)
  claim every id, flags in @takers {
    if flags.get(at) == true and not result.has(id) {
      every chosen in result { chosen <= id }
    }
  }

  var ids = @takers.filter_map((id, flags) => if flags[at] { copy id } else { none })
  ids.sort()
  ids.truncate(room)
  ids
}

pub fn Pool.remove(edit self, ids: [Text]) {
  claim @counts.size == (old @counts).size
  claim every id: Text {
    @takers.get(id) == if ids.has(id) { none } else { (old @takers).get(id) }
  }

  for id in ids {
    if @takers.swap_remove(id) is some(flags) { adjust(edit @counts, flags, -1) }
  }
}

fn adjust(edit counts: List<Int>, flags: [Bool], step: Int) {
  require flags.size == counts.size

  claim counts.size == (old counts).size
  claim every at in 0..counts.size {
    counts[at] == (old counts)[at] + if flags[at] { step } else { 0 }
  }

  for at, is_taker in flags {
    if is_taker { counts[at] += step }
  }
}
