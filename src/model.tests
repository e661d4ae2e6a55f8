// Takes generated steps on the real server, and after each one checks all that it reports against
// SPEC.md. The model shares no code with the server. It doesn't predict who is proposed, but checks
// that each proposal is allowed, and that nothing is left over which someone could have had.
import json { Json }
import server/scenarios
import ./scenes { Person, Team }

// Mia, who is person 0, manages the others, and never resigns.
type Who = Int where 0 <= it < 4
type Leaver = Int where 1 <= it < 4
type Which = Int where 0 <= it < 5
type Skill = sql | tax
type Group = acme | bolt

data Thing { owner: Leaver, skill: Skill, group: Group? }

type Step =
  | resign(Leaver)
  | accept(Who)
  | decline(Who)
  | settle(Which, Who)
  | propose(Leaver)
  | mark(Which, Which)

type Steps = List<Step> where it.size <= 14

type Model {
  team: Team,
  people: List<Person>,
  ids: List<Text>,
  things: List<Thing>,
  owners: List<Int>,
  offered_to: List<Int?>,  // as the server last said
  resigned: Set<Int> = Set(),
  conflicts: Set<(Int, Int)> = Set(),
  declined: Set<(Int, Int)> = Set(),  // by item and person
}

fn has_skill(person: Int, skill: Skill) -> Bool { person == 3 or (person != 0 and skill is :sql) }

fn Model.would_clash(self, item: Int, person: Int) -> Bool {
  @conflicts.any(((a, b)) => a == item and (@owners[b] == person or @offered_to[b] == person))
}

fn Model.could_take(self, item: Int, person: Int) -> Bool {
  has_skill(person, @things[item].skill)
    and not @resigned.has(person)
    and not @declined.has((item, person))
    and not @would_clash(item, person)
}

fn Model.move(edit self, item: Int, person: Int) {
  @owners[item] = person
  @declined.retain(((declined_item, _)) => declined_item != item)
}

fn Model.answer(edit self, person: Int, verb: Str) {
  if not @offered_to.has(person) { return }
  offers = json.parse(@people[person].client.get("/offers").body)
  offer = offers.at("results").item(0)
  expect scenes.answer(@people[person], offer.at("id").text(), verb) == 204
  for entry in offer.at("items").items() {
    item = @ids.find(entry.at("id").text()) else panic("an unknown item was offered")
    expect @offered_to[item] == person
    if verb == "accept" { @move(item, person) } else { @declined.add((item, person)) }
  }
}

fn Model.take_step(edit self, step: Step) {
  match step {
    :resign(person) => if not @resigned.has(person) {
      scenes.resign(@people[person])
      @resigned.add(person)
    }
    :accept(person) => @answer(person, "accept")
    :decline(person) => @answer(person, "decline")
    :settle(item, person) => if @resigned.has(@owners[item]) {
      is_allowed = not @resigned.has(person) and not @would_clash(item, person)
      reply = scenes.settle(@team.mia, @people[@owners[item]], @people[person], [@ids[item]])
      expect reply.status() == if is_allowed { 200 } else { 409 }
      if is_allowed { @move(item, person) }
    }
    :propose(person) => if @resigned.has(person) {
      expect @team.mia.client.post("/departures/{@people[person].id}/proposals", "").status() == 200
    }
    :mark(a, b) => if a != b {
      scenes.mark_conflict(@team.hana, @ids[a], @ids[b])
      @conflicts.extend([(a, b), (b, a)])
    }
  }
}

data Seen is Json { owner: Text, offered_to: Text? }

fn Model.check(edit self, step: Step) {
  earlier = @offered_to
  for item in 0..@ids.size {
    seen = json.decode<Seen>(@team.hana.client.get("/items/{@ids[item]}").body)
    expect seen.owner == @people[@owners[item]].id
    @offered_to[item] = @people.find_where(person => person.id == seen.offered_to)
    expect (@offered_to[item] is none) == (seen.offered_to is none)
  }

  for item, successor in @offered_to {
    if successor is some(person) {
      expect @resigned.has(@owners[item]) and @could_take(item, person)
      continue
    }

    was_planned = match step {
      :propose(leaver) => @owners[item] == leaver and @resigned.has(leaver)
      :resign(leaver) => earlier[item] == leaver
      else => false
    }

    if was_planned and @things[item].group is none {
      for person in 0..@people.size { expect not @could_take(item, person) }
    }
  }

  for at, person in @people {
    status = if not @resigned.has(at) {
      "employed"
    } else if @owners.has(at) {
      "leaving"
    } else {
      "cleared"
    }

    expect scenes.status_of(person) == status
  }
}

test "the server agrees with a plain model" (things: [Thing; 5], first: Leaver, steps: Steps)
    with scenarios {
  set_time_limit(2m)
  scenes.with_server(() => {
    team = scenes.hire_team()
    people: List<Person> = [team.mia, team.ann, team.bo, team.cy]
    ids = things.map(thing => {
      scenes.register(
        team.hana,
        people[thing.owner],
        "Thing",
        [copy thing.skill.name],
        group: thing.group.map(group => copy group.name),
      )
    })

    var model = Model {
      team,
      people,
      ids,
      things: copy things[..],
      owners: things.map(thing => Int(thing.owner)),
      offered_to: List.filled(5, none),
    }

    for step in [Step.resign(first)] + steps {
      model.take_step(step)
      model.check(step)
    }
  })
}
