// Takes generated steps on the real server, and after each one compares all that it reports with a
// plain model of NOTES.md. The model shares no code with the server, and predicts every offer. It
// leaves out the limit of 1,000 items, which planner.tests reaches.
import json { Json }
import server/scenarios
import ./scenes { Person }

// Hana is in personnel, and Mia manages the rest. Neither resigns. The names are in order neither
// of hiring nor of length.
const names: List<Text> = ["hana", "mia", "zo", "abigail", "cy", "bea"]
type Who = Int where 0 <= it < 6
type Leaver = Int where 2 <= it < 6

// Chooses among whatever a step could apply to, so that few steps do nothing.
type Pick = Int where 0 <= it < 12

// Chooses one or two of an offer's items to answer for, in any order, or the same one twice.
data Part { first: Pick, second: Pick }

type Skill = sql | tax
type Group = acme | bolt
type Effort = Int where 1 <= it <= 3
data Thing { owner: Leaver, skills: Set<Skill>, effort: Effort, group: Group? }

type Step =
  | resign(Leaver)
  | accept(Pick, Part?)
  | decline(Pick, Part?)
  | pass_to(Pick, Part?, Who)
  | settle(Pick, Who)
  | propose(Pick)
  | mark(Pick, Pick)
  | lift(Pick)
  | register(Thing)
  | retrain(Who, Set<Skill>)

// The rest is the model. It knows people and items by their positions in these lists.
data Colleague { name: Text, skills: List<Skill>, has_resigned: Bool = false }
data Promise { successor: Int, items: List<Int> }
data Entry { thing: Thing, owner: Int, declined_by: List<Int> = [] }
data Move { item: Int, leaver: Int, successor: Int, decision: Text }

type Model {
  people: List<Colleague>,
  items: List<Entry> = [],
  offers: List<Promise> = [],
  conflicts: List<(Int, Int)> = [],
  moves: List<Move> = [],
}

fn up_to(count: Int) -> List<Int> { List.filled_by(count, at => at) }

fn Model.items_where(self, is_wanted: fn(Int) -> Bool) -> List<Int> {
  up_to(@items.size).filter(item => is_wanted(item))
}

fn Model.offered_to(self, item: Int) -> Int? {
  @offers.first_where(offer => offer.items.has(item))?.successor
}

fn Model.held_by(self, person: Int) -> List<Int> {
  @items_where(item => @items[item].owner == person or @offered_to(item) == person)
}

fn Model.left_by(self, leaver: Int) -> List<Int> {
  @items_where(item => @items[item].owner == leaver and @offered_to(item) is none)
}

fn Model.effort(self, items: [Int]) -> Int { items.sum(item => @items[item].thing.effort) }

fn Model.clashes(self, item: Int, others: [Int]) -> Bool {
  others.any(other => @conflicts.has((item, other)) or @conflicts.has((other, item)))
}

fn Model.has_related(self, item: Int, others: [Int]) -> Bool {
  group = @items[item].thing.group else return false
  others.any(other => @items[other].thing.group == group)
}

fn Model.status(self, person: Int) -> Text {
  if not @people[person].has_resigned { return "employed" }
  if @items.any(entry => entry.owner == person) { "leaving" } else { "cleared" }
}

// Mia oversees everyone but Hana.
fn oversees(reader: Int, person: Int) -> Bool {
  reader == person or reader == 0 or (reader == 1 and person != 0)
}

// Mia manages whoever is leaving.
fn Model.sees_workload(self, reader: Int, person: Int) -> Bool {
  match reader {
    0 => true
    1 => person == reader or up_to(@people.size).any(one => @status(one) == "leaving")
    else => person == reader
  }
}

fn Model.can_be_given(self, person: Int, item: Int) -> Bool {
  not @people[person].has_resigned and not @clashes(item, @held_by(person))
}

fn Model.can_be_offered(self, person: Int, item: Int) -> Bool {
  @can_be_given(person, item)
    and not @items[item].declined_by.has(person)
    and @items[item].thing.skills.all(skill => @people[person].skills.has(skill))
}

// How few of those who are staying have one of the skills that these items need.
fn Model.rarest(self, items: [Int]) -> Int {
  stayers = @people.filter(person => not person.has_resigned)
  skills = items.flat_map(item => @items[item].thing.skills.keys())
  skills.map(skill => stayers.count(person => person.skills.has(skill))).min() else stayers.size
}

fn Model.propose(edit self, items: [Int]) {
  var lots = List<List<Int>>()
  for item in items {
    match lots.find_where(lot => @has_related(item, lot) and not @clashes(item, lot)) {
      some(at) => lots[at].push(item)
      none => lots.push([item])
    }
  }

  for lot in lots.sorted_by(lot => (@rarest(lot), -@effort(lot))) { @share_out(lot.sorted()) }
}

fn Model.share_out(edit self, lot: [Int]) {
  loop {
    rest = lot.filter(item => @offered_to(item) is none)
    shares = up_to(@people.size).map(person => Promise {
      successor: person,
      items: rest.filter(item => @can_be_offered(person, item)),
    })

    best = shares.filter(share => not share.items.is_empty()).min_by(share => {
      held = @held_by(share.successor)
      name = @people[share.successor].name[..]
      (-share.items.size, not @has_related(lot[0], held), @effort(held), name)
    })

    @offers.push(copy (best else return))
  }
}

// Each item is judged by what the colleague had before the decline.
fn Model.pass_to(edit self, colleague: Int, items: [Int]) {
  passed = items.filter(item => {
    @can_be_given(colleague, item) and not @items[item].declined_by.has(colleague)
  })

  if not passed.is_empty() {
    @offers.push(Promise { successor: colleague, items: passed })
  }
}

fn Model.resign(edit self, leaver: Int) {
  @people[leaver].has_resigned = true
  promised = @items_where(item => @offered_to(item) == leaver)
  @offers.retain(offer => offer.successor != leaver)
  @propose(promised + @items_where(item => @items[item].owner == leaver))
}

fn Model.move(edit self, item: Int, successor: Int, decision: Str) {
  @moves.push(Move { item, leaver: @items[item].owner, successor, decision })
  @items[item].owner = successor
  @items[item].declined_by.clear()
  @drop_from_offer(item)
}

fn Model.drop_from_offer(edit self, item: Int) {
  for edit offer in @offers { offer.items.retain(other => other != item) }
  @offers.retain(offer => not offer.items.is_empty())
}

fn Model.mark(edit self, a: Int, b: Int) {
  @conflicts.push((a, b))
  var withdrawn = List<Int>()
  for item in [a, b] {
    at = @offers.find_where(offer => offer.items.has(item)) else continue
    if @clashes(item, @held_by(@offers[at].successor)) { withdrawn += @offers.remove(at).items }
  }

  @propose(withdrawn)
}

fn Model.why_left(self, item: Int) -> Text {
  Entry { thing, owner, declined_by } = @items[item]
  skilled = up_to(@people.size).filter(person => {
    person != owner
      and @status(person) != "cleared"
      and thing.skills.all(skill => @people[person].skills.has(skill))
  })

  if skilled.is_empty() { return "no_skills" }
  if declined_by.size >= 3 or skilled.all(person => declined_by.has(person)) { return "declined" }
  "unplaced"
}

// The server's people and items, in the model's order.
type Trial { model: Model, people: List<Person>, ids: List<Text> = [] }

fn pick_from<T: Copy>(choices: [T], pick: Pick) -> T? {
  if choices.is_empty() { none } else { copy choices[pick % choices.size] }
}

fn words(skills: [Skill]) -> List<Text> { skills.map(skill => copy skill.name) }

fn Trial.answer(edit self, pick: Pick, part: Part?, verb: Str, pass_to: Int? = none) {
  offer = pick_from(@model.offers, pick) else return
  successor = @people[offer.successor]
  seen = offers_to(successor).first_where(one => one.items[0].id == @ids[offer.items[0]])
  offer_id = seen?.id else "missing"
  var covered = copy offer.items, named_ids: List<Text>? = none
  if part is some(picks) {
    named = [picks.first, picks.second].map(one => offer.items[one % offer.items.size])
    named_ids = named.map(item => @ids[item])
    covered.retain(item => named.has(item))
  }

  if pass_to is some(colleague) {
    body = json.object().put("items", named_ids).put("pass_to", @people[colleague].id).finish()
    reply = successor.client.post("/offers/{offer_id}/decline", body)
    if colleague == offer.successor or @model.status(colleague) == "cleared" {
      expect scenes.refusal(reply) == "400 bad_colleague"
      return
    }

    expect reply.status() == 204
  } else if named_ids is some(ids) {
    expect scenes.answer_part(successor, offer_id, verb, ids).status() == 204
  } else {
    expect scenes.answer(successor, offer_id, verb) == 204
  }

  for item in covered {
    if verb == "accept" {
      @model.move(item, offer.successor, "accepted")
    } else {
      @model.drop_from_offer(item)
      @model.items[item].declined_by.push(offer.successor)
    }
  }

  if verb == "decline" {
    passed_on = covered.filter(item => @model.items[item].declined_by.size < 3)
    if pass_to is some(colleague) { @model.pass_to(colleague, passed_on) }
    @model.propose(passed_on.filter(item => @model.offered_to(item) is none))
  }
}

fn Trial.take_step(edit self, step: Step) {
  (hana, mia) = (copy @people[0], copy @people[1])
  leavers = up_to(@people.size).filter(person => @model.people[person].has_resigned)
  match step {
    :resign(leaver) => if not leavers.has(leaver) {
      scenes.resign(@people[leaver])
      @model.resign(leaver)
    }
    :accept(pick, part) => @answer(pick, part, "accept")
    :decline(pick, part) => @answer(pick, part, "decline")
    :pass_to(pick, part, colleague) => @answer(pick, part, "decline", colleague)
    :settle(pick, successor) => {
      unsettled = @model.items_where(one => leavers.has(@model.items[one].owner))
      item = pick_from(unsettled, pick) else return
      is_allowed = @model.can_be_given(successor, item)
      reply =
        scenes.settle(mia, @people[@model.items[item].owner], @people[successor], [@ids[item]])
      expect reply.status() == if is_allowed { 200 } else { 409 }
      if is_allowed { @model.move(item, successor, "settled") }
    }
    :propose(pick) => {
      leaver = pick_from(leavers, pick) else return
      scenes.ask_for_proposals(mia, @people[leaver])
      @model.propose(@model.left_by(leaver))
    }
    :mark(first, second) => {
      (a, b) = (first % @ids.size, second % @ids.size)
      if a == b { return }
      scenes.mark_conflict(hana, @ids[a], @ids[b])
      @model.mark(a, b)
    }
    :lift(pick) => {
      (a, b) = pick_from(@model.conflicts, pick) else return
      expect hana.client.delete("/items/{@ids[b]}/conflicts/{@ids[a]}").status() == 204
      @model.conflicts.retain(pair => pair != (a, b) and pair != (b, a))
    }
    :register(thing) => if @model.status(thing.owner) != "cleared" {
      (skills, group) = (words(thing.skills.keys()), thing.group.map(one => copy one.name))
      @ids.push(scenes.register(hana, @people[thing.owner], "Thing", skills, thing.effort, group))
      @model.items.push(Entry { thing, owner: thing.owner })
      if leavers.has(thing.owner) { @model.propose([@ids.size - 1]) }
    }
    :retrain(person, skills) => {
      body = json.object().put("skills", words(skills.keys())).finish()
      expect hana.client.patch("/employees/{@people[person].id}", body).status() == 200
      @model.people[person].skills = skills.keys()
    }
  }
}

data SeenItem is Json { id: Text, owner: Text, offered_to: Text?, declined_by: List<Text> }
data SeenOffer is Json { id: Text, items: List<SeenItem> }
data SeenProfile is Json { id: Text, login: Text?, workload: Int? }
data SeenMove is Json { item: Text, successor: Text, decision: Text }
data SeenDecline is Json { by: Text }
data SeenLeftover is Json { id: Text, declines: List<SeenDecline>, why: Text }

fn offers_to(person: Person) -> List<SeenOffer> {
  json.decode<List<SeenOffer>>(person.client.get("/offers").json_at("results"))
}

fn Trial.check(self) {
  hana = @people[0]
  for item, entry in @model.items {
    expect json.decode<SeenItem>(hana.client.get("/items/{@ids[item]}").body) == SeenItem {
      id: @ids[item],
      owner: @people[entry.owner].id,
      offered_to: @model.offered_to(item).map(person => @people[person].id),
      declined_by: entry.declined_by.map(person => @people[person].id),
    }
  }

  for at, person in @people {
    me = person.client.get("/me")
    expect me.text_at("status") == @model.status(at)
    expect me.int_at("workload") == @model.effort(@model.held_by(at))
    if @model.people[at].has_resigned { @check_record(at) } else { @check_offers(at) }
    if @model.people[at].has_resigned { @check_leftovers(at) }
    if @model.status(at) != "cleared" { @check_directory(at) }
  }
}

fn Trial.check_directory(self, reader: Int) {
  page = @people[reader].client.get("/employees").json_at("results")
  listed = up_to(@people.size).filter(at => reader == 0 or @model.status(at) != "cleared")
  expect json.decode<List<SeenProfile>>(page) == listed.map(at => SeenProfile {
    id: @people[at].id,
    login: if oversees(reader, at) { names[at] } else { none },
    workload: if @model.sees_workload(reader, at) {
      @model.effort(@model.held_by(at))
    } else {
      none
    },
  })
}

fn Trial.check_offers(self, person: Int) {
  offers = @model.offers.filter(offer => offer.successor == person)
  expect offers_to(@people[person]).map(offer => offer.items.map(item => item.id)).sorted()
    == offers.map(offer => offer.items.map(item => @ids[item])).sorted()
}

fn Trial.check_record(self, leaver: Int) {
  record = @people[0].client.get("/departures/{@people[leaver].id}").json_at("handovers")
  moves = @model.moves.filter(move => move.leaver == leaver).sorted_by(move => move.item)
  expect json.decode<List<SeenMove>>(record) == moves.map(move => SeenMove {
    item: @ids[move.item],
    successor: @people[move.successor].id,
    decision: move.decision,
  })
}

fn Trial.check_leftovers(self, leaver: Int) {
  page = @people[1].client.get("/departures/{@people[leaver].id}/leftovers").json_at("results")
  expect json.decode<List<SeenLeftover>>(page) == @model.left_by(leaver).map(item => SeenLeftover {
    id: @ids[item],
    declines: @model.items[item].declined_by.map(person => SeenDecline { by: @people[person].id }),
    why: @model.why_left(item),
  })
}

fn hire_everyone(skills: [Set<Skill>; 4]) -> Trial {
  hana = scenes.log_in("hana")
  var people: List<Person> = [hana, scenes.hire(hana, "mia")]
  var model = Model { people: names.map(name => Colleague { name, skills: [] }) }
  for at in 2..names.size {
    model.people[at].skills = skills[at - 2].keys()
    people.push(scenes.hire(hana, names[at], words(model.people[at].skills), people[1].id))
  }

  Trial { model, people }
}

test "the server agrees with a plain model" (
  skills: [Set<Skill>; 4],
  things: [Thing; 8],
  conflicts: [(Pick, Pick); 2],
  first: Leaver,
  steps: [Step; 14],
) with scenarios {
  set_time_limit(2m)
  scenes.with_server(() => {
    var trial = hire_everyone(skills)
    for thing in things { trial.take_step(:register(thing)) }
    for (a, b) in conflicts { trial.take_step(:mark(a, b)) }
    for step in [Step.resign(first)] + steps[..] {
      trial.take_step(step)
      trial.check()
    }
  })
}
