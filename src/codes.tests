// Takes generated steps on the real server, and compares which codes open an account with a plain
// model of NOTES.md.
import json
import server/scenarios { Reply, kill, move_clock, start }
import ./scenes { Person }

// Chooses among whoever or whatever a step could apply to, so that few steps do nothing.
type Pick = Int where 0 <= it < 12

type Step =
  | hire
  | reinvite(Pick)
  | reset(Pick)
  | reset_and_join(Pick)
  | join(Pick)
  | change_password
  | switch_personnel(Pick)
  | restart_earlier

// `session` is none for someone who hasn't joined, or has been reset since.
data Account { id: Text, login: Text, session: Person?, is_personnel: Bool = true }
data Code { text: Text, sender: Int, invitee: Int, has_ended: Bool = false }
type Trial { accounts: List<Account>, codes: List<Code> = [] }

fn Trial.pick(self, pick: Pick, is_wanted: fn(Int, Account) -> Bool) -> Int? {
  choices = List.filled_by(@accounts.size, at => at).filter(at => is_wanted(at, @accounts[at]))
  if choices.is_empty() { none } else { choices[pick % choices.size] }
}

fn Trial.end_codes(edit self, is_ended: fn(Code) -> Bool) {
  for edit code in @codes {
    if is_ended(code) { code.has_ended = true }
  }
}

fn Trial.add_code(edit self, reply: Reply, sender: Int, invitee: Int) {
  @end_codes(code => code.invitee == invitee)
  @codes.push(Code { text: reply.text_at("code"), sender, invitee })
}

fn Trial.try_code(edit self, at: Int) {
  Code { text, sender, invitee, has_ended } = copy @codes[at]
  reply = scenes.join(@accounts[invitee].login, text)
  if has_ended or not @accounts[sender].is_personnel {
    expect scenes.refusal(reply) == "403 bad_code"
  } else {
    expect reply.status() == 204
    @codes[at].has_ended = true
    @accounts[invitee].session = scenes.log_in(@accounts[invitee].login)
  }
}

fn Trial.take_step(edit self, who: Pick, step: Step) {
  by = @pick(who, (_, one) => one.is_personnel and one.session is not none)
    else panic("nobody can reset or demote themselves")
  caller = copy @accounts[by].session else panic("they were picked for it")
  match step {
    :hire => {
      login = "hire{@accounts.size}"
      body = json.object().put("login", login).put("name", login).put("is_personnel", true)
      reply = caller.client.post("/employees", body.finish())
      @accounts.push(Account { id: reply.text_at("id"), login, session: none })
      @add_code(reply, by, @accounts.size - 1)
    }
    :reinvite(pick) => {
      other = @pick(pick, (_, one) => one.session is none) else return
      @add_code(scenes.reinvite(caller, @accounts[other].id), by, other)
    }
    :reset(pick) | :reset_and_join(pick) => {
      other = @pick(pick, (at, _) => at != by) else return
      @accounts[other].session = none
      @end_codes(code => code.sender == other)
      @add_code(scenes.reset(caller, @accounts[other].id), by, other)
      if step is :reset_and_join(_) { @try_code(@codes.size - 1) }
    }
    :join(pick) => if not @codes.is_empty() { @try_code(pick % @codes.size) }
    :change_password => {
      password = "{@accounts[by].login} password"
      body = json.object().put("old_password", password).put("new_password", password)
      expect caller.client.put("/me/password", body.finish()).status() == 200
      @accounts[by].session = scenes.log_in(@accounts[by].login)
    }
    :switch_personnel(pick) => {
      other = @pick(pick, (at, _) => at != by) else return
      @accounts[other].is_personnel = not @accounts[other].is_personnel
      body = json.object().put("is_personnel", @accounts[other].is_personnel).finish()
      expect caller.client.patch("/employees/{@accounts[other].id}", body).status() == 200
    }
    :restart_earlier => {
      kill()
      move_clock(-1h)
      start([])
    }
  }
}

test "a code works until it's used or replaced or its sender is reset, while they're in personnel" (
  steps: [(Pick, Step); 12],
) with scenarios {
  set_time_limit(2m)
  scenes.with_server(() => {
    hana = scenes.log_in("hana")
    var trial = Trial { accounts: [Account { id: hana.id, login: "hana", session: hana }] }
    for at in 0..2 {
      trial.take_step(0, :hire)
      trial.try_code(at)
    }

    // So that even the first reset has a code to end.
    for who in 0..3 { trial.take_step(who, :hire) }
    for (who, step) in steps { trial.take_step(who, step) }
    for at in 0..trial.codes.size { trial.try_code(at) }
  })
}
