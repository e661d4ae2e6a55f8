// Those who have left are kept for good, and nothing limits how many there are. So no request
// may hold them all at once. These tests scale down both the history and the limit.
import tasks
import server/saved_state { Tx }
import ./clearances
import ./departures
import ./handover
import ./items
import ./leftovers
import ./offers
import ./paging { Paging }
import ./profiles
import ./states { IdsAsLogins }
import ./state { Clearance, Departure, Description, Employee, Item, State, Tag }

// The history takes over 4 MB, and counts toward the limit, which has no room for a second copy.
const former_count = 500
const memory_limit = 7 << 20

// Hana is in personnel and has the keys, and Ann owns a van. Ann managed all who have left.
fn old_company() -> State {
  var state = State {}
  at = Moment.epoch()
  skills = List.filled(50, Tag("\u{20000}".repeat(40)))
  for n in 0..former_count {
    id = "former {n}"
    state.employees.insert(id, Employee { name: "Gus", skills, manager: "ann" })
    state.departures.insert(id, Departure { resigned_at: at, recorded_by: id })
    state.clearances.insert(id, Clearance { name: "Gus", cleared_at: at })
  }

  state.employees.insert("hana", Employee { name: "Hana", is_personnel: true })
  state.employees.insert("ann", Employee { name: "Ann" })
  state.items.insert("van", Item {
    about: Description { name: "Van", kind: :equipment },
    owner: "ann",
  })

  state.items.insert("keys", Item {
    about: Description { name: "Keys", kind: :equipment },
    owner: "hana",
  })

  state
}

fn as_hana() -> Tx { saved_state.fake_tx("hana", Moment.epoch()) }

test "a resignation fits in memory, however many have left before" {
  successor = tasks.isolated(limits: tasks.Limits { memory: memory_limit }, () => {
    var state = old_company(), tx = as_hana()
    handover.resign(edit state, edit tx, "ann")
    state.item("van").offer?.successor
  })

  expect successor == "hana"
}

type Step =
  | accept
  | decline
  | settle
  | propose
  | mark_conflict
  | resign_too
  | read_leftovers
  | read_all

fn take_step(edit state: State, edit tx: Tx, step: Step) {
  offer = state.item("van").offer?.id else panic("the van is offered to Hana")
  match step {
    :accept => handover.accept(edit state, edit tx, offer)
    :decline => handover.decline(edit state, edit tx, offer)
    :settle => handover.settle(edit state, edit tx, "ann", "hana", Set.of(["van"]))
    :propose => {
      handover.decline(edit state, edit tx, offer)
      handover.propose_rest(edit state, edit tx, "ann")
    }
    :mark_conflict => handover.mark_conflict(edit state, edit tx, "van", "keys")
    :resign_too => handover.resign(edit state, edit tx, "hana")
    :read_leftovers => {
      handover.decline(edit state, edit tx, offer)
      expect leftovers.left_by(state, "hana", "ann", Paging {}).results[0].why is :declined
    }
    :read_all => {
      for user in ["hana", "ann"] {
        _ = profiles.directory(state, IdsAsLogins {}, user, Paging { limit: 2 })
        _ = items.owned_items(state, user, "ann", Paging { limit: 2 })
        _ = offers.open_offers(state, user)
        _ = departures.open_departures(state, user, Paging { limit: 2 })
        _ = departures.progress(state, user, "ann")
      }

      _ = clearances.summaries(state, "hana", Paging { limit: 2 })
      _ = clearances.record(state, "hana", "former 0")
    }
  }
}

test "every later step and every list fits in memory, however many have left before" {
  for step in Step.all {
    owner = tasks.isolated(limits: tasks.Limits { memory: memory_limit }, () => {
      var state = old_company(), tx = as_hana()
      handover.resign(edit state, edit tx, "ann")
      take_step(edit state, edit tx, step)
      state.item("van").owner
    })

    expect owner == if step is :accept | :settle { "hana" } else { "ann" }
  }
}
