// Takes the built server through its hardest departures, and checks that the result outlasts a
// kill. Each scene's comment says which limit it reaches, and which earlier scene it needs.
import exec
import json { Json }
import tasks
import web
import ./api { Added, expect_status, first_offer, joining, log_in, post, read_all }
import ./company { Items, max_employees, max_items_each, Staff }

const reset_count = 1_000

data Record is Json { handovers: List<json.RawJson> }
data Item is Json { offered_to: Text? = none }
data Departure is Json { items: List<Item> }

pub fn run(item_count: Int, conflicts_each: Int, long_skills_each: Int = 0) {
  var server = api.start()
  hana = log_in("hana")
  staff = company.hire_staff(hana, long_skills_each)
  items = company.register_items(hana, staff, item_count)
  company.mark_conflicts(hana, items, conflicts_each)

  leave_all_of_anns_items(hana, staff)
  fay = log_in("fay")
  decline_bos_items(hana, fay, staff, items)
  heir = reset_the_heir(hana, staff)
  read_the_directory(heir, staff)
  pass_bos_items_to_gus(heir, staff, items)
  settle_anns_items(hana, staff, items)
  offer_cys_items(hana, staff)
  share_out_dis_group(hana, staff)

  _ = exec.stop(server, :kill, 0s)
  server = api.start()
  check_nothing_is_lost(hana, staff)
  reset_hana(hana, fay, staff)
  if exec.stop(server, :term, 10s) is not :exited(0) { panic("the server didn't stop cleanly") }
}

// The most leftovers, each of which has to be tried on everyone.
fn leave_all_of_anns_items(hana: web.Client, staff: Staff) {
  ann = staff.ann.id
  resign(hana, staff.ann, "Ann's resignation")
  expect_status(200, "fresh proposals", () => hana.send("/departures/{ann}/proposals", post()))
  expect_status(200, "Ann's departure", () => hana.send("/departures/{ann}", web.Request {}))
  leftovers = read_all(hana, "/departures/{ann}/leftovers", "all of Ann's leftovers")
  if leftovers.count(it => it.why == "no_skills") != max_items_each {
    panic("a leftover is missing")
  }
}

// The largest offer, declined with the longest reason. Fay comes first by name, and her decline
// passes it all on to the heir.
fn decline_bos_items(hana: web.Client, fay: web.Client, staff: Staff, items: Items) {
  resign(hana, staff.bo, "Bo's resignation")
  decline(fay, items.bos, none, "the decline")
}

// A long list of resets. Returns the heir, who has joined again.
fn reset_the_heir(hana: web.Client, staff: Staff) -> web.Client {
  resets: Url = "/employees/{staff.heir.id}/password-resets"
  _ = tasks.map_index(reset_count - 1, max_tasks: 64, _ => hana.post_json<Added>(resets, "\{}").id)
  _ = hana.request("/join", post(joining(hana.post_json<Added>(resets, "\{}").code)))
  log_in("heir")
}

// The longest directory. The heir manages nearly everyone, but neither of the leavers, so each page
// has to check all of them.
fn read_the_directory(heir: web.Client, staff: Staff) {
  directory = read_all(heir, "/employees", "the whole directory")
  if directory.size != max_employees or directory.count(it => it.workload is not none) != 1 {
    panic("the directory shows the wrong workloads")
  }

  if directory.count(it => it.login is not none) != staff.others.size + 1 {
    panic("the directory shows the wrong logins")
  }
}

// The largest offer to a named colleague, who lacks one of its skills, and the largest acceptance,
// which clears Bo. It needs `decline_bos_items`.
fn pass_bos_items_to_gus(heir: web.Client, staff: Staff, items: Items) {
  decline(heir, items.bos, staff.gus.id, "the decline that names Gus")
  gus = log_in("gus")
  offer = first_offer(gus)
  expect_status(204, "the acceptance", () => gus.send("/offers/{offer}/accept", post()))
}

// The largest settlement, which clears Ann. It needs `leave_all_of_anns_items`, and has to come
// before Cy's items are offered, since only someone who holds nothing has room for it.
fn settle_anns_items(hana: web.Client, staff: Staff, items: Items) {
  for (status, id) in [(409, staff.others[0]), (200, staff.spare.id)] {
    settlement = json.object().put("successor", id).put("items", items.anns).finish()
    expect_status(
      status,
      "a settlement",
      () => hana.send("/departures/{staff.ann.id}/settlements", post(settlement)),
    )
  }
}

// The most lots, each with the most candidates.
fn offer_cys_items(hana: web.Client, staff: Staff) { resign(hana, staff.cy, "Cy's resignation") }

// One lot that's split the most ways.
fn share_out_dis_group(hana: web.Client, staff: Staff) {
  resign(hana, staff.di, "Di's resignation")
  shared_out = hana.get_json<Departure>("/departures/{staff.di.id}").items
  if Set.of(shared_out.filter_map(item => item.offered_to)).size != max_items_each {
    panic("Di's group wasn't shared out")
  }
}

// It needs `reset_the_heir`, `pass_bos_items_to_gus` and `settle_anns_items`.
fn check_nothing_is_lost(hana: web.Client, staff: Staff) {
  for leaver in [staff.ann, staff.bo] {
    if hana.get_json<Record>("/clearances/{leaver.id}").handovers.size != max_items_each {
      panic("a handover is lost")
    }
  }

  resets = read_all(hana, "/employees/{staff.heir.id}/password-resets", "all the resets")
  if resets.size != reset_count { panic("a reset is lost") }
}

// The most codes that a reset can end, since Hana hired everyone. It ends her token, so it comes
// last.
fn reset_hana(hana: web.Client, fay: web.Client, staff: Staff) {
  _ = hana.request("/employees/{staff.fay.id}", web.Request {
    method: "PATCH",
    body: :json(`{"is_personnel":true}`),
  })

  id = hana.get_json<Added>("/me").id
  expect_status(201, "Hana's reset", () => fay.send("/employees/{id}/password-resets", post()))
  expect_status(
    403,
    "a code that she sent",
    () => fay.send("/join", post(joining(staff.spare.code))),
  )
}

fn resign(hana: web.Client, leaver: Added, what: Str) {
  expect_status(201, what, () => hana.send("/employees/{leaver.id}/resignation", post()))
}

fn decline(successor: web.Client, ids: [Text], pass_to: Text?, what: Str) {
  offer = first_offer(successor)
  body = json.object()
    .put("items", ids)
    .put("reason", "\u{20000}".repeat(200))
    .put("pass_to", pass_to)
    .finish()
  expect_status(204, what, () => successor.send("/offers/{offer}/decline", post(body)))
}
