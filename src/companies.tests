// The companies that scenes start from, each named for what sets it apart. In all of them, Hana is
// the admin. The successors are those who have the skills for Ann's items.
import server/scenarios { TestClient, anonymous }
import ./scenes { hire, hire_personnel, log_in, Person, register, resign, set_manager, settle }

// Pat is in personnel too, and Mia manages Ann. The only item is Ann's Billing, of effort 7,
// and only Bo has its skill.
pub data OneSuccessor {
  hana: Person,
  pat: Person,
  mia: Person,
  ann: Person,
  bo: Person,
  cy: Person,
}

pub fn one_successor() -> OneSuccessor {
  hana = log_in("hana")
  (pat, mia) = (hire_personnel(hana, "pat"), hire(hana, "mia"))
  ann = hire(hana, "ann", manager: mia.id)
  _ = register(hana, ann, "Billing", ["sql"], effort: 7)
  OneSuccessor { hana, pat, mia, ann, bo: hire(hana, "bo", ["sql"]), cy: hire(hana, "cy") }
}

// Mia manages Ann, Bo and Cy, who all know SQL. Cy knows tax too.
pub data TwoSuccessors { hana: Person, mia: Person, ann: Person, bo: Person, cy: Person }

pub fn two_successors() -> TwoSuccessors {
  hana = log_in("hana")
  mia = hire(hana, "mia")
  ann = hire(hana, "ann", ["sql"], mia.id)
  (bo, cy) = (hire(hana, "bo", ["sql"], mia.id), hire(hana, "cy", ["sql", "tax"], mia.id))
  TwoSuccessors { hana, mia, ann, bo, cy }
}

// Mia manages Ann. Bo and Di know SQL, Cy tax too, and Ed law too.
pub data FourSuccessors {
  hana: Person,
  mia: Person,
  ann: Person,
  bo: Person,
  cy: Person,
  di: Person,
  ed: Person,
}

pub fn four_successors() -> FourSuccessors {
  hana = log_in("hana")
  mia = hire(hana, "mia")
  ann = hire(hana, "ann", manager: mia.id)
  (bo, cy) = (hire(hana, "bo", ["sql"]), hire(hana, "cy", ["sql", "tax"]))
  (di, ed) = (hire(hana, "di", ["sql"]), hire(hana, "ed", ["sql", "law"]))
  FourSuccessors { hana, mia, ann, bo, cy, di, ed }
}

// Three related items, which need SQL, tax and law. None of the four can take them all.
pub data Acme { billing: Text, returns: Text, contract: Text }

pub fn register_acme(by: Person, owner: Person) -> Acme {
  billing = register(by, owner, "Billing", ["sql"], group: "acme")
  returns = register(by, owner, "Returns", ["tax"], group: "acme")
  Acme { billing, returns, contract: register(by, owner, "Contract", ["law"], group: "acme") }
}

// Hana, Pat and Quin are in personnel, Mia manages Pat, and only Bo knows SQL.
pub data ThreeInPersonnel { hana: Person, pat: Person, quin: Person, mia: Person, bo: Person }

pub fn three_in_personnel() -> ThreeInPersonnel {
  hana = log_in("hana")
  mia = hire(hana, "mia")
  (pat, quin) = (hire_personnel(hana, "pat", manager: mia.id), hire_personnel(hana, "quin"))
  ThreeInPersonnel { hana, pat, quin, mia, bo: hire(hana, "bo", ["sql"]) }
}

// Mia manages Ann, and only Cy knows tax. The outsiders are as close to overseeing Ann as one can
// be.
pub data WithOutsiders {
  hana: Person,
  mia: Person,
  ann: Person,
  cy: Person,
  max: Person,
  outsiders: List<TestClient>,
}

pub fn with_outsiders() -> WithOutsiders {
  hana = log_in("hana")
  max = hire(hana, "max")
  mia = hire(hana, "mia", manager: max.id)
  ann = hire(hana, "ann", manager: max.id)
  (cy, report) = (hire(hana, "cy", ["tax"]), hire(hana, "report", manager: ann.id))

  // Max used to manage Ann, and now manages her manager. He has settled the departure of Gus, who
  // was in personnel.
  set_manager(hana, ann, mia)
  gus = hire_personnel(hana, "gus", manager: max.id)
  van = register(hana, gus, "Van", ["driving"])
  resign(gus)
  expect settle(max, gus, hana, [van]).status() == 200

  WithOutsiders {
    hana,
    mia,
    ann,
    cy,
    max,
    outsiders: [max.client, report.client, gus.client, anonymous()],
  }
}

// Lee resigns, so `manager` sees every workload. Returns Lee and his keys, which nobody can take.
pub fn add_leaver(hana: Person, manager: Person) -> (Person, Text) {
  lee = hire(hana, "lee", manager: manager.id)
  keys = register(hana, lee, "Keys", ["law"])
  resign(lee)
  (lee, keys)
}
