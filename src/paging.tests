import server/scenarios
import ./companies { two_successors, TwoSuccessors }
import ./scenes { invite, log_in, Person, register, resign, with_server }

with scenarios

// The name on each of two pages that have one result each, and are the whole list.
fn two_pages(reader: Person, path: Str) -> List<Text> {
  first = reader.client.get("{path}?limit=1")
  last = reader.client.get("{path}?limit=1&from={first.text_at("next")}")
  expect not last.contains("next")
  [first.text_at("results.0.name"), last.text_at("results.0.name")]
}

test "items and departures come in pages" {
  with_server(() => {
    TwoSuccessors { hana, mia, ann, bo, cy } = two_successors()
    for name in ["Van", "Keys"] { _ = register(hana, ann, name, ["law"]) }
    _ = register(hana, cy, "Files", ["law"])
    expect two_pages(mia, "/employees/{ann.id}/items") == ["Van", "Keys"]

    // Bo is cleared at once, so his departure isn't open.
    for leaver in [ann, bo, cy] { resign(leaver) }
    expect two_pages(mia, "/departures") == ["ann", "cy"]
  })
}

test "leftovers come in pages, which skip the items that are on offer" {
  with_server(() => {
    TwoSuccessors { hana, mia, ann, .. } = two_successors()
    for name in ["Van", "Keys"] {
      _ = register(hana, ann, name, ["law"])
      _ = register(hana, ann, "Reports", ["sql"])
    }

    resign(ann)
    expect two_pages(mia, "/departures/{ann.id}/leftovers") == ["Van", "Keys"]
  })
}

test "a page has 50 results, unless a limit of 1 to 200 is given" {
  with_server(() => {
    hana = log_in("hana")
    for n in 0..50 { expect invite(hana, "hire{n}").status() == 201 }
    (usual, longest) = (hana.client.get("/employees"), hana.client.get("/employees?limit=200"))
    expect usual.int_at("results.size") == 50 and not usual.text_at("next").is_empty()
    expect longest.int_at("results.size") == 51 and not longest.contains("next")
    for limit in [0, 201] {
      expect hana.client.get("/employees?limit={limit}").status() == 400
    }
  })
}
