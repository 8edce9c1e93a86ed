import ./ledger { Record }

fn ledger_of(files: [(SitePath, List<SitePath>)]) -> Ledger {
  Ledger { files: Map.of(files, ((path, refs)) => (path, Record { digest: "", owners: [], refs })) }
}

test "a circle has to lead both ways" {
  ledger = ledger_of([("a", ["b"]), ("b", ["c"]), ("c", ["a", "d"]), ("d", [])])
  expect is_circle(ledger, ["b", "a", "c"])
  expect not is_circle(ledger, ["a", "b", "c", "d"])
  expect not is_circle(ledger, ["d", "a", "b", "c"])
}
