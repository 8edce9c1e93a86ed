import json

test "a ledger reads back as it was saved" (ledger: Ledger) {
  expect decode(ledger.encode().bytes) == ledger
}

test "a ledger that names a file outside the site is refused" {
  saved = `{"files": {"../secret": {"digest": "00", "owners": ["styles"]}}}`
  expect decode(saved.bytes) fails json.Error { .. }
}

test "a ledger from before references were inherited still reads" {
  saved = `{"files": {"a": {"digest": "00", "owners": ["x"], "refs": ["b"], "is_by_hand": false}}}`
  expect decode(saved.bytes).files["a"] == Record { digest: "00", owners: ["x"], refs: ["b"] }
}

test "a ledger with nothing held is saved as it was before there were holds" {
  expect not Ledger {}.encode().contains("holds")
}

test "a person's file that nobody shares any longer isn't a leftover" {
  (owners, is_by_hand, standing): (List<Builder>, Bool, Standing) = each(
    (["pages"], false, :owned),
    (["pages"], true, :owned),
    ([], false, :leftover),
    ([], true, :unshared),
  )

  expect Record { digest: "00", owners, is_by_hand }.standing() == standing
}
