test "a circle has to lead both ways" {
  files = RefGraph {
    refs: Map.of_pairs([("a", ["b"]), ("b", ["c"]), ("c", ["a", "d"]), ("d", [])]),
  }

  expect is_circle(files, ["b", "a", "c"])
  expect not is_circle(files, ["a", "b", "c", "d"])
  expect not is_circle(files, ["d", "a", "b", "c"])
}
