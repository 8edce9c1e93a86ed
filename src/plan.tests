import ./paths { folders_above }

// In these tests, a file's contents stand for its digest.
fn submission_of(builder: Builder, files: [(SitePath, Text)]) -> Submission {
  Submission { builder, outputs: Map.of(files, ((path, digest)) => (path, Output { digest })) }
}

fn State.put(edit self, path: SitePath, digest: Str) {
  for folder in folders_above(path) { @disk.entries[folder] = :folder }
  @disk.entries[path] = :file(digest)
}

fn State.publish(edit self, builder: Builder, files: [(SitePath, Text)]) -> ignorable Plan {
  submission = submission_of(builder, files)
  plan = decide(self, submission)
  for path in plan.removals + plan.emptied_folders { @disk.entries.swap_remove(path) }
  for path in plan.writes { @put(path, submission.outputs[path].digest) }
  @ledger = plan.ledger
  plan
}

fn State.refusals(self, builder: Builder, files: [(SitePath, Text)]) -> List<Text> {
  _ = decide(self, submission_of(builder, files)) catch refused {
    return refused.conflicts.map(conflict => conflict.text())
  }

  []
}

test "a builder changes its own file, and an unchanged one isn't written again" {
  var state = State {}
  state.publish("styles", [("a.css", "1"), ("b.css", "1")])
  expect state.publish("styles", [("a.css", "2"), ("b.css", "1")]).writes == ["a.css"]
}

test "identical files are shared, and then neither owner may change them" {
  var state = State {}
  state.publish("styles", [("logo", "1")])
  expect state.publish("pages", [("logo", "1")]).writes.is_empty()
  expect state.ledger.files["logo"].owners == ["pages", "styles"]
  expect state.refusals("styles", [("logo", "2")])
    == ["logo has different contents, published by pages"]
}

test "another builder's path stays its own after its file has gone from the disk" {
  var state = State {}
  state.publish("styles", [("logo", "1")])
  state.disk.entries.clear()
  expect state.refusals("pages", [("logo", "2")])
    == ["logo has different contents, published by styles"]
  expect state.refusals("pages", [("logo/big", "2")])
    == ["logo/big needs a folder, but logo is a file published by styles"]
  expect state.publish("styles", [("logo", "1")]).writes == ["logo"]
}

test "a file that was added or edited by hand is shared, but never becomes a builder's to change" {
  var state = State {}
  if each(false, true) { state.publish("pages", [("robots.txt", "built")]) }
  state.put("robots.txt", "mine")
  refusal = "robots.txt has different contents, added or edited by hand"
  expect state.refusals("pages", [("robots.txt", "built")]) == [refusal]

  expect state.publish("pages", [("robots.txt", "mine")]).writes.is_empty()
  expect state.refusals("pages", [("robots.txt", "built")]) == [refusal]
}

test "a file can't take a folder's place, nor a folder a file's" {
  var state = State {}
  state.publish("styles", [("css/a", "1"), ("css/b", "1"), ("fonts", "1")])
  state.disk.entries["empty"] = :folder
  state.disk.entries["link"] = :special
  outputs: List<(SitePath, Text)> = [("css", ""), ("empty", ""), ("fonts/a/b", ""), ("link/a", "")]
  expect state.refusals("pages", outputs) == [
    "css is a folder that holds css/a, published by styles",
    "fonts/a/b needs a folder, but fonts is a file published by styles",
    "link/a needs a folder, but link is a file added or edited by hand",
    "empty is a folder added or edited by hand",
  ]
}

test "a shared file goes only when its last owner drops it" {
  var state = State {}
  state.publish("styles", [("logo", "1"), ("a.css", "1")])
  state.publish("pages", [("logo", "1"), ("index.html", "1")])
  expect state.publish("styles", []).removals == ["a.css"]
  expect state.publish("pages", []).removals.sorted() == ["index.html", "logo"]
  expect state.ledger == Ledger {}
}

test "a file that was added or edited by hand outlives its builder" {
  var state = State {}
  state.put("added", "mine")
  state.publish("pages", [("added", "mine"), ("edited", "built")])
  state.put("edited", "mine")
  expect state.publish("pages", []).removals.is_empty()
}

test "only the publisher's own folders go, and only once they're empty" {
  var state = State {}
  state.disk.entries["theirs"] = :folder
  state.publish("pages", [("a/b/c", "1"), ("d/e", "1"), ("f/g", "1"), ("theirs/h", "1")])
  state.put("d/note", "mine")
  state.disk.entries["f/theirs"] = :folder
  expect state.publish("pages", []).emptied_folders == ["a", "a/b"]
}
