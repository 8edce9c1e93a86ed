import ./paths { folders_above }

// In these tests, a file's contents stand for its digest. The words after the first are its refs.
fn output_of(contents: Str) -> Output {
  Output { digest: contents, refs: contents.split(' ').list()[1..].map(word => SitePath(word)) }
}

fn submission_of(builder: Builder, files: [(SitePath, Text)]) -> Submission {
  Submission { builder, outputs: Map.of(files, ((path, contents)) => (path, output_of(contents))) }
}

fn State.put(edit self, path: SitePath, digest: Str) {
  for folder in folders_above(path) { @disk.entries[folder] = :folder }
  @disk.entries[path] = :file(digest)
}

fn State.publish(edit self, builder: Builder, files: [(SitePath, Text)]) -> ignorable Plan {
  submission = submission_of(builder, files)
  plan = decide(self, submission)
  for path in plan.removals + plan.emptied_folders { @disk.entries.swap_remove(path) }
  for path in plan.writes { @put(path, submission.outputs[path].digest) }
  @ledger = plan.ledger
  plan
}

fn State.refusals(self, builder: Builder, files: [(SitePath, Text)]) -> List<Text> {
  _ = decide(self, submission_of(builder, files)) catch refused {
    return refused.conflicts.map(conflict => conflict.text())
  }

  []
}

test "a builder changes its own file, and an unchanged one isn't written again" {
  var state = State {}
  state.publish("styles", [("a.css", "1"), ("b.css", "1")])
  expect state.publish("styles", [("a.css", "2"), ("b.css", "1")]).writes == ["a.css"]
}

test "identical files are shared, and then neither owner may change them" {
  var state = State {}
  state.publish("styles", [("logo", "1")])
  expect state.publish("pages", [("logo", "1")]).writes.is_empty()
  expect state.ledger.files["logo"].owners == ["pages", "styles"]
  expect state.refusals("styles", [("logo", "2")])
    == ["logo has different contents, published by pages"]
}

test "another builder's path stays its own after its file has gone from the disk" {
  var state = State {}
  state.publish("styles", [("logo", "1")])
  state.disk.entries.clear()
  expect state.refusals("pages", [("logo", "2")])
    == ["logo has different contents, published by styles"]
  expect state.refusals("pages", [("logo/big", "2")])
    == ["logo/big needs a folder, but logo is a file published by styles"]
  expect state.publish("styles", [("logo", "1")]).writes == ["logo"]
}

test "a file that was added or edited by hand is shared, but never becomes a builder's to change" {
  var state = State {}
  if each(false, true) { state.publish("pages", [("robots.txt", "built")]) }
  state.put("robots.txt", "mine")
  refusal = "robots.txt has different contents, added or edited by hand"
  expect state.refusals("pages", [("robots.txt", "built")]) == [refusal]

  expect state.publish("pages", [("robots.txt", "mine")]).writes.is_empty()
  expect state.refusals("pages", [("robots.txt", "built")]) == [refusal]
}

test "a file can't take a folder's place, nor a folder a file's" {
  var state = State {}
  state.publish("styles", [("css/a", "1"), ("css/b", "1"), ("fonts", "1")])
  state.disk.entries["empty"] = :folder
  state.disk.entries["link"] = :special
  outputs: List<(SitePath, Text)> = [("css", ""), ("empty", ""), ("fonts/a/b", ""), ("link/a", "")]
  expect state.refusals("pages", outputs) == [
    "css is a folder that holds css/a, published by styles",
    "fonts/a/b needs a folder, but fonts is a file published by styles",
    "link/a needs a folder, but link is a file added or edited by hand",
    "empty is a folder added or edited by hand",
  ]
}

test "a shared file goes only when its last owner drops it" {
  var state = State {}
  state.publish("styles", [("logo", "1"), ("a.css", "1")])
  state.publish("pages", [("logo", "1"), ("index.html", "1")])
  expect state.publish("styles", []).removals == ["a.css"]
  expect state.publish("pages", []).removals.sorted() == ["index.html", "logo"]
  expect state.ledger == Ledger {}
}

test "a file that was added or edited by hand outlives its builder" {
  var state = State {}
  state.put("added", "mine")
  state.publish("pages", [("added", "mine"), ("edited", "built")])
  state.put("edited", "mine")
  expect state.publish("pages", []).removals.is_empty()
}

test "only the publisher's own folders go, and only once they're empty" {
  var state = State {}
  state.disk.entries["theirs"] = :folder
  state.publish("pages", [("a/b/c", "1"), ("d/e", "1"), ("f/g", "1"), ("theirs/h", "1")])
  state.put("d/note", "mine")
  state.disk.entries["f/theirs"] = :folder
  expect state.publish("pages", []).emptied_folders == ["a", "a/b"]
}

// The style builder has moved on from v1.css, which uses a font, but a page hasn't.
fn with_leftovers() -> State {
  var state = State {}
  state.publish("styles", [("v1.css", "1 font"), ("font", "1")])
  state.publish("pages", [("index", "1 v1.css")])
  expect state.publish("styles", [("v2.css", "2")]).removals.is_empty()
  state
}

test "leftovers linger until the last page lets go, along with what they use" {
  var state = with_leftovers()
  state.publish("blog", [("post", "1 v1.css")])
  expect state.publish("pages", [("index", "2 v2.css")]).removals.is_empty()
  expect state.publish("blog", []).removals.sorted() == ["font", "post", "v1.css"]
}

test "a page that was edited by hand keeps its assets until it's deleted" {
  var state = with_leftovers()
  state.put("index", "edited")
  expect state.publish("pages", []).removals.is_empty()
  state.disk.entries.swap_remove("index")
  expect state.publish("pages", []).removals.sorted() == ["font", "v1.css"]
}

test "a leftover that's in use can be shared, but not changed under someone else's page" {
  var state = with_leftovers()
  expect state.refusals("blog", [("v1.css", "other")])
    == ["v1.css has different contents, left by styles and still in use"]
  expect state.refusals("blog", [("v1.css", "1 font")]).is_empty()
  expect state.refusals(each("styles", "pages"), [("v1.css", "other")]).is_empty()
}

test "obsolete files that only refer to each other don't keep each other" {
  var state = State {}
  state.publish("pages", [("a", "1 b"), ("b", "1 a b")])
  expect state.publish("pages", []).removals.sorted() == ["a", "b"]
}

test "one owner of a shared file can't drop another's reference" {
  var state = State {}
  state.publish("fonts", [("font", "1")])
  state.publish("styles", [("a.css", "1 font")])
  outputs = Map.of_pairs<SitePath, Output>([("a.css", Output { digest: "1 font", refs: [] })])
  state.ledger = decide(state, Submission { builder: "pages", outputs }).ledger
  expect state.publish("fonts", []).removals.is_empty()
}

test "a reference has to lead to a file" {
  var state = State {}
  state.put("img/by-hand", "1")
  state.disk.entries["link"] = :special
  expect state.refusals("pages", [("index", "1 img/by-hand own"), ("own", "1")]).is_empty()
  ref = each("missing", "img", "link")
  expect state.refusals("pages", [("index", "1 {ref}")])
    == ["index refers to {ref}, which isn't a file in the site or the build"]
}
