import sim
import ./helpers { publish, put, submission_of, submit }
import ./ledger { Builder }
import ./submission { Output }

fn refusals(state: State, builder: Builder, files: [(SitePath, Text)]) -> List<Text> {
  _ = decide(state, submission_of(builder, files)) catch refused {
    return refused.conflicts.map(conflict => conflict.text())
  }

  []
}

test "a builder changes its own file, and an unchanged one isn't written again" {
  var state = State {}
  publish(edit state, "styles", [("a.css", "1"), ("b.css", "1")])
  expect publish(edit state, "styles", [("a.css", "2"), ("b.css", "1")]).writes == ["a.css"]
}

test "identical files are shared, and then neither owner may change them" {
  var state = State {}
  publish(edit state, "styles", [("logo", "1")])
  expect publish(edit state, "pages", [("logo", "1")]).writes.is_empty()
  expect state.ledger.files["logo"].owners == ["pages", "styles"]
  expect refusals(state, "styles", [("logo", "2")])
    == ["logo has different contents, published by pages"]
}

test "another builder's path stays its own after its file has gone from the disk" {
  var state = State {}
  publish(edit state, "styles", [("logo", "1")])
  state.disk.entries.clear()
  expect refusals(state, "pages", [("logo", "2")])
    == ["logo has different contents, published by styles"]
  expect refusals(state, "pages", [("logo/big", "2")])
    == ["logo/big needs a folder, but logo is a file published by styles"]
  expect publish(edit state, "styles", [("logo", "1")]).writes == ["logo"]
}

test "a file that was added or edited by hand is shared, but never becomes a builder's to change" {
  var state = State {}
  if each(false, true) { publish(edit state, "pages", [("robots.txt", "built")]) }
  put(edit state, "robots.txt", "mine")
  refusal = "robots.txt has different contents, added or edited by hand"
  expect refusals(state, "pages", [("robots.txt", "built")]) == [refusal]

  expect publish(edit state, "pages", [("robots.txt", "mine")]).writes.is_empty()
  expect refusals(state, "pages", [("robots.txt", "built")]) == [refusal]
}

test "a file can't take a folder's place, nor a folder a file's" {
  var state = State {}
  publish(edit state, "styles", [("css/a", "1"), ("css/b", "1"), ("fonts", "1")])
  state.disk.entries["empty"] = :folder
  state.disk.entries["link"] = :special
  outputs: List<(SitePath, Text)> = [("css", ""), ("empty", ""), ("fonts/a/b", ""), ("link/a", "")]
  expect refusals(state, "pages", outputs) == [
    "css is a folder that holds css/a, published by styles",
    "fonts/a/b needs a folder, but fonts is a file published by styles",
    "link/a needs a folder, but link is a file added or edited by hand",
    "empty is a folder added or edited by hand",
  ]
}

test "a shared file goes only when its last owner drops it" {
  var state = State {}
  publish(edit state, "styles", [("logo", "1"), ("a.css", "1")])
  publish(edit state, "pages", [("logo", "1"), ("index.html", "1")])
  expect publish(edit state, "styles", []).removals.keys() == ["a.css"]
  expect publish(edit state, "pages", []).removals.keys().sorted() == ["index.html", "logo"]
  expect state.ledger == Ledger {}
}

test "a file that was added or edited by hand outlives its builder" {
  var state = State {}
  put(edit state, "added", "mine")
  publish(edit state, "pages", [("added", "mine"), ("edited", "built")])
  put(edit state, "edited", "mine")
  expect publish(edit state, "pages", []).removals.is_empty()
}

test "only the publisher's own folders go, and only once they're empty" {
  var state = State {}
  state.disk.entries["theirs"] = :folder
  publish(edit state, "pages", [("a/b/c", "1"), ("d/e", "1"), ("f/g", "1"), ("theirs/h", "1")])
  put(edit state, "d/note", "mine")
  state.disk.entries["f/theirs"] = :folder
  expect publish(edit state, "pages", []).emptied_folders == ["a", "a/b"]
}

// The style builder has moved on from v1.css, which uses a font, but a page hasn't.
fn with_leftovers() -> State {
  var state = State {}
  publish(edit state, "styles", [("v1.css", "1 font"), ("font", "1")])
  publish(edit state, "pages", [("index", "1 v1.css")])
  expect publish(edit state, "styles", [("v2.css", "2")]).removals.is_empty()
  state
}

test "leftovers linger until the last page lets go, along with what they use" {
  var state = with_leftovers()
  publish(edit state, "blog", [("post", "1 v1.css")])
  expect publish(edit state, "pages", [("index", "2 v2.css")]).removals.is_empty()
  expect publish(edit state, "blog", []).removals.keys().sorted() == ["font", "post", "v1.css"]
}

test "a page that was edited by hand keeps its assets until it's deleted" {
  var state = with_leftovers()
  put(edit state, "index", "edited")
  expect publish(edit state, "pages", []).removals.is_empty()
  state.disk.entries.swap_remove("index")
  expect publish(edit state, "pages", []).removals.keys().sorted() == ["font", "v1.css"]
}

test "a leftover that's in use can be shared, but not changed under someone else's page" {
  var state = with_leftovers()
  expect refusals(state, "blog", [("v1.css", "other")])
    == ["v1.css has different contents, left by styles and still in use"]
  expect refusals(state, "blog", [("v1.css", "1 font")]).is_empty()
  expect refusals(state, each("styles", "pages"), [("v1.css", "other")]).is_empty()
}

test "a leftover isn't changed under someone else's page that's waiting to be restored" {
  var state = with_leftovers()
  state.disk.entries.swap_remove("index")
  expect refusals(state, "blog", [("v1.css", "other")])
    == ["v1.css has different contents, left by styles and still in use"]
  expect refusals(state, each("styles", "pages"), [("v1.css", "other")]).is_empty()
}

test "obsolete files that only refer to each other don't keep each other" {
  var state = State {}
  publish(edit state, "pages", [("a", "1 b"), ("b", "1 a b")])
  expect publish(edit state, "pages", []).removals.keys().sorted() == ["a", "b"]
}

test "one owner of a shared file can't drop another's reference" {
  var state = State {}
  publish(edit state, "fonts", [("font", "1")])
  publish(edit state, "styles", [("a.css", "1 font")])
  outputs = Map.of_pairs<SitePath, Output>([("a.css", Output { digest: "1 font", declared: [] })])
  state.ledger = decide(state, Submission { builder: "pages", outputs }).ledger
  expect publish(edit state, "fonts", []).removals.is_empty()
}

// Publishes one file, and declares no references for it. Returns the files that this removes.
fn publish_undeclared(
  edit state: State,
  builder: Builder,
  path: SitePath,
  digest: Str,
) -> List<SitePath> {
  outputs = Map.of_pairs([(path, Output { digest })])
  submit(edit state, Submission { builder, outputs }).removals.keys()
}

test "a builder who takes over a leftover doesn't cancel its references" {
  var state = with_leftovers()
  for _ in 0..2 {
    expect publish_undeclared(edit state, "blog", "v1.css", "1 font").is_empty()
  }

  expect publish_undeclared(edit state, "blog", "v1.css", "2") == ["font"]
}

test "a builder who is left as a shared file's only owner doesn't cancel its references" {
  var state = State {}
  is_blog_first = each(false, true)
  if is_blog_first {
    _ = publish_undeclared(edit state, "blog", "a.css", "1 font")
  }

  publish(edit state, "styles", [("a.css", "1 font"), ("font", "1")])
  if not is_blog_first {
    _ = publish_undeclared(edit state, "blog", "a.css", "1 font")
  }

  publish(edit state, "styles", [])
  expect publish_undeclared(edit state, "blog", "a.css", "1 font").is_empty()
}

test "a builder who shares a page that was edited by hand doesn't cancel its references" {
  var state = with_leftovers()
  put(edit state, "index", "edited")
  publish(edit state, "pages", [])
  expect publish_undeclared(edit state, "blog", "index", "edited").is_empty()
}

test "a builder can take back a reference of its own" {
  var state = with_leftovers()
  expect publish_undeclared(edit state, "styles", "v1.css", "1 font").sorted() == ["font", "v2.css"]
}

test "a person hands a file over by deleting it" {
  var state = State {}
  put(edit state, "robots.txt", "1")
  publish(edit state, "pages", [("robots.txt", "1")])
  state.disk.entries.swap_remove("robots.txt")
  expect publish(edit state, "pages", [("robots.txt", "1")]).writes == ["robots.txt"]
  expect publish(edit state, "pages", []).removals.keys() == ["robots.txt"]
}

test "a reference has to lead to a file" {
  var state = State {}
  put(edit state, "img/by-hand", "1")
  state.disk.entries["link"] = :special
  expect refusals(state, "pages", [("index", "1 img/by-hand own"), ("own", "1")]).is_empty()
  ref = each("missing", "img", "link")
  expect refusals(state, "pages", [("index", "1 {ref}")])
    == ["index refers to {ref}, which isn't a file in the site or the build"]
}

test "a builder's own file stays in its way while a page uses it" {
  var state = State {}
  publish(edit state, "pages", [("about", "1"), ("index", "1 about")])
  expect refusals(state, "pages", [("about/index", "1"), ("index", "1 about")])
    == ["about/index needs a folder, but about is a file left by pages and still in use"]
  expect refusals(state, "pages", [("about/index", "1"), ("index", "2 about/index")])
    == ["about would have to go first, but index still refers to it"]
}

test "a builder's own folder stays in its way while it holds something of a person's" {
  var state = State {}
  publish(edit state, "pages", [("docs/a", "1")])
  state.disk.entries["docs/mine"] = each(:file(none), :folder, :special)
  expect refusals(state, "pages", [("docs", "1")])
    == ["docs is a folder that holds docs/mine, added or edited by hand"]
}

const few_paths: List<SitePath> = ["a", "b", "c", "d"]
const few_builders: List<Builder> = ["pages", "scripts", "styles"]

// What builders have said that one file refers to, since it was last written.
data Declared { latest: Map<Builder, List<SitePath>> = Map(), ever: List<SitePath> = [] }

// A file that only one builder has published needs just what that one last said.
fn Declared.may_need(self) -> List<SitePath> {
  if @latest.size == 1 { @latest.values()[0] } else { @ever }
}

// The references have nothing to do with the contents, so builders disagree about them.
fn random_submission(state: State) -> Submission {
  var outputs = Map<SitePath, Output>()
  for _ in 0..Sim.below(3) {
    path = sim.one_of(few_paths)
    digest = if state.disk.at(path) is :file(some(there)) and Sim.below(4) > 0 {
      "{there}"
    } else {
      "{Sim.below(2)}"
    }

    outputs[path] = Output { digest, declared: few_paths.filter(_ => Sim.below(4) == 0) }
  }

  Submission { builder: sim.one_of(few_builders), outputs }
}

test "a file keeps what each builder last declared for it, and nothing is kept idly" (_run: u64) {
  var state = State {}, declared = Map<SitePath, Declared>()
  for _ in 0..40 {
    if Sim.below(20) == 0 { put(edit state, sim.one_of(few_paths), "edited") }
    submission = random_submission(state)
    plan = submit(edit state, submission) catch _ { continue }
    for path in plan.writes + plan.removals.keys() { declared.swap_remove(path) }
    for path, output in submission.outputs {
      edit said = declared.get_or_insert(path, Declared {})
      said.latest[submission.builder] = output.declared
      said.ever.extend(output.declared)
    }

    for _, said in declared {
      for _, refs in said.latest { expect refs.all(ref => state.disk.has_file(ref)) }
    }

    for path, record in state.ledger.files {
      if record.owners.is_empty() and state.is_as_published(path) {
        expect declared.any((_, said) => said.may_need().has(path))
      }
    }
  }
}
