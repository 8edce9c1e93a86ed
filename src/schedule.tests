import ./helpers { publish, submission_of }
import ./plan { decide }

// Returns a line for each wave of the page builder's publication.
fn order_of(state: State, files: [(SitePath, Text)]) -> List<Text> {
  waves(state, decide(state, submission_of("pages", files)))
    .filter(wave => not wave.is_empty())
    .map(wave => wave.map(step => "{step.action.name} {step.path}").join(", "))
}

test "assets come before their pages, and go after them" {
  var state = State {}
  files: List<(SitePath, Text)> = [("a", "1 b"), ("b", "1 c/font"), ("c/font", "1"), ("d", "1")]
  expect order_of(state, files) == ["make_folder c", "add c/font, add d", "add b", "add a"]
  publish(edit state, "pages", files)
  expect order_of(state, [])
    == ["remove a", "remove b", "remove c/font, remove d", "remove_folder c"]
}

test "an old asset goes only after its page has been replaced" {
  var state = State {}
  publish(edit state, "pages", [("index", "1 v1"), ("v1", "1")])
  expect order_of(state, [("index", "2 v2"), ("v2", "2")])
    == ["add v2", "replace index", "remove v1"]
}

test "the order holds through a file that doesn't change" {
  var state = State {}
  publish(edit state, "pages", [("css", "1 font"), ("font", "1")])
  expect order_of(state, [("a", "1 css"), ("css", "1 font"), ("font", "2")])
    == ["replace font", "add a"]
}

test "pages that link to each other come after their assets, and the new ones first" {
  var state = State {}
  publish(edit state, "pages", [("index", "1")])
  expect order_of(state, [("index", "2 news"), ("news", "1 index news z.css"), ("z.css", "1")])
    == ["add z.css", "add news", "replace index"]
}

test "a new page waits for its new script, even if that links back to the home page" {
  var state = State {}
  publish(edit state, "pages", [("index", "1")])
  expect order_of(state, [("about", "1 menu.js"), ("index", "2 about"), ("menu.js", "1 index")])
    == ["add menu.js", "add about", "replace index"]
}

test "a changed page waits for its changed script, even if that leads back to it" {
  var state = State {}
  help: (SitePath, Text) = ("help", "1 index")
  publish(edit state, "pages", [help, ("index", "1 menu.js"), ("menu.js", "1 help")])
  expect order_of(state, [help, ("index", "2 menu.js"), ("menu.js", "2 help")])
    == ["replace menu.js", "replace index"]
}

test "a builder's file becomes a folder and back, and only what has to go first does" {
  var state = State {}
  publish(edit state, "pages", [("about", "1"), ("link", "1 about"), ("other", "1")])
  expect order_of(state, [("about/us/index", "1")]) == [
    "remove link",
    "remove about",
    "make_folder about, make_folder about/us",
    "add about/us/index",
    "remove other",
  ]

  publish(edit state, "pages", [("about/us/index", "1")])
  expect order_of(state, [("about", "1")])
    == ["remove about/us/index", "remove_folder about/us, remove_folder about", "add about"]
}

test "a circle that was broken by hand is removed in order" {
  var state = State {}
  publish(edit state, "pages", [("a", "1 b"), ("b", "1 c"), ("c", "1 a")])
  state.disk.entries.swap_remove("b")
  expect order_of(state, []) == ["remove c", "remove a"]
}

test "a circle that was broken by hand is written in order" {
  var state = State {}
  publish(edit state, "pages", [("a", "1")])
  publish(edit state, "styles", [("c", "1 d"), ("d", "1 a")])
  state.disk.entries.swap_remove("d")
  state.disk.entries.swap_remove("a")
  expect order_of(state, [("a", "2 b"), ("b", "1 c")]) == ["add b", "add a"]
}

test "a circle that the publication itself breaks is removed in order" {
  var state = State {}
  publish(edit state, "pages", [("a", "1 b"), ("b", "1 c"), ("c", "1 a")])
  expect order_of(state, [("b", "2")]) == ["replace b", "remove c", "remove a"]
}
