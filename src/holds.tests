import ./conflicts { Refused }
import ./helpers { publish, put, submission_of, submit }
import ./ledger { Builder }
import ./plan { Plan, needs_search }

fn publish_with_grace(edit state: State, builder: Builder, files: [(SitePath, Text)]) -> Plan {
  submit(edit state, Submission { ..submission_of(builder, files), grace: 60 })
}

// Returns what a plan removes, and what it holds.
fn cleared(plan: Plan) -> (Text, Text) {
  (plan.removals.keys().sorted().join(" "), plan.held.join(" "))
}

// A stylesheet and its font have just been held for a minute.
fn with_holds() -> State {
  var state = State {}
  publish(edit state, "styles", [("css/v1", "1 a/font"), ("a/font", "1")])
  publish(edit state, "pages", [("index.html", "1 css/v1")])
  expect cleared(publish_with_grace(edit state, "styles", [])) == ("", "")
  expect cleared(publish_with_grace(edit state, "pages", [])) == ("index.html", "a/font css/v1")
  state
}

test "a hold lasts just as long as it was given for, whoever publishes, and isn't given again" {
  var state = with_holds()
  submission = Submission { builder: each("styles", "pages", "blog"), grace: each(0, 1, 3600) }
  state.disk.time += 60s - 1us
  expect not needs_search(state, submission)
  expect cleared(submit(edit state, submission)) == ("", "")
  state.disk.time += 1us
  expect cleared(submit(edit state, submission)) == ("a/font css/v1", "")
  expect state.ledger == ledger.Ledger {}
}

test "a page gets no hold, whatever its case" {
  var state = State {}
  paths: List<SitePath> = ["a.HTML", "b.hTm", "c.html/d", "e.xhtml", "html"]
  publish(edit state, "pages", paths.map(path => (path, "1")))
  expect cleared(publish_with_grace(edit state, "pages", []))
    == ("a.HTML b.hTm", "c.html/d e.xhtml html")
}

test "a page stays while a held file refers to it" {
  var state = State {}
  publish(edit state, "pages", [("app.js", "1 a.html"), ("a.html", "1 logo"), ("logo", "1")])
  expect cleared(publish_with_grace(edit state, "pages", [])) == ("", "app.js logo")
  expect cleared(publish(edit state, "pages", [])) == ("", "")
  state.disk.time += 60s
  expect cleared(publish_with_grace(edit state, "pages", [])) == ("a.html app.js logo", "")
}

test "a file in an output's way gets no hold, and loses one that it has" {
  output: SitePath = each("css", "css/v1/new")
  var state = State {}
  publish(edit state, "styles", [("css/v1", "1 a/font"), ("a/font", "1")])
  expect cleared(publish_with_grace(edit state, "styles", [(output, "")])) == ("css/v1", "a/font")

  state = with_holds()
  expect cleared(publish(edit state, "blog", [(output, "")])) == ("css/v1", "")
  expect state.ledger.holds.keys() == ["a/font"]
}

test "a file in an output's way isn't taken from under one that's held, or would be" {
  var state = with_holds()
  expect publish(edit state, "styles", [("a", "")]) fails Refused { .. }

  publish(edit state, "styles", [("css/v1", "1 a/font"), ("a/font", "1")])
  expect publish_with_grace(edit state, "styles", [("a", "")]) fails Refused { .. }
  expect cleared(publish(edit state, "styles", [("a", "")])) == ("a/font css/v1", "")
}

test "publishing a held path, or a file that refers to it, cancels its hold and no other" {
  var state = with_holds()
  state.disk.time += 30s
  output: (SitePath, Text) = each(("css/v1", "2"), ("a.html", "1 css/v1"))
  publish(edit state, "blog", [output])
  expect state.ledger.holds.keys() == ["a/font"]
  if each(false, true) {
    expect publish(edit state, "blog", []).removals.has("css/v1") and state.disk.has_file("a/font")
  } else {
    expect publish_with_grace(edit state, "blog", []).held == ["css/v1"]
    expect state.ledger.holds["css/v1"].until == state.disk.time + 60s
  }
}

test "a file whose hold has run out stays while it's used, and may be held later" {
  var state = with_holds()
  publish(edit state, "blog", [("a.html", "1 css/v1")])
  state.disk.time += 60s
  expect cleared(publish_with_grace(edit state, "blog", [])) == ("a.html", "css/v1")
  state.disk.time += 60s
  expect cleared(publish_with_grace(edit state, "blog", [])) == ("css/v1", "a/font")
}

test "a held file that's edited by hand outlasts its hold, and one that's deleted loses it" {
  var state = with_holds()
  put(edit state, "a/font", "edited")
  state.disk.entries.swap_remove("css/v1")
  publish(edit state, "blog", [])
  expect state.ledger.holds.keys() == ["a/font"]
  state.disk.time += 60s
  expect cleared(publish_with_grace(edit state, "blog", [])) == ("", "")
}
