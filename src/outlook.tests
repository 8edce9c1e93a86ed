import ./helpers { publish, put, submission_of }
import ./ownership { records_after }
import ./plan { decide }

// A person has deleted one of the blog's pages, and edited the other to load the logo.
fn after_changes_by_hand() -> State {
  var state = State {}
  publish(edit state, "blog", [("gone", "1 font"), ("edited", "1 gone"), ("font", "1")])
  state.disk.entries.swap_remove("gone")
  put(edit state, "edited", "2")
  state.disk.pages.loads.refs["edited"] = ["logo"]
  state
}

test "a file that was deleted by hand keeps what it refers to, but leads nowhere" {
  (state, submission) = (after_changes_by_hand(), submission_of("pages", []))
  expect keeping(state, records_after(state, submission), []).refs_of("gone") == ["font"]
  expect live(state, decide(state, submission)).refs_of("gone").is_empty()
}

test "what an output leads to has the same live references before there's a plan as after" {
  state = after_changes_by_hand()
  submission = submission_of("pages", [("index", "1 edited"), ("logo", "1")])
  planned = live(state, decide(state, submission))
  reached = planned.reached_from(["index"])
  expect reached.keys().sorted() == ["edited", "gone", "index", "logo"]
  for path in reached {
    expect live_refs_of(state, submission, path) == planned.refs_of(path)
  }
}
