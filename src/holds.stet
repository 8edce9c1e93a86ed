// Which leftovers get a grace period, and which keep the one that they have.
import ./layout
import ./ledger { Holds }
import ./paths { SitePath }
import ./references
import ./state { State }
import ./submission { Submission }

// Returns the holds that outlast this publication.
pub fn lasting(state: State, submission: Submission) -> Holds {
  if state.ledger.holds.is_empty() { return Map() }
  referred_to = submission.refs()
  in_the_way = layout.in_the_way(state.ledger.holds.keys(), submission)
  state.ledger.holds.filter((path, hold) => {
    state.disk.time < hold.until
      and state.disk.has_file(path)
      and not submission.outputs.has(path)
      and not referred_to.has(path)
      and not in_the_way.has(path)
  })
}

// Returns those of the files that are due to go which get a hold instead, sorted.
pub fn granted(state: State, submission: Submission, due: Set<SitePath>) -> List<SitePath> {
  if submission.grace == 0 { return [] }
  in_the_way = layout.in_the_way(due.keys(), submission)
  due.keys().sorted().filter(path => {
    references.format_of(path) is not some(:html)
      and not in_the_way.has(path)
      and not state.ledger.holds.has(path)
  })
}
