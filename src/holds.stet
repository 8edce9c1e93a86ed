// Which leftovers get a grace period, and which keep the one that they have.
import ./layout
import ./ledger { Builder, Hold, Holds }
import ./paths { SitePath }
import ./references
import ./state { State }
import ./submission { Submission }

// Whether this file has a hold, even one that has run out, which this builder can't give again.
pub fn is_final(state: State, builder: Builder, path: SitePath) -> Bool {
  state.ledger.hold_on(path) is some(hold) and hold.unfinished_by != builder
}

// Returns the holds that outlast this publication.
pub fn lasting(state: State, submission: Submission) -> Holds {
  if state.ledger.holds.is_empty() { return Map() }
  referred_to = submission.refs()
  in_the_way = layout.in_the_way(state.ledger.holds.keys(), submission)
  var kept = state.ledger.holds.filter((path, hold) => {
    state.disk.time < hold.until
      and state.ledger.is_leftover(path)
      and state.disk.has_file(path)
      and not submission.outputs.has(path)
      and not referred_to.has(path)
      and not in_the_way.has(path)
  })

  for _, edit hold in kept {
    if hold.unfinished_by == submission.builder { hold.unfinished_by = none }
  }

  kept
}

// Returns those of the files that are due to go which get a hold instead, sorted.
pub fn granted(state: State, submission: Submission, due: Set<SitePath>) -> List<SitePath> {
  if submission.grace == 0 { return [] }
  in_the_way = layout.in_the_way(due.keys(), submission)
  due.keys().sorted().filter(path => {
    references.format_of(path) is not some(:html)
      and not in_the_way.has(path)
      and not is_final(state, submission.builder, path)
  })
}

// Returns the holds once each of these files is held until at least this time.
pub fn extended(holds: Holds, files: [SitePath], until: Moment) -> Holds {
  var longer = copy holds
  for path in files {
    longer[path] = Hold { until: max(until, holds.get(path)?.until else until) }
  }

  longer
}

// Returns the holds that count if this publication is interrupted. A page may have been replaced by
// then, so each file in `held` has its hold from `after` already, and no hold is gone yet.
pub fn interim(before: Holds, after: Holds, held: [SitePath], submission: Submission) -> Holds {
  unfinished_by = submission.builder
  var both = copy before
  if not before.is_empty() {
    for path in submission.refs() {
      if before.get(path) is some(hold) { both[path] = Hold { ..hold, unfinished_by } }
    }
  }

  for path in held { both[path] = Hold { ..after[path], unfinished_by } }
  both
}
