// Which leftovers get a grace period, and which keep the one that they have.
import ./layout
import ./ledger { Builder, Hold, Holds }
import ./paths { SitePath }
import ./references
import ./rules { has_had_hold, is_in_the_way, stays_held }
import ./state { State }
import ./submission { Submission }

// Whether this publication holds this file, if it would otherwise remove it.
pub spec fn gets_hold(state: State, submission: Submission, path: SitePath) -> Bool {
  opaque
  submission.grace > 0
    and references.format_of(path) is not some(:html)
    and not is_in_the_way(path, submission)
    and not has_had_hold(state, submission.builder, path)
}

// Whether this file has a hold, even one that has run out, which this builder can't give again.
pub fn is_final(state: State, builder: Builder, path: SitePath) -> Bool {
  state.ledger.hold_on(path) is some(hold) and hold.unfinished_by != builder
}

// Returns the holds that outlast this publication.
pub fn lasting(state: State, submission: Submission) -> Holds {
  claim every path: SitePath { result.has(path) == stays_held(state, submission, path) }
  claim every path, hold in result { state.ledger.holds.get(path)?.until == hold.until }

  if state.ledger.holds.is_empty() { return Map() }
  referred_to = submission.refs()
  in_the_way = layout.in_the_way(state.ledger.holds.keys(), submission)
  var kept = state.ledger.holds.filter((path, hold) => {
    state.disk.time < hold.until
      and state.ledger.is_unowned(path)
      and state.disk.has_file(path)
      and not submission.outputs.has(path)
      and not referred_to.has(path)
      and not in_the_way.has(path)
  })

  prove every path: SitePath {
    in_the_way.has(path) == (state.ledger.holds.has(path) and is_in_the_way(path, submission))
  }

  prove every path, _ in state.ledger.holds {
    kept.has(path) == stays_held(state, submission, path)
  }

  for _, edit hold in kept {
    if hold.unfinished_by == submission.builder { hold.unfinished_by = none }
  }

  kept
}

// Returns those of the files that are due to go which get a hold instead, sorted.
pub fn granted(state: State, submission: Submission, due: Set<SitePath>) -> List<SitePath> {
  claim every path: SitePath {
    result.has(path) == (due.has(path) and gets_hold(state, submission, path))
  }

  if submission.grace == 0 { return [] }
  in_the_way = layout.in_the_way(due.keys(), submission)
  sorted = due.keys().sorted()
  prove every path: SitePath { sorted.has(path) == due.has(path) }
  sorted.filter(path => {
    references.format_of(path) is not some(:html)
      and not in_the_way.has(path)
      and not is_final(state, submission.builder, path)
  })
}

// Returns the holds once each of these files is held until at least this time.
pub fn extended(holds: Holds, files: [SitePath], until: Moment) -> Holds {
  claim every path: SitePath {
    result.get(path)
      == if files.has(path) {
        Hold { until: max(until, holds.get(path)?.until else until) }
      } else {
        holds.get(path)
      }
  }

  var longer = copy holds
  for path in files {
    longer[path] = Hold { until: max(until, holds.get(path)?.until else until) }
  }

  longer
}

// Returns the holds that count if this publication is interrupted. A page may have been replaced by
// then, so each file in `held` has its hold from `after` already, and no hold is gone yet.
pub fn interim(before: Holds, after: Holds, held: [SitePath], submission: Submission) -> Holds {
  claim every path in held { result.get(path)?.until == after.get(path)?.until }
  claim every path: SitePath {
    held.has(path) or result.get(path)?.until == before.get(path)?.until
  }

  unfinished_by = submission.builder
  var both = copy before
  if not before.is_empty() {
    for path in submission.refs() {
      if before.get(path) is some(hold) { both[path] = Hold { ..hold, unfinished_by } }
    }
  }

  for path in held { both[path] = Hold { ..after[path], unfinished_by } }
  both
}
