// Gathers the state that a command decides from. It only reads, and its caller holds the lock.
import io
import ./following
import ./ledger { Ledger }
import ./paths { SitePath }
import ./plan { needs_search }
import ./scope
import ./search { Pages }
import ./state { State }
import ./submission { Submission }
import ./survey

// A leftover can linger under a person's page for months, and mustn't slow every publication. So
// the pages that are likeliest to keep it are read first, which often shows that nothing can go.
fn read_likely_users(edit state: State, site: io.Folder) {
  leftovers = state.ledger.files.keys().filter(path => state.ledger.is_leftover(path))
  for path in state.ledger.keepers.keys() + leftovers { state.disk.pages.read(site, path) }
}

pub fn to_publish(site: io.Folder, saved: Ledger, submission: Submission) -> State {
  claim never uses files except [files.read]
  claim if succeeds {
    result.disk.pages.is_whole
      or (needs_search(result, submission) returns _ and not needs_search(result, submission))
  }

  var state = State.settled(saved, survey.look(site, scope.to_publish(saved, submission)))
  following.read_from_outputs(edit state, site, submission)
  if not needs_search(state, submission) { return state }

  read_likely_users(edit state, site)
  if needs_search(state, submission) { state.disk.pages.search(site) }
  state
}

pub fn to_trace(site: io.Folder, saved: Ledger, asked: Set<SitePath>) -> State {
  claim never uses files except [files.read]

  var pages = Pages {}
  pages.search(site)
  wanted = scope.to_trace(saved, asked, pages.unreadable)
  State.settled(saved, survey.look(site, wanted, pages))
}
