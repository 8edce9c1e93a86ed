// An edit by hand may have made any page load an output, and only reading the page can tell.
// Declared links may lead to every page in the site, so they're read only if the order needs it.
import graph
import io
import ./outlook { live_refs_of }
import ./paths { SitePath }
import ./plan
import ./ref_graph { RefGraph }
import ./state { State }
import ./submission { Submission }

// Returns the outputs that are to be written, and might have to wait for another by way of a page
// or a stylesheet that hasn't been read.
fn unsettled(state: State, submission: Submission) -> List<SitePath> {
  writes = plan.outputs_to_write(state, submission)
  if writes.size < 2 { return [] }
  reached = graph.reachable(writes, path => live_refs_of(state, submission, path)).keys()
  unread =
    reached.filter(path => not submission.outputs.has(path) and state.disk.pages.is_unread(path))
  if unread.is_empty() { return [] }

  known = RefGraph { refs: Map.of(reached, path => (path, live_refs_of(state, submission, path))) }
  users = known.users_among(reached)
  leading = graph.reachable(unread, path => users.get(path) else [])
  doubtful = writes.filter(path => leading.has(path))

  // One that already waits for all the others can't come any later.
  if doubtful.size == 1 and known.reached_from(doubtful).has_all(Set.of(writes)) {
    []
  } else {
    doubtful
  }
}

// Reads each page and stylesheet that could change the order of the writes.
pub fn read_for_order(edit state: State, site: io.Folder, submission: Submission) {
  var waiting = unsettled(state, submission), done = Set<SitePath>()
  while waiting.pop() is some(path) {
    if not done.add(path) { continue }
    if not submission.outputs.has(path) { state.disk.pages.read(site, path) }
    waiting.append(live_refs_of(state, submission, path))
  }
}
