// Reads the pages and stylesheets that the outputs lead to, since an output may need another by way
// of those.
//
// An edit by hand may have made any page load an output, and only reading the page can tell. But
// declared links may lead to every page in the site. So a published page that's only declared is
// passed over at first, and is read only if the order turns out to need it.
import graph
import io
import ./outlook { live_refs_of }
import ./paths { SitePath }
import ./plan
import ./ref_graph { RefGraph }
import ./references
import ./state { State }
import ./submission { Submission }

// Why the walk has come to a file.
type Reason =
  | listed    // It's declared, or is in the record of a file that the walk has passed.
  | loaded    // An output, or a page or a stylesheet that was read, loads it.
  | in_doubt  // A write whose turn is in doubt leads to it.

data Lead { path: SitePath, reason: Reason }

fn add_leads(edit waiting: List<Lead>, take paths: List<SitePath>, reason: Reason) {
  for path in take paths { waiting.push(Lead { path, reason }) }
}

fn is_worth_reading(state: State, lead: Lead) -> Bool {
  match lead.reason {
    :loaded | :in_doubt => true
    :listed => not state.ledger.is_published(lead.path) or references.format_of(lead.path) == :css
  }
}

fn walk(edit state: State, site: io.Folder, submission: Submission, take waiting: List<Lead>) {
  var done = Set<Lead>()
  while waiting.pop() is some(lead) {
    // What the outputs refer to is among the first leads, so only a doubt goes on through them.
    is_output = submission.outputs.has(lead.path)
    if is_output and lead.reason is not :in_doubt or not done.add(lead) { continue }
    if not is_output and is_worth_reading(state, lead) { state.disk.pages.read(site, lead.path) }

    match lead.reason {
      :in_doubt => add_leads(edit waiting, live_refs_of(state, submission, lead.path), :in_doubt)
      :listed | :loaded => {
        // A record counts here even if its file was deleted by hand. That can only read more pages.
        add_leads(edit waiting, state.ledger.refs_of(lead.path), :listed)
        add_leads(edit waiting, state.loads().refs_of(lead.path), :loaded)
      }
    }
  }
}

// Returns the outputs that are to be written, and might have to wait for another by way of a page
// or a stylesheet that hasn't been read.
fn writes_in_doubt(state: State, submission: Submission) -> List<SitePath> {
  writes = plan.outputs_to_write(state, submission)
  if writes.size < 2 { return [] }
  reached = graph.reachable(writes, path => live_refs_of(state, submission, path)).keys()
  unread =
    reached.filter(path => not submission.outputs.has(path) and state.disk.pages.is_unread(path))
  if unread.is_empty() { return [] }

  known = RefGraph { refs: Map.of(reached, path => (path, live_refs_of(state, submission, path))) }
  users = known.users_among(reached)
  leading = graph.reachable(unread, path => users.get(path) else [])
  doubtful = writes.filter(path => leading.has(path))

  // One that already waits for all the others can't come any later.
  if doubtful.size == 1 and known.reached_from(doubtful).has_all(Set.of(writes)) {
    []
  } else {
    doubtful
  }
}

pub fn read_from_outputs(edit state: State, site: io.Folder, submission: Submission) {
  var from_refs = List<Lead>()
  for _, output in submission.outputs {
    add_leads(edit from_refs, output.declared, :listed)
    add_leads(edit from_refs, output.found.paths, :loaded)
  }

  walk(edit state, site, submission, from_refs)
  from_doubts = writes_in_doubt(state, submission).map(path => Lead { path, reason: :in_doubt })
  walk(edit state, site, submission, from_doubts)
}
