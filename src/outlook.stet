// What files will refer to after a publication. A file's references are those in its record, and
// what it was seen to load unless it's being written or removed. Which records count depends on the
// question, just as it does for `State.users` and `State.live_users`:
// - What has to be kept? Every record counts, since a builder will restore a file that was deleted
//   by hand. That's `keeping`.
// - What has to come first? Only the files that a visitor can fetch count. One that was deleted by
//   hand leads nowhere, and mustn't seem to close a circle. That's `live`.
import ./ledger { Records, graph_of }
import ./ownership { inherited_refs }
import ./paths { SitePath }
import ./plan { Plan }
import ./ref_graph { RefGraph }
import ./rules { is_file }
import ./state { State }
import ./submission { Submission }

fn refs_after(
  state: State,
  records: Records,
  counted: Set<SitePath>,
  changing: Set<SitePath>,
) -> RefGraph {
  graph_of(records, counted).union(state.loads().without(changing))
}

// The removals are chosen by this graph, so the files that will go are still in it.
pub fn keeping(state: State, records: Records, writes: [SitePath]) -> RefGraph {
  claim every user, record in records {
    result.refs.has(user) and every ref in record.refs { result.refs_of(user).has(ref) }
  }

  claim every user, refs in state.loads().refs {
    writes.has(user)
      or result.refs.has(user) and every ref in refs { result.refs_of(user).has(ref) }
  }

  claim every user: SitePath {
    every ref in result.refs_of(user) {
      records.get(user) is some(record) and record.refs.has(ref)
        or state.loads().refs.get(user) is some(refs) and refs.has(ref) and not writes.has(user)
    }
  }

  refs_after(state, records, counted: Set.of(records.keys()), changing: Set.of(writes))
}

pub fn live(state: State, plan: Plan) -> RefGraph {
  claim every path, refs in result.refs {
    every ref in refs {
      plan.ledger.refs_of(path).has(ref) and (plan.writes.has(path) or is_file(state, path))
        or state.loads().refs_of(path).has(ref)
          and not plan.writes.has(path)
          and not plan.removals.has(path)
    }
  }

  claim every path in plan.writes { result.refs_of(path) == plan.ledger.refs_of(path) }

  present = plan.ledger.files.keys().filter(path => state.disk.has_file(path))
  changing = plan.removals.union(Set.of(plan.writes))
  refs_after(state, plan.ledger.files, Set.of(present + plan.writes), changing)
}

// Returns one file's references in `live`, while pages are still being read and there's no plan. It
// needn't know the removals, since it's asked of what the outputs lead to, and none of that goes.
// Nor is an output's own page looked at in the site, since the build has shown what that loads.
pub fn live_refs_of(state: State, submission: Submission, path: SitePath) -> List<SitePath> {
  if submission.outputs.get(path) is some(output) {
    return output.refs() + inherited_refs(state, submission.builder, path, output.digest)
  }

  if state.disk.has_file(path) { state.refs_of(path) } else { state.loads().refs_of(path) }
}
