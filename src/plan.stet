// Decides what a publication changes, without touching the disk.
import ./conflicts { Refused }
import ./ledger { Builder, Ledger, Record }
import ./paths { SitePath }
import ./state { State }
import ./submission { Output, Submission }

pub data Plan {
  // The outputs whose contents aren't in the site yet.
  writes: List<SitePath>,
  // The ledger as it will be afterwards.
  ledger: Ledger,
}

// Returns the record of a path once this builder has published this output there.
fn claimed(state: State, builder: Builder, path: SitePath, output: Output) -> Record {
  Record {
    digest: output.digest,
    owners: (state.other_owners(path, builder) + [builder]).sorted(),
    is_by_hand: state.disk.at(path) is :file(_) and not state.is_as_published(path),
  }
}

pub fn decide(state: State, submission: Submission) -> Plan {
  var files = copy state.ledger.files
  for path, output in submission.outputs {
    files[path] = claimed(state, submission.builder, path, output)
  }

  found = conflicts.in_contents(state, submission) + conflicts.in_layout(state, submission)
  if not found.is_empty() { fail Refused { conflicts: found } }

  writes = submission.outputs.keys()
    .filter(path => state.disk.at(path) != :file(submission.outputs[path].digest))
  Plan { writes, ledger: Ledger { files } }
}
