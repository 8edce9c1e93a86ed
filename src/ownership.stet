// Who owns each file after a publication, and which references its record keeps.
import ./ledger { Builder, Digest, Record, Records }
import ./paths { SitePath }
import ./rules {
  binds, is_file, is_free_for, is_same_file, keeps_declared, keeps_others, keeps_record,
  marks_persons, records_output, releases,
}
import ./state { State }
import ./submission { Output, Submission }

// Returns the references that this builder has no say in, if it publishes these contents here. One
// builder can't cancel what another has said that a file needs, so they last as long as it does.
pub fn inherited_refs(
  state: State,
  builder: Builder,
  path: SitePath,
  digest: Digest,
) -> List<SitePath> {
  claim if state.ledger.files.get(path) is some(before)
      and is_same_file(state, path, before, digest) {
    every ref in before.refs {
      if binds(before, ref, builder) { result.has(ref) }
    }
  }

  before = state.ledger.files.get(path) else return []
  if before.digest != digest and state.disk.at(path) != :file(digest) { return [] }
  is_own = state.other_owners(path, builder).is_empty()
    and (not before.owners.is_empty() or before.left_by == builder)
  if is_own { before.inherited_refs } else { before.refs }
}

// Returns the record of a path once this builder has published this output there.
fn claimed(state: State, builder: Builder, path: SitePath, output: Output) -> Record {
  claim records_output(result, builder, output)
  claim marks_persons(state, path, result)
  claim keeps_declared(state, builder, path, output.digest, result)
  claim if state.ledger.files.get(path) is some(before)
      and is_free_for(state, builder, path, output.digest) {
    keeps_others(before, result, builder)
  }

  inherited = inherited_refs(state, builder, path, output.digest)
  refs = Set.of(output.refs()).union(Set.of(inherited)).keys().sorted()
  prove every ref in inherited { refs.has(ref) }
  Record {
    digest: output.digest,
    owners: (state.other_owners(path, builder) + [builder]).sorted(),
    refs,
    inherited_refs: inherited,
    is_by_hand: state.disk.has_file(path) and not state.is_as_published(path),
  }
}

fn released(record: Record, builder: Builder) -> Record {
  if not record.owners.has(builder) { return record }
  owners = record.owners.filter(owner => owner != builder)
  if owners.is_empty() { return Record { ..record, owners, left_by: builder } }
  Record { ..record, owners, inherited_refs: record.refs }
}

// Returns every record once the builder owns its outputs and nothing else. No leftover has been
// cleared yet.
pub fn records_after(state: State, submission: Submission) -> Records {
  claim every path, _ in state.ledger.files {
    keeps_record(state, submission, path, result.get(path))
  }

  claim every path, before in state.ledger.files {
    keeps_others(before, result.get(path), submission.builder)
      or (submission.outputs.get(path) is some(output)
        and not is_free_for(state, submission.builder, path, output.digest))
  }

  claim every path, output in submission.outputs {
    records_output(result.get(path), submission.builder, output)
  }

  claim every path, _ in submission.outputs { marks_persons(state, path, result.get(path)) }
  claim every path, output in submission.outputs {
    keeps_declared(state, submission.builder, path, output.digest, result.get(path))
  }

  claim every path, record in result {
    if record.owners.is_empty() { is_file(state, path) }
  }

  claim every path, record in result { releases(state, submission, path, record) }
  claim every path, before in state.ledger.files {
    if before.owners.is_empty() and is_file(state, path) and not submission.outputs.has(path) {
      result.get(path) is some(record) and record.owners.is_empty()
    }
  }

  var files = Records()
  for path, before in state.ledger.files {
    record = released(before, submission.builder)
    if not record.owners.is_empty() or state.disk.has_file(path) { files[path] = record }
  }

  for path, output in submission.outputs {
    invariant every done, submitted in submission.outputs {
      _rest.has(done) or records_output(files.get(done), submission.builder, submitted)
    }

    invariant every done, submitted in submission.outputs {
      _rest.has(done)
        or keeps_declared(state, submission.builder, done, submitted.digest, files.get(done))
    }

    files[path] = claimed(state, submission.builder, path, output)
  }

  files
}
