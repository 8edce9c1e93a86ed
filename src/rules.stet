// The words that the claims use. They share only `folders_above`, `Output.refs` and
// `Submission.end_of_grace` with the planner, and those have claims of their own.
import ./ledger { Builder, Digest, Hold, Holds, Ledger, Record }
import ./paths { SitePath, folders_above }
import ./state { State }
import ./submission { Output, Submission }

// No other builder owns the file at this path, and no person added or edited it.
pub spec fn is_only_ours(state: State, builder: Builder, path: SitePath) -> Bool {
  state.ledger.files.get(path) is some(record)
    and every owner in record.owners { owner == builder }
    and not record.is_by_hand
    and state.disk.entries.get(path) is some(:file(some(digest)))
    and digest == record.digest
}

pub spec fn is_unreferenced(ledger: Ledger, path: SitePath) -> Bool {
  every _, record in ledger.files { not record.refs.has(path) }
}

// A page or a stylesheet was seen to load this path, and isn't being replaced or removed.
pub spec fn stays_loaded(
  state: State,
  writes: [SitePath],
  removals: Set<SitePath>,
  path: SitePath,
) -> Bool {
  opaque
  any user, refs in state.disk.pages.loads.refs {
    refs.has(path) and not writes.has(user) and not removals.has(user)
  }
}

// A builder may put these contents at this path without harming anyone's file.
pub spec fn is_free_for(state: State, builder: Builder, path: SitePath, digest: Digest) -> Bool {
  (if state.ledger.files.get(path) is some(record) and record.digest != digest {
    every owner in record.owners { owner == builder }
  })
    and match state.disk.entries.get(path) else :nothing {
      :nothing | :folder => true
      :file(found) => found == digest or is_only_ours(state, builder, path)
      :special => false
    }
}

// `after` has all that other builders own in `before`, with the same contents and references.
pub spec fn keeps_others(before: Record, after: Record?, builder: Builder) -> Bool {
  every owner in before.owners {
    owner == builder
      or (after is some(record)
        and record.owners.has(owner)
        and record.digest == before.digest
        and every ref in before.refs { record.refs.has(ref) })
  }
}

// The record shows this output as the builder's, with its contents and all its references.
pub spec fn records_output(after: Record?, builder: Builder, output: Output) -> Bool {
  after is some(record)
    and record.owners.has(builder)
    and record.digest == output.digest
    and every ref in output.refs() { record.refs.has(ref) }
}

// Whether a file at this path would be where an output needs a folder, or inside an output.
pub spec fn is_in_the_way(path: SitePath, submission: Submission) -> Bool {
  (any output, _ in submission.outputs { folders_above(output).has(path) })
    or any folder in folders_above(path) { submission.outputs.has(folder) }
}

// Whether a folder at this path would be where an output goes, or inside an output.
pub spec fn is_folder_in_the_way(path: SitePath, submission: Submission) -> Bool {
  submission.outputs.has(path)
    or any folder in folders_above(path) { submission.outputs.has(folder) }
}

// A file in the site that isn't submitted keeps its references, and the mark of a person's file.
pub spec fn keeps_record(
  state: State,
  submission: Submission,
  path: SitePath,
  after: Record?,
) -> Bool {
  if state.ledger.files.get(path) is some(before)
      and state.disk.entries.get(path) is some(:file(_))
      and not submission.outputs.has(path) {
    after is some(record)
      and record.refs == before.refs
      and record.digest == before.digest
      and record.is_by_hand == before.is_by_hand
  }
}

// The file has this reference, and this builder can't take it back. A builder may only take one
// back from a file that's its alone, as the only owner or as the one who left it, and never one
// that it has inherited.
pub spec fn binds(record: Record, ref: SitePath, builder: Builder) -> Bool {
  is_alone = (every owner in record.owners { owner == builder })
    and (record.owners.has(builder) or record.left_by == builder)
  record.refs.has(ref) and (not is_alone or record.inherited_refs.has(ref))
}

spec fn still_binds(before: Record, after: Record, ref: SitePath) -> Bool {
  opaque
  every builder: Builder {
    if binds(before, ref, builder) { binds(after, ref, builder) }
  }
}

// These contents are the ones that the record is about, or a person's edit of them.
pub spec fn is_same_file(state: State, path: SitePath, record: Record, digest: Digest) -> Bool {
  record.digest == digest or state.disk.entries.get(path) == :file(digest)
}

// A builder who submits a file as it is can't cancel what another has said that it needs.
pub spec fn keeps_declared(
  state: State,
  builder: Builder,
  path: SitePath,
  digest: Digest,
  after: Record?,
) -> Bool {
  opaque
  if state.ledger.files.get(path) is some(before) and is_same_file(state, path, before, digest) {
    after is some(record) and every ref in before.refs {
      if binds(before, ref, builder) { still_binds(before, record, ref) }
    }
  }
}

// There's a file at this path that the publisher didn't write, or that has been edited since. One
// that wasn't read counts too.
pub spec fn is_persons(state: State, path: SitePath) -> Bool {
  state.disk.entries.get(path) is some(:file(found))
    and not (state.ledger.files.get(path) is some(record)
      and not record.is_by_hand
      and found == record.digest)
}

// The record is marked exactly if the file that a builder has submitted is a person's.
pub spec fn marks_persons(state: State, path: SitePath, after: Record?) -> Bool {
  after is some(record) and record.is_by_hand == is_persons(state, path)
}

pub spec fn is_file(state: State, path: SitePath) -> Bool {
  state.disk.entries.get(path) is some(:file(_))
}

// The file is in the site, or has an owner who will restore it.
pub spec fn keeps_assets(state: State, path: SitePath, record: Record) -> Bool {
  is_file(state, path) or not record.owners.is_empty()
}

// These contents don't replace a leftover, unless this builder left it, or only this builder's
// files use it.
pub spec fn spares_users(state: State, builder: Builder, path: SitePath, digest: Digest) -> Bool {
  if state.disk.entries.get(path) is some(:file(found))
      and found != digest
      and state.ledger.files.get(path) is some(leftover)
      and leftover.left_by is some(left_by)
      and left_by != builder {
    (every user, record in state.ledger.files {
      if keeps_assets(state, user, record) and record.refs.has(path) { record.owners == [builder] }
    })
      and every user, refs in state.disk.pages.loads.refs {
        if refs.has(path) {
          state.ledger.files.get(user) is some(record) and record.owners == [builder]
        }
      }
  }
}

// The builder doesn't own a file that it has left out, and nobody gains it, or a say in its
// references. If it was the last owner, the file is its leftover, and any other leftover stays
// whose it was.
pub spec fn releases(state: State, submission: Submission, path: SitePath, after: Record) -> Bool {
  if submission.outputs.has(path) { return true }
  some(before) = state.ledger.files.get(path) else return false
  (every owner in after.owners { owner != submission.builder and before.owners.has(owner) })
    and (every ref in before.refs { still_binds(before, after, ref) })
    and if after.owners.is_empty() {
      after.left_by == if before.owners.is_empty() { before.left_by } else { submission.builder }
    }
}

// The hold that this leftover has, even if it has run out.
pub spec fn hold_of(ledger: Ledger, path: SitePath) -> Hold? {
  if ledger.files.get(path) is some(record) and record.owners.is_empty() {
    ledger.holds.get(path)
  } else {
    none
  }
}

// The file has a hold that hasn't run out, and that this publication doesn't cancel or take away.
pub spec fn stays_held(state: State, submission: Submission, path: SitePath) -> Bool {
  opaque
  hold_of(state.ledger, path) is some(hold)
    and state.disk.time < hold.until
    and is_file(state, path)
    and not submission.outputs.has(path)
    and not (any _, output in submission.outputs { output.refs().has(path) })
    and not is_in_the_way(path, submission)
}

// The file has a hold, or had one that has just run out, so this builder can't give it another.
pub spec fn has_had_hold(state: State, builder: Builder, path: SitePath) -> Bool {
  hold_of(state.ledger, path) is some(hold) and hold.unfinished_by != builder
}

// Each file in `held` is held for the whole grace, and for longer only if it was already. Any other
// hold that lasts ends when it did, and the rest are over.
pub spec fn are_holds_after(
  state: State,
  submission: Submission,
  held: [SitePath],
  after: Holds,
) -> Bool {
  end = submission.end_of_grace(state.disk.time)
  every path: SitePath {
    lasting: Moment? = if stays_held(state, submission, path) {
      state.ledger.holds.get(path)?.until
    } else {
      none
    }

    after.get(path)?.until == if held.has(path) { max(end, lasting else end) } else { lasting }
  }
}
