// Decides what a publication changes, without touching the disk.
import ./clearing { Clearing, due_to_go, keepers }
import ./conflicts { Refused }
import ./folders { Folders }
import ./holds { gets_hold }
import ./layout
import ./ledger { Ledger }
import ./ownership { records_after }
import ./paths { SitePath }
import ./rules {
  is_file, spares_users, is_folder_in_the_way, is_free_for, is_in_the_way, is_only_ours, is_persons,
  is_unreferenced, keeps_declared, keeps_others, keeps_record, marks_persons, records_output,
  releases, stays_loaded, stays_held, are_holds_after,
}
import ./state { State }
import ./submission { Submission }

pub data Plan {
  // The outputs whose contents aren't in the site yet.
  writes: List<SitePath>,
  // The files that nobody owns or needs any longer.
  removals: Set<SitePath>,
  // The files that get a hold in place of being removed, sorted.
  held: List<SitePath>,
  // Both of these are sorted, so a folder comes before those inside it.
  new_folders: List<SitePath>,
  emptied_folders: List<SitePath>,
  // Those of the removals and the emptied folders that have to go before the writes.
  early: Set<SitePath>,
  // The ledger as it will be afterwards.
  ledger: Ledger,
}

pub spec fn Plan.goes_early(self, path: SitePath) -> Bool {
  @removals.has(path) and @early.has(path)
}

pub fn outputs_to_write(state: State, submission: Submission) -> List<SitePath> {
  claim every path in result { submission.outputs.has(path) }
  claim every path, output in submission.outputs {
    result.has(path) == (state.disk.at(path) != :file(output.digest))
  }

  submission.outputs.keys().filter(path => {
    state.disk.at(path) != :file(submission.outputs[path].digest)
  })
}

// Whether a page that hasn't been read could stand in this publication's way. More pages can only
// save a file from going, or stop another builder's leftover from being changed.
pub fn needs_search(state: State, submission: Submission) -> Bool {
  writes = outputs_to_write(state, submission)
  records = records_after(state, submission)
  writes.any(path => {
    state.ledger.files.get(path)?.left_by is some(left_by) and left_by != submission.builder
  }) or not due_to_go(state, submission, records, writes).is_empty()
}

pub fn decide(state: State, submission: Submission) -> Plan {
  // Nothing is removed or overwritten that's another builder's or a person's.
  claim if succeeds {
    every path in result.removals {
      is_only_ours(state, submission.builder, path) and not submission.outputs.has(path)
    }
  }

  claim if succeeds {
    every path in result.writes {
      if state.disk.entries.get(path) is some(:file(_)) {
        is_only_ours(state, submission.builder, path)
      }
    }
  }

  // Other builders keep their files and their references, and this one's are all recorded.
  claim if succeeds {
    every path, before in state.ledger.files {
      keeps_others(before, result.ledger.files.get(path), submission.builder)
    }
  }

  claim if succeeds {
    every path, output in submission.outputs {
      records_output(result.ledger.files.get(path), submission.builder, output)
    }
  }

  // No builder can cancel a reference that another has declared, now or in a later publication.
  claim if succeeds {
    every path, output in submission.outputs {
      keeps_declared(state, submission.builder, path, output.digest, result.ledger.files.get(path))
    }
  }

  // A person's file stays theirs when a builder shares it, and no other file becomes a person's.
  claim if succeeds {
    every path, _ in submission.outputs {
      marks_persons(state, path, result.ledger.files.get(path))
    }
  }

  // Nothing that's removed is referred to by a file that stays.
  claim if succeeds {
    every path in result.removals { is_unreferenced(result.ledger, path) }
  }

  claim if succeeds {
    every path in result.removals {
      not stays_loaded(state, result.writes, result.removals, path)
    }
  }

  claim if succeeds {
    every path, _ in state.ledger.files {
      result.removals.has(path)
        or keeps_record(state, submission, path, result.ledger.files.get(path))
    }
  }

  // That holds from the start for the files that go before anything is installed.
  claim if succeeds {
    every user, record in state.ledger.files {
      if is_file(state, user) and any ref in record.refs { result.goes_early(ref) } {
        result.goes_early(user)
      }
    }
  }

  claim if succeeds {
    every user, refs in state.loads().refs {
      if any ref in refs { result.goes_early(ref) } { result.goes_early(user) }
    }
  }

  // Nothing is removed, and no other builder's leftover is changed, without a search of the site.
  claim if succeeds and not needs_search(state, submission) {
    result.removals.is_empty() and every path in result.writes {
      if state.ledger.files.get(path) is some(record) and record.left_by is some(left_by) {
        left_by == submission.builder
      }
    }
  }

  // Just the outputs that aren't there yet are written, and each reference leads to a file that is
  // there afterwards, unless it was only found and may be missing.
  claim if succeeds {
    every path in result.writes { submission.outputs.has(path) }
  }

  claim if succeeds {
    every path, output in submission.outputs {
      result.writes.has(path) == (state.disk.at(path) != :file(output.digest))
    }
  }

  claim if succeeds {
    every _, output in submission.outputs {
      every ref in output.refs() { not result.removals.has(ref) }
    }
  }

  claim if succeeds {
    every _, output in submission.outputs {
      every ref in output.declared { result.writes.has(ref) or is_file(state, ref) }
    }
  }

  claim if succeeds and not submission.allows_missing {
    every _, output in submission.outputs {
      output.found.dead_ends.is_empty()
        and every ref in output.found.paths { result.writes.has(ref) or is_file(state, ref) }
    }
  }

  // What the builder has left out is no longer its own.
  claim if succeeds {
    every path, record in result.ledger.files { releases(state, submission, path, record) }
  }

  // A leftover does go once nothing refers to it, unless it's held, and isn't changed under someone
  // else's page.
  claim if succeeds {
    every path, record in result.ledger.files {
      if is_unreferenced(result.ledger, path)
          and not stays_loaded(state, result.writes, result.removals, path) {
        not record.owners.is_empty() or is_persons(state, path) or result.ledger.holds.has(path)
      }
    }
  }

  claim if succeeds {
    every path, output in submission.outputs {
      spares_users(state, submission.builder, path, output.digest)
    }
  }

  // A held file stays, and stays without an owner, so its hold still counts.
  claim if succeeds {
    every path, _ in state.ledger.holds {
      if stays_held(state, submission, path) {
        not result.removals.has(path)
          and not result.writes.has(path)
          and result.ledger.is_unowned(path)
      }
    }
  }

  // No file that's to get a hold is removed, and each that gets one was the publisher's to remove.
  claim if succeeds {
    every path in result.removals { not gets_hold(state, submission, path) }
  }

  claim if succeeds {
    every path in result.held {
      gets_hold(state, submission, path)
        and is_only_ours(state, submission.builder, path)
        and not submission.outputs.has(path)
        and not result.removals.has(path)
        and result.ledger.is_leftover(path)
    }
  }

  claim if succeeds {
    are_holds_after(state, submission, result.held, result.ledger.holds)
  }

  // A collision is always refused.
  claim if succeeds {
    every path, record in state.ledger.files {
      if is_in_the_way(path, submission) {
        every owner in record.owners { owner == submission.builder }
      }
    }
  }

  claim if succeeds {
    every path, output in submission.outputs {
      is_free_for(state, submission.builder, path, output.digest)
    }
  }

  // So is a person's file, link or folder where the other kind is needed, since whatever is in the
  // way has to be the publisher's to remove.
  claim if succeeds {
    every path, found in state.disk.entries {
      if found is :file(_) | :special and is_in_the_way(path, submission) {
        result.removals.has(path) and result.early.has(path)
      }
    }
  }

  claim if succeeds {
    every path, found in state.disk.entries {
      if found is :folder and is_folder_in_the_way(path, submission) {
        state.ledger.folders.has(path)
      }
    }
  }

  // A person's folder is never removed, nor taken for the publisher's, but each new one is.
  claim if succeeds {
    every path in result.new_folders { result.ledger.folders.has(path) }
  }

  claim if succeeds {
    every path in result.emptied_folders { state.ledger.folders.has(path) }
  }

  claim if succeeds {
    every path in result.ledger.folders {
      state.ledger.folders.has(path) or state.disk.entries.get(path) is not some(:folder)
    }
  }

  records = records_after(state, submission)
  writes = outputs_to_write(state, submission)
  cleared = Clearing.of(state, submission, records, writes)
  removals = cleared.removals
  prove every path, record in records {
    if record.owners.is_empty() and state.is_as_published(path) {
      is_only_ours(state, submission.builder, path) and not submission.outputs.has(path)
    }
  }

  prove every path in cleared.held {
    is_only_ours(state, submission.builder, path) and not submission.outputs.has(path)
  }

  prove every path, _ in state.ledger.holds {
    if stays_held(state, submission, path) {
      state.ledger.is_unowned(path)
        and is_file(state, path)
        and not submission.outputs.has(path)
        and cleared.all_holds.has(path)
    }
  }

  prove every path, _ in state.ledger.holds {
    if stays_held(state, submission, path) {
      records.get(path) is some(record) and record.owners.is_empty()
    }
  }

  prove every path in removals {
    is_only_ours(state, submission.builder, path) and not submission.outputs.has(path)
  }

  prove every path, record in records {
    if record.owners.is_empty() and not is_persons(state, path) { state.is_as_published(path) }
  }

  spec everything = records
  var kept = records
  kept.retain((path, _) => not removals.has(path))
  prove every user, using in everything { removals.has(user) or kept.get(user) == using }

  prove every path, record in kept {
    not record.owners.is_empty()
      or is_persons(state, path)
      or cleared.all_holds.has(path)
      or stays_loaded(state, writes, removals, path)
      or any _, using in kept { using.refs.has(path) }
  }

  prove every path, _ in state.ledger.holds {
    if stays_held(state, submission, path) {
      not removals.has(path)
        and not writes.has(path)
        and kept.get(path) is some(record)
        and record.owners.is_empty()
    }
  }

  prove every path in cleared.held {
    not removals.has(path) and kept.get(path)?.standing() == :leftover
  }

  prove every path in removals {
    every _, record in kept { not record.refs.has(path) }
  }

  prove every path, output in submission.outputs {
    records_output(kept.get(path), submission.builder, output)
  }

  prove every _, output in submission.outputs {
    every ref in output.refs() { not removals.has(ref) }
  }

  room = layout.make_room(state, submission, removals)
  found = conflicts.in_contents(state, submission)
    + conflicts.in_layout(state, kept, room.stuck)
    + conflicts.in_early_removal(state, room.early_files)
    + conflicts.in_refs(state, submission)
    + conflicts.in_found_refs(state, submission)
  if not found.is_empty() { fail Refused { conflicts: found } }

  prove every path, _ in submission.outputs { writes.has(path) or is_file(state, path) }
  prove every _, output in submission.outputs {
    every ref in output.declared { writes.has(ref) or is_file(state, ref) }
  }

  prove submission.allows_missing or conflicts.are_found_refs_there(state, submission)
  folders = Folders.after(state, writes, removals)
  Plan {
    writes,
    removals,
    held: cleared.held,
    new_folders: folders.new,
    emptied_folders: folders.emptied,
    early: room.early,
    ledger: Ledger {
      keepers: keepers(state, kept, removals.union(Set.of(writes))),
      files: kept,
      folders: folders.own,
      holds: cleared.all_holds,
    },
  }
}
