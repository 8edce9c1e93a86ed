// Decides what a publication changes, without touching the disk.
import ./clearing { Clearing, due_to_go, is_clearable, keepers }
import ./conflicts { Refused }
import ./folders { Folders }
import ./layout
import ./ledger { Ledger }
import ./ownership { records_after }
import ./paths { SitePath }
import ./promises
import ./rules { are_holds_after, is_file, is_only_ours, is_persons, stays_loaded }
import ./state { State }
import ./submission { Submission }

pub data Plan {
  // The outputs whose contents aren't in the site yet.
  writes: List<SitePath>,
  // The files that nobody owns or needs any longer.
  removals: Set<SitePath>,
  // The files that get a hold in place of being removed, sorted.
  held: List<SitePath>,
  // Both of these are sorted, so a folder comes before those inside it.
  new_folders: List<SitePath>,
  emptied_folders: List<SitePath>,
  // Those of the removals and the emptied folders that have to go before the writes.
  early: Set<SitePath>,
  // The ledger as it will be afterwards.
  ledger: Ledger,
}

pub spec fn Plan.goes_early(self, path: SitePath) -> Bool {
  @removals.has(path) and @early.has(path)
}

pub fn outputs_to_write(state: State, submission: Submission) -> List<SitePath> {
  claim every path in result { submission.outputs.has(path) }
  claim every path, output in submission.outputs {
    result.has(path) == (state.disk.at(path) != :file(output.digest))
  }

  submission.outputs.keys().filter(path => {
    state.disk.at(path) != :file(submission.outputs[path].digest)
  })
}

// Whether a page that hasn't been read could stand in this publication's way. More pages can only
// save a file from going, or stop another builder's leftover from being changed.
pub fn needs_search(state: State, submission: Submission) -> Bool {
  writes = outputs_to_write(state, submission)
  records = records_after(state, submission)
  writes.any(path => {
    state.ledger.files.get(path)?.left_by is some(left_by) and left_by != submission.builder
  }) or not due_to_go(state, submission, records, writes).is_empty()
}

pub fn decide(state: State, submission: Submission) -> Plan {
  claim if succeeds { promises.touches_only_ours(state, submission, result) }
  claim if succeeds { promises.keeps_records(state, submission, result) }
  claim if succeeds { promises.records_outputs(state, submission, result) }
  claim if succeeds { promises.keeps_declared_refs(state, submission, result) }
  claim if succeeds { promises.marks_persons_files(state, submission, result) }
  claim if succeeds { promises.removes_nothing_in_use(state, submission, result) }
  claim if succeeds { promises.takes_users_early(state, result) }
  claim if succeeds { promises.writes_what_differs(state, submission, result) }
  claim if succeeds { promises.has_what_outputs_need(state, submission, result) }
  claim if succeeds { promises.clears_unused_leftovers(state, result) }
  claim if succeeds { promises.spares_leftovers_users(state, submission) }
  claim if succeeds { promises.keeps_held_files(state, submission, result) }
  claim if succeeds { promises.gives_holds(state, submission, result) }
  claim if succeeds {
    are_holds_after(state, submission, result.held, result.ledger.holds)
  }

  claim if succeeds { promises.collides_with_nothing(state, submission, result) }
  claim if succeeds { promises.spares_persons_folders(state, result) }

  // Nothing is removed, and no other builder's leftover is changed, without a search of the site.
  claim if succeeds and not needs_search(state, submission) {
    result.removals.is_empty() and every path in result.writes {
      if state.ledger.files.get(path) is some(record) and record.left_by is some(left_by) {
        left_by == submission.builder
      }
    }
  }

  records = records_after(state, submission)
  writes = outputs_to_write(state, submission)
  cleared = Clearing.of(state, submission, records, writes)
  removals = cleared.removals
  prove every path, _ in records {
    if is_clearable(state, records, path) {
      is_only_ours(state, submission.builder, path) and not submission.outputs.has(path)
    }
  }

  prove every path: SitePath {
    if removals.has(path) or cleared.held.has(path) {
      is_only_ours(state, submission.builder, path) and not submission.outputs.has(path)
    }
  }

  spec everything = records
  kept = cleared.kept_of(records)
  prove every user, using in everything { removals.has(user) or kept.get(user) == using }
  prove every path, record in kept {
    not record.owners.is_empty()
      or is_persons(state, path)
      or cleared.all_holds.has(path)
      or stays_loaded(state, writes, removals, path)
      or any _, using in kept { using.refs.has(path) }
  }

  prove every path in removals {
    every _, record in kept { not record.refs.has(path) }
  }

  room = layout.make_room(state, submission, removals)
  found = conflicts.all(state, submission, kept, room)
  if not found.is_empty() { fail Refused { conflicts: found } }

  prove every path, _ in submission.outputs { writes.has(path) or is_file(state, path) }
  prove submission.allows_missing or conflicts.are_found_refs_there(state, submission)
  folders = Folders.after(state, writes, removals)
  Plan {
    writes,
    removals,
    held: cleared.held,
    new_folders: folders.new,
    emptied_folders: folders.emptied,
    early: room.early,
    ledger: Ledger {
      keepers: keepers(state, kept, removals.union(Set.of(writes))),
      files: kept,
      folders: folders.own,
      holds: cleared.all_holds,
    },
  }
}
