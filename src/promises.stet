// What's true of every plan that `plan.decide` returns. This is only for the prover.
import ./holds { gets_hold }
import ./plan { Plan }
import ./rules {
  is_file, is_folder_in_the_way, is_free_for, is_in_the_way, is_only_ours, is_persons,
  is_unreferenced, keeps_declared, keeps_others, keeps_record, marks_persons, records_output,
  releases, spares_users, stays_held, stays_loaded,
}
import ./state { State }
import ./submission { Submission }

// Nothing is removed or overwritten that's another builder's or a person's.
pub spec fn touches_only_ours(state: State, submission: Submission, plan: Plan) -> Bool {
  (every path in plan.removals {
    is_only_ours(state, submission.builder, path) and not submission.outputs.has(path)
  })
    and every path in plan.writes {
      if state.disk.entries.get(path) is some(:file(_)) {
        is_only_ours(state, submission.builder, path)
      }
    }
}

// Other builders keep their files and their references, and any other file that stays keeps its
// references and its mark.
pub spec fn keeps_records(state: State, submission: Submission, plan: Plan) -> Bool {
  (every path, before in state.ledger.files {
    keeps_others(before, plan.ledger.files.get(path), submission.builder)
  })
    and every path, _ in state.ledger.files {
      plan.removals.has(path) or keeps_record(state, submission, path, plan.ledger.files.get(path))
    }
}

// This builder's files and references are all recorded, and what it has left out is no longer its
// own.
pub spec fn records_outputs(state: State, submission: Submission, plan: Plan) -> Bool {
  (every path, output in submission.outputs {
    records_output(plan.ledger.files.get(path), submission.builder, output)
  }) and every path, record in plan.ledger.files { releases(state, submission, path, record) }
}

// No builder can cancel a reference that another has declared, now or in a later publication.
pub spec fn keeps_declared_refs(state: State, submission: Submission, plan: Plan) -> Bool {
  every path, output in submission.outputs {
    keeps_declared(state, submission.builder, path, output.digest, plan.ledger.files.get(path))
  }
}

// A person's file stays theirs when a builder shares it, and no other file becomes a person's.
pub spec fn marks_persons_files(state: State, submission: Submission, plan: Plan) -> Bool {
  every path, _ in submission.outputs { marks_persons(state, path, plan.ledger.files.get(path)) }
}

// Nothing that's removed is referred to by a file that stays.
pub spec fn removes_nothing_in_use(state: State, submission: Submission, plan: Plan) -> Bool {
  (every path in plan.removals { is_unreferenced(plan.ledger, path) })
    and (every path in plan.removals { not stays_loaded(state, plan.writes, plan.removals, path) })
    and every _, output in submission.outputs {
      every ref in output.refs() { not plan.removals.has(ref) }
    }
}

// A file that goes before anything is installed takes all of its users with it.
pub spec fn takes_users_early(state: State, plan: Plan) -> Bool {
  (every user, record in state.ledger.files {
    if is_file(state, user) and any ref in record.refs { plan.goes_early(ref) } {
      plan.goes_early(user)
    }
  })
    and every user, refs in state.loads().refs {
      if any ref in refs { plan.goes_early(ref) } { plan.goes_early(user) }
    }
}

// Just the outputs that aren't there yet are written.
pub spec fn writes_what_differs(state: State, submission: Submission, plan: Plan) -> Bool {
  (every path in plan.writes { submission.outputs.has(path) })
    and every path, output in submission.outputs {
      plan.writes.has(path) == (state.disk.at(path) != :file(output.digest))
    }
}

// Each reference leads to a file that's there afterwards, unless it was only found and may be
// missing.
pub spec fn has_what_outputs_need(state: State, submission: Submission, plan: Plan) -> Bool {
  (every _, output in submission.outputs {
    every ref in output.declared { plan.writes.has(ref) or is_file(state, ref) }
  })
    and if not submission.allows_missing {
      every _, output in submission.outputs {
        output.found.dead_ends.is_empty()
          and every ref in output.found.paths { plan.writes.has(ref) or is_file(state, ref) }
      }
    }
}

// A leftover does go once nothing refers to it, unless it's held.
pub spec fn clears_unused_leftovers(state: State, plan: Plan) -> Bool {
  every path, record in plan.ledger.files {
    if is_unreferenced(plan.ledger, path)
        and not stays_loaded(state, plan.writes, plan.removals, path) {
      not record.owners.is_empty() or is_persons(state, path) or plan.ledger.holds.has(path)
    }
  }
}

// No leftover is changed under someone else's page.
pub spec fn spares_leftovers_users(state: State, submission: Submission) -> Bool {
  every path, output in submission.outputs {
    spares_users(state, submission.builder, path, output.digest)
  }
}

// A held file stays, and stays without an owner, so its hold still counts.
pub spec fn keeps_held_files(state: State, submission: Submission, plan: Plan) -> Bool {
  every path, _ in state.ledger.holds {
    if stays_held(state, submission, path) {
      not plan.removals.has(path) and not plan.writes.has(path) and plan.ledger.is_unowned(path)
    }
  }
}

// No file that's to get a hold is removed, and each that gets one was the publisher's to remove.
pub spec fn gives_holds(state: State, submission: Submission, plan: Plan) -> Bool {
  (every path in plan.removals { not gets_hold(state, submission, path) })
    and every path in plan.held {
      gets_hold(state, submission, path)
        and is_only_ours(state, submission.builder, path)
        and not submission.outputs.has(path)
        and not plan.removals.has(path)
        and plan.ledger.is_leftover(path)
    }
}

// No output collides with another builder's file, or with a person's file, link or folder. Whatever
// is in an output's way is the publisher's to remove.
pub spec fn collides_with_nothing(state: State, submission: Submission, plan: Plan) -> Bool {
  (every path, record in state.ledger.files {
    if is_in_the_way(path, submission) {
      every owner in record.owners { owner == submission.builder }
    }
  })
    and (every path, output in submission.outputs {
      is_free_for(state, submission.builder, path, output.digest)
    })
    and (every path, found in state.disk.entries {
      if found is :file(_) | :special and is_in_the_way(path, submission) {
        plan.removals.has(path) and plan.early.has(path)
      }
    })
    and every path, found in state.disk.entries {
      if found is :folder and is_folder_in_the_way(path, submission) {
        state.ledger.folders.has(path)
      }
    }
}

// A person's folder is never removed, nor taken for the publisher's, but each new one is.
pub spec fn spares_persons_folders(state: State, plan: Plan) -> Bool {
  (every path in plan.new_folders { plan.ledger.folders.has(path) })
    and (every path in plan.emptied_folders { state.ledger.folders.has(path) })
    and every path in plan.ledger.folders {
      state.ledger.folders.has(path) or state.disk.entries.get(path) is not some(:folder)
    }
}
