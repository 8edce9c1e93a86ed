// What the next run makes of a publication that was interrupted. This is only for the prover.
import ./paths { SitePath }
import ./plan { Plan, decide }
import ./rules {
  hold_of, stays_held, is_file, is_persons, keeps_declared, keeps_others, marks_persons,
  records_output,
}
import ./saved_ledgers
import ./state { State }
import ./submission { Submission }

// `before` is the site that the publication found, and `after` is what the next run finds. Nothing
// is assumed of the disk in `after`, so this covers a crash at any step, and any changes by hand.
// Nor is anything assumed of `before`, so it covers a crash during recovery too.
pub proof fn a_crash_harms_nobody(before: State, submission: Submission, plan: Plan, after: State) {
  require decide(before, submission) returns decided and identical(decided, plan)
  require identical(
    after,
    State.settled(saved_ledgers.interim(plan, before.ledger, submission), after.disk),
  )

  // Other builders keep their files and their references.
  claim every path, record in before.ledger.files {
    keeps_others(record, after.ledger.files.get(path), submission.builder)
  }

  // An output that's in the site is the builder's, with its references and those that it inherits,
  // and is a person's only if it was before.
  claim every path, output in submission.outputs {
    if after.disk.at(path) == :file(output.digest) {
      records_output(after.ledger.files.get(path), submission.builder, output)
        and keeps_declared(
          before,
          submission.builder,
          path,
          output.digest,
          after.ledger.files.get(path),
        )
        and marks_persons(before, path, after.ledger.files.get(path))
    }
  }

  // Any other published file keeps its owners or whoever left it, its references and its mark.
  claim every path, record in before.ledger.files {
    has_arrived(after, submission, path)
      or (after.ledger.files.get(path) is some(kept)
        and kept.owners == record.owners
        and kept.left_by == record.left_by
        and kept.inherited_refs == record.inherited_refs
        and kept.digest == record.digest
        and kept.is_by_hand == record.is_by_hand
        and every ref in record.refs { kept.refs.has(ref) })
  }

  // A file that's neither an output nor as it was published is a person's. It may be an output that
  // they've edited, so it keeps that output's assets.
  claim every path: SitePath {
    if is_persons(State { ledger: before.ledger, disk: after.disk }, path)
        and not has_arrived(after, submission, path) {
      is_persons(after, path)
    }
  }

  claim every path, output in submission.outputs {
    if is_file(after, path)
        and not (before.ledger.files.get(path) is some(record)
          and after.disk.at(path) == :file(record.digest)) {
      after.ledger.files.get(path) is some(kept)
        and every ref in output.refs() { kept.refs.has(ref) }
    }
  }

  // A hold that was to last does, and a leftover that was to get one has it.
  claim every path, hold in before.ledger.holds {
    if stays_held(before, submission, path) {
      hold_of(after.ledger, path) is some(kept) and kept.until >= hold.until
    }
  }

  claim every path in plan.held {
    if before.ledger.is_unowned(path) {
      hold_of(after.ledger, path) is some(hold)
        and hold.until >= submission.end_of_grace(before.disk.time)
    }
  }

  // The publisher's folders stay its own, with those that it was making, and it gains none that a
  // person had made.
  claim every path in before.ledger.folders { after.ledger.folders.has(path) }
  claim every path in plan.new_folders { after.ledger.folders.has(path) }
  claim every path in after.ledger.folders {
    before.ledger.folders.has(path) or before.disk.entries.get(path) is not some(:folder)
  }
}

// An output has this path, and the site has its contents there.
spec fn has_arrived(state: State, submission: Submission, path: SitePath) -> Bool {
  submission.outputs.get(path) is some(output) and state.disk.at(path) == :file(output.digest)
}
