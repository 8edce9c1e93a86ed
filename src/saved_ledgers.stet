// The two ledgers that a publication saves, one before its steps and one after.
import ./holds
import ./ledger { Ledger, Unfinished }
import ./paths { SitePath }
import ./plan { Plan }
import ./submission { Submission }

// This is the plan's ledger, though its new holds may end later.
pub spec fn is_final(plan: Plan, saved: Ledger) -> Bool {
  identical(saved, Ledger { ..plan.ledger, holds: saved.holds }) and every path: SitePath {
    if plan.held.has(path) {
      saved.holds.get(path) is some(hold)
        and hold.unfinished_by is none
        and (if plan.ledger.holds.get(path) is some(planned) { planned.until <= hold.until })
    } else {
      saved.holds.get(path) == plan.ledger.holds.get(path)
    }
  }
}

// Returns the ledger to save before the first change. However far the publication then gets, the
// next one can tell its files and folders from a person's.
pub fn interim(plan: Plan, before: Ledger, submission: Submission) -> Ledger {
  claim identical(result.files, before.files)
  claim every path: SitePath {
    result.folders.has(path) == (before.folders.has(path) or plan.ledger.folders.has(path))
  }

  claim result.unfinished is some(unfinished) and every path: SitePath {
    is_new = submission.outputs.has(path) and before.files.get(path) != plan.ledger.files.get(path)
    unfinished.incoming.get(path) == if is_new { plan.ledger.files.get(path) } else { none }
  }

  claim every path: SitePath {
    result.holds.get(path)?.until
      == if plan.held.has(path) {
        plan.ledger.holds.get(path)?.until
      } else {
        before.holds.get(path)?.until
      }
  }

  incoming = plan.ledger.files.filter((path, record) => {
    submission.outputs.has(path) and before.files.get(path) != record
  })

  Ledger {
    ..before,
    folders: before.folders.union(plan.ledger.folders),
    holds: holds.interim(before.holds, plan.ledger.holds, plan.held, submission),
    unfinished: Unfinished { builder: submission.builder, incoming },
  }
}

// Returns the ledger to save after the last step. The new holds run from then, since a page may
// only just have been replaced.
pub fn final(plan: Plan, submission: Submission, now: Moment) -> Ledger {
  claim is_final(plan, result)
  claim every path in plan.held {
    result.holds.get(path) is some(hold) and hold.until >= submission.end_of_grace(now)
  }

  Ledger {
    ..plan.ledger,
    holds: holds.extended(plan.ledger.holds, plan.held, submission.end_of_grace(now)),
  }
}
