// Which leftovers a publication removes, and which it holds. Throughout, `records` are those from
// `ownership.records_after`, and `writes` are the outputs that aren't in the site yet.
import ./holds { gets_hold }
import ./ledger { Holds, Records }
import ./outlook
import ./paths { SitePath }
import ./rules { are_holds_after, stays_held, stays_loaded }
import ./state { State }
import ./submission { Submission }

pub data Clearing {
  removals: Set<SitePath>,
  // The files that get a hold in place of being removed, sorted.
  held: List<SitePath>,
  // The holds that last, and a new one for each of `held`.
  all_holds: Holds,
}

// No builder owns this file, and it's as the publisher wrote it.
pub spec fn is_clearable(state: State, records: Records, path: SitePath) -> Bool {
  records.get(path) is some(record) and record.owners.is_empty() and state.is_as_published(path)
}

// Even once the files in `going` have gone, one that stays loads this path or records a reference.
pub spec fn stays_in_use(
  state: State,
  records: Records,
  writes: [SitePath],
  going: Set<SitePath>,
  path: SitePath,
) -> Bool {
  stays_loaded(state, writes, going, path)
    or any user, using in records { not going.has(user) and using.refs.has(path) }
}

// Removing all of these files takes nothing from one that stays.
pub spec fn can_all_go(
  state: State,
  records: Records,
  writes: [SitePath],
  going: Set<SitePath>,
) -> Bool {
  every path in going { not stays_in_use(state, records, writes, going, path) }
}

// Returns those of the candidates that no other file leads to, even through candidates. Those that
// only refer to each other go together.
fn unneeded(
  state: State,
  records: Records,
  writes: [SitePath],
  candidates: Set<SitePath>,
) -> Set<SitePath> {
  proved require every path in candidates { records.has(path) }

  claim every path in result { candidates.has(path) }
  claim can_all_go(state, records, writes, result)
  claim every path in candidates {
    result.has(path) or stays_in_use(state, records, writes, result, path)
  }

  files = outlook.keeping(state, records, writes)
  staying = files.refs.keys().filter(path => not candidates.has(path))
  needed = files.reached_from(staying)
  prove every path, _ in files.refs { needed.has(path) or candidates.has(path) }
  prove every user, using in records {
    if needed.has(user) {
      every ref in using.refs { needed.has(ref) }
    }
  }

  prove every user, refs in state.loads().refs {
    if needed.has(user) and not writes.has(user) {
      every ref in refs { needed.has(ref) }
    }
  }

  prove every path in needed {
    staying.has(path)
      or (any user, using in records { needed.has(user) and using.refs.has(path) })
      or any user, refs in state.loads().refs {
        needed.has(user) and not writes.has(user) and refs.has(path)
      }
  }

  going = candidates.difference(needed)
  prove every path in needed { not going.has(path) }
  prove every path in candidates { not staying.has(path) }
  going
}

// Returns the leftovers that would go if there were no grace: those that no builder's file, no
// person's and no held one leads to.
pub fn due_to_go(
  state: State,
  submission: Submission,
  records: Records,
  writes: [SitePath],
) -> Set<SitePath> {
  claim every path in result { is_clearable(state, records, path) }
  claim can_all_go(state, records, writes, result)
  claim every path, _ in records {
    if is_clearable(state, records, path) and not result.has(path) {
      stays_held(state, submission, path) or stays_in_use(state, records, writes, result, path)
    }
  }

  lasting = holds.lasting(state, submission)
  leftovers = records.keys().filter(path => {
    records[path].owners.is_empty()
      and state.is_as_published(path)
      and not (lasting.has(path) and holds.is_final(state, submission.builder, path))
  })

  unneeded(state, records, writes, Set.of(leftovers))
}

// Returns those of the due files that still go. A file that has just been held keeps what it refers
// to, even a page.
fn unheld(
  state: State,
  records: Records,
  writes: [SitePath],
  due: Set<SitePath>,
  all_holds: Holds,
) -> Set<SitePath> {
  proved require every path in due { records.has(path) }
  proved require can_all_go(state, records, writes, due)

  claim every path in result { due.has(path) and not all_holds.has(path) }
  claim can_all_go(state, records, writes, result)
  claim every path in due {
    result.has(path) or all_holds.has(path) or stays_in_use(state, records, writes, result, path)
  }

  if not due.any(path => all_holds.has(path)) { return due }
  unneeded(state, records, writes, due.filter(path => not all_holds.has(path)))
}

pub fn Clearing.of(
  state: State,
  submission: Submission,
  records: Records,
  writes: [SitePath],
) -> Clearing {
  claim every path in result.removals { is_clearable(state, records, path) }
  claim every path in result.held { is_clearable(state, records, path) }
  claim if due_to_go(state, submission, records, writes).is_empty() { result.removals.is_empty() }
  claim can_all_go(state, records, writes, result.removals)
  claim every path, _ in records {
    if is_clearable(state, records, path) and not result.removals.has(path) {
      result.all_holds.has(path) or stays_in_use(state, records, writes, result.removals, path)
    }
  }

  claim every path in result.removals {
    not result.all_holds.has(path) and not gets_hold(state, submission, path)
  }

  claim every path in result.held { gets_hold(state, submission, path) }
  claim are_holds_after(state, submission, result.held, result.all_holds)

  due = due_to_go(state, submission, records, writes)
  held = holds.granted(state, submission, due)
  end = submission.end_of_grace(state.disk.time)
  all_holds = holds.extended(holds.lasting(state, submission), held, end)
  removals = unheld(state, records, writes, due, all_holds)
  prove every path: SitePath {
    if stays_loaded(state, writes, due, path) { stays_loaded(state, writes, removals, path) }
  }

  Clearing { removals, held, all_holds }
}

// Returns the records of the files that aren't removed.
pub fn Clearing.kept_of(self, take records: Records) -> Records {
  claim every path: SitePath {
    result.get(path) == if @removals.has(path) { none } else { (old records).get(path) }
  }

  records.retain((path, _) => not @removals.has(path))
  records
}

// Returns, for each leftover that only a page's contents show to be in use, one such page. It's not
// another leftover, since those may only be keeping each other.
pub fn keepers(state: State, kept: Records, changing: Set<SitePath>) -> Set<SitePath> {
  var first_users = Map<SitePath, SitePath>()
  for user, refs in state.loads().refs {
    if changing.has(user) or kept.get(user)?.standing() == :leftover { continue }
    recorded = Set.of(kept.get(user)?.refs else [])
    for ref in refs {
      if kept.get(ref) is some(record) and record.owners.is_empty() and not recorded.has(ref) {
        _ = first_users.get_or_insert(ref, user)
      }
    }
  }

  Set.of(first_users.values())
}
