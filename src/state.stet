// A site as a publication finds it: what the ledger says, beside what the disk holds.
import ./ledger { Builder, Ledger, Record, graph_of }
import ./paths { SitePath }
import ./ref_graph { RefGraph }
import ./survey { Found, Survey }

pub data State { ledger: Ledger = Ledger {}, disk: Survey = Survey {} }

// Whether the file at this path is one that the publisher wrote, and that nobody has changed since.
// No other file may be replaced or removed.
pub fn State.is_as_published(self, path: SitePath) -> Bool {
  record = @ledger.files.get(path) else return false
  not record.is_by_hand and @disk.at(path) == :file(record.digest)
}

pub fn State.other_owners(self, path: SitePath, builder: Builder) -> List<Builder> {
  record = @ledger.files.get(path) else return []
  record.owners.filter(owner => owner != builder)
}

// What the site's pages and stylesheets were seen to load. That counts beside the ledger's word.
pub fn State.loads(self) -> read RefGraph { @disk.pages.loads }

pub fn State.refs_of(self, path: SitePath) -> List<SitePath> {
  claim every ref: SitePath {
    result.has(ref) == (@ledger.refs_of(path).has(ref) or @disk.pages.loads.refs_of(path).has(ref))
  }

  @ledger.refs_of(path) + @loads().refs_of(path)
}

// The users are these files of the ledger, and all the pages that were read.
fn State.users_among(self, recorded: [SitePath]) -> Map<SitePath, List<SitePath>> {
  claim every user in recorded {
    every ref in @ledger.refs_of(user) { result.get(ref) is some(users) and users.has(user) }
  }

  claim every user, refs in @loads().refs {
    every ref in refs { result.get(ref) is some(users) and users.has(user) }
  }

  files = graph_of(@ledger.files, Set.of(recorded)).union(@loads())
  files.users_among(files.refs.keys())
}

// Returns, for each path that's referred to, the files that keep it. A builder's file keeps its
// assets even while it's gone, since that builder will restore it.
pub fn State.users(self) -> Map<SitePath, List<SitePath>> {
  claim every user, record in @ledger.files {
    if @disk.has_file(user) or not record.owners.is_empty() {
      every ref in record.refs { result.get(ref) is some(users) and users.has(user) }
    }
  }

  claim every user, refs in @loads().refs {
    every ref in refs { result.get(ref) is some(users) and users.has(user) }
  }

  @users_among(@ledger.files.keys().filter(path => {
    @disk.has_file(path) or not @ledger.files[path].owners.is_empty()
  }))
}

// Like `users`, but only those that a visitor can fetch now.
pub fn State.live_users(self) -> Map<SitePath, List<SitePath>> {
  claim every user, record in @ledger.files {
    if @disk.has_file(user) {
      every ref in record.refs { result.get(ref) is some(users) and users.has(user) }
    }
  }

  claim every user, refs in @loads().refs {
    every ref in refs { result.get(ref) is some(users) and users.has(user) }
  }

  @users_among(@ledger.files.keys().filter(path => @disk.has_file(path)))
}

// Whether `after` is the right record for a path, given its record and the incoming one, and what's
// there now.
pub spec fn is_settled(before: Record?, incoming: Record?, found: Found, after: Record?) -> Bool {
  some(next) = incoming else return after == before
  :file(digest) = found else return after == before
  if digest == next.digest { return after == incoming }
  some(record) = after else return false
  some(last) =
    before else return record.is_by_hand and record.owners == [] and record.refs == next.refs
  if digest == last.digest { return after == before }
  record == Record { ..last, refs: record.refs }
    and every ref in last.refs { record.refs.has(ref) }
    and every ref in next.refs { record.refs.has(ref) }
}

// Works out how far an interrupted publication got. Nothing has to be undone or finished for it,
// since each of its steps left a working site. The survey must have read the incoming files.
pub fn State.settled(saved: Ledger, take disk: Survey) -> State {
  claim identical(result.disk, old disk) and identical(result.ledger.folders, saved.folders)
  claim identical(result.ledger.holds, saved.holds)
  claim if saved.unfinished is none { identical(result.ledger, saved) }
  claim if saved.unfinished is some(unfinished) {
    every path: SitePath {
      is_settled(
        saved.files.get(path),
        unfinished.incoming.get(path),
        result.disk.at(path),
        result.ledger.files.get(path),
      )
    }
  }

  unfinished = saved.unfinished else return State { ledger: saved, disk }
  var files = copy saved.files
  for path, incoming in unfinished.incoming {
    invariant every other: SitePath {
      if _rest.has(other) {
        files.get(other) == saved.files.get(other)
      } else {
        is_settled(
          saved.files.get(other),
          unfinished.incoming.get(other),
          disk.at(other),
          files.get(other),
        )
      }
    }

    :file(found) = disk.at(path) else continue
    if found == incoming.digest {
      files[path] = incoming
    } else if edit files.get(path) is some(record) {
      // A person may have edited either version, so both versions' assets have to stay.
      if found != record.digest { record.refs = Set.of(record.refs + incoming.refs).keys() }
    } else {
      files[path] = Record { ..incoming, owners: [], is_by_hand: true }
    }
  }

  State { ledger: Ledger { ..saved, files }, disk }
}
