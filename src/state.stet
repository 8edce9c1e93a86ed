// A site as a publication finds it: what the ledger says, beside what the disk holds.
import ./ledger { Builder, Ledger, Record }
import ./paths { SitePath }
import ./survey { Survey }

pub data State { ledger: Ledger = Ledger {}, disk: Survey = Survey {} }

// Whether the file at this path is one that the publisher wrote, and that nobody has changed since.
// No other file may be replaced or removed.
pub fn State.is_as_published(self, path: SitePath) -> Bool {
  record = @ledger.files.get(path) else return false
  not record.is_by_hand and @disk.at(path) == :file(record.digest)
}

pub fn State.other_owners(self, path: SitePath, builder: Builder) -> List<Builder> {
  record = @ledger.files.get(path) else return []
  record.owners.filter(owner => owner != builder)
}

// Returns, for each path that's referred to, the files in the site that refer to it.
pub fn State.users(self) -> Map<SitePath, List<SitePath>> {
  claim every user, record in @ledger.files {
    if @disk.has_file(user) {
      every ref in record.refs { result.get(ref) is some(users) and users.has(user) }
    }
  }

  @ledger.users_among(@ledger.files.keys().filter(path => @disk.has_file(path)))
}

// Works out how far an interrupted publication got. Nothing has to be undone or finished for it,
// since each of its steps left a working site. The survey must have read the incoming files.
pub fn State.settle(edit self) {
  unfinished = @ledger.unfinished else return
  for path, incoming in unfinished.incoming {
    :file(found) = @disk.at(path) else continue
    if found == incoming.digest {
      @ledger.files[path] = incoming
    } else if edit @ledger.files.get(path) is some(record) {
      // A person may have edited either version, so both versions' assets have to stay.
      if found != record.digest { record.refs = Set.of(record.refs + incoming.refs).keys() }
    } else {
      @ledger.files[path] = Record { ..incoming, owners: [], is_by_hand: true }
    }
  }
}
