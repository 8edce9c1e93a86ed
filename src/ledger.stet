// The publisher's memory of a site: what was published at each path, and by whom.
import json { Json }
import ./paths { SitePath }

pub type Builder = Text where not it.is_empty(), "can't be empty"

// The SHA-256 of a file's contents, in hex.
pub type Digest = Text

pub data Record {
  digest: Digest,
  // The builders whose latest output has this file.
  owners: List<Builder>,
  // The last owner of a file that has none now.
  left_by: Builder? = none,
  // The paths that these contents refer to. They count for as long as the file stays.
  refs: List<SitePath> = [],
  // Those of the references that another builder may have declared, so no owner can take them back.
  inherited_refs: List<SitePath> = [],
  // A person put these contents here before any builder did, so builders only ever share them.
  is_by_hand: Bool = false,
}

// A publication that has begun. Each incoming record counts once its contents are in the site.
pub data Unfinished { builder: Builder, incoming: Map<SitePath, Record> }

pub data Ledger {
  files: Map<SitePath, Record> = Map(),
  // The folders that the publisher made. It never removes any other.
  folders: Set<SitePath> = Set(),
  unfinished: Unfinished? = none,
}

pub Ledger is Json { is_saved = true }
pub Record is Json { omits_defaults = true }

pub fn Ledger.refs_of(self, path: SitePath) -> List<SitePath> {
  if @files.get(path) is some(record) { record.refs } else { [] }
}

// Returns, for each path that any of these files refers to, those of them that do.
pub fn Ledger.users_among(self, files: [SitePath]) -> Map<SitePath, List<SitePath>> {
  claim every user in files {
    every ref in @refs_of(user) { result.get(ref) is some(users) and users.has(user) }
  }

  claim every ref, users in result {
    every user in users { files.has(user) and @refs_of(user).has(ref) }
  }

  var users = Map<SitePath, List<SitePath>>()
  for path in files {
    for ref in @refs_of(path) { users.get_or_insert(ref, []).push(path) }
  }

  users
}

pub fn Ledger.encode(self) -> Text { json.pretty(json.encode(self)) + "\n" }

pub fn decode(saved: [u8]) -> Ledger { json.decode_saved<Ledger>(saved) }
