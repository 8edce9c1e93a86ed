// The publisher's memory of a site: what was published at each path, and by whom.
import json { Json }
import ./paths { SitePath }
import ./ref_graph { RefGraph }

pub type Builder = Text where not it.is_empty(), "can't be empty"

// The SHA-256 of a file's contents, in hex.
pub type Digest = Text

pub data Record {
  digest: Digest,
  // The builders whose latest output has this file.
  owners: List<Builder>,
  // The last owner of a file that has none now.
  left_by: Builder? = none,
  // The paths that these contents refer to. They count for as long as the file stays.
  refs: List<SitePath> = [],
  // Those of the references that another builder may have declared, so no owner can take them back.
  inherited_refs: List<SitePath> = [],
  // A person put these contents here before any builder did, so builders only ever share them.
  is_by_hand: Bool = false,
}

pub type Records = Map<SitePath, Record>

// Why a file is in the ledger.
pub type Standing =
  | owned     // It's in some builder's latest output.
  | leftover  // The publisher wrote it, and no builder owns it any longer.
  | unshared  // It's a person's that was once shared, and is only listed for its references.

pub fn Record.standing(self) -> Standing {
  if not @owners.is_empty() { :owned } else if @is_by_hand { :unshared } else { :leftover }
}

// A leftover's grace period. It stays that long, even if nothing refers to it.
pub data Hold {
  until: Moment,
  // A builder who was interrupted while giving or cancelling it. The file may have been in use
  // since, so that builder's next publication may give it a full hold.
  unfinished_by: Builder? = none,
}

pub type Holds = Map<SitePath, Hold>

// A publication that has begun. Each incoming record counts once its contents are in the site.
pub data Unfinished { builder: Builder, incoming: Map<SitePath, Record> }

pub data Ledger {
  files: Map<SitePath, Record> = Map(),
  // The folders that the publisher made. It never removes any other.
  folders: Set<SitePath> = Set(),
  unfinished: Unfinished? = none,
  // Pages that were last seen to load a leftover. They protect nothing by being listed, but reading
  // them first usually shows that nothing can go, which saves a search of the whole site.
  keepers: Set<SitePath> = Set(),
  // A hold that has run out is listed until the next publication, which mustn't give it again.
  holds: Holds = Map(),
}

pub Ledger is Json {
  is_saved = true
  omits_defaults = true
}

pub Record is Json { omits_defaults = true }

pub fn Ledger.refs_of(self, path: SitePath) -> List<SitePath> {
  if @files.get(path) is some(record) { record.refs } else { [] }
}

// Whether the publisher wrote this file and no builder owns it any longer. It may have been edited.
pub fn Ledger.is_leftover(self, path: SitePath) -> Bool {
  @files.get(path)?.standing() == :leftover
}

// Whether the publisher wrote this file, or a builder shares it. Any other is a person's alone.
pub fn Ledger.is_published(self, path: SitePath) -> Bool {
  @files.get(path)?.standing() is some(:owned | :leftover)
}

// Whether this is a leftover, or a person's file that's no longer shared.
pub fn Ledger.is_unowned(self, path: SitePath) -> Bool {
  @files.get(path) is some(record) and record.owners.is_empty()
}

// After a crash, a hold may be listed for a file that has an owner. That one doesn't count.
pub fn Ledger.hold_on(self, path: SitePath) -> Hold? {
  if @is_unowned(path) { @holds.get(path) } else { none }
}

// Returns the references of those of the records that are wanted.
pub fn graph_of(records: Records, wanted: Set<SitePath>) -> RefGraph {
  claim every path: SitePath {
    result.refs.get(path) == if wanted.has(path) { records.get(path)?.refs } else { none }
  }

  var refs = Map<SitePath, List<SitePath>>()
  for path, record in records {
    if wanted.has(path) { refs[path] = record.refs }
  }

  RefGraph { refs }
}

pub fn Ledger.encode(self) -> Text { json.pretty(json.encode(self)) + "\n" }

pub fn decode(saved: [u8]) -> Ledger { json.decode_saved<Ledger>(saved) }
