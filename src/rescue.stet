// Keeps what a person wrote, if an interrupted publication has left it in the staging folder.
import io
import json
import ./contents
import ./journal { Journal, Slot, journal_file, staging_folder }
import ./ledger { Digest, Ledger }
import ./messages { complain }
import ./paths { SitePath, folders_above, state_folder }

const rescued_folder = "{state_folder}/rescued"

// Whether this is a regular file with one of these contents, which nobody is writing. One that
// can't be read may be anything.
fn holds(site: io.Folder, place: Str, digests: [Digest]) -> Bool {
  {
    site.stat(place)?.kind is some(:file)
      and digests.has(contents.digest(site, place))
      and site.is_open_for_writing(place) != true
  } catch e {
    if e.reason is not :denied | :changed | :link { fail e }
    false
  }
}

fn only_one(paths: [SitePath]) -> SitePath {
  if paths is [path] { path } else { "unknown" }
}

// Works out a slot from the ledger, for an entry that no journal lists. It's none for a draft.
fn guess_slot(site: io.Folder, ledger: Ledger, entry: io.Entry) -> Slot? {
  place = "{staging_folder}/{entry.name}"
  incoming = ledger.unfinished?.incoming else Map()
  if entry.name.starts_with("removed") {
    gone = ledger.files.filter((path, record) => {
      not holds(site, path, [record.digest, incoming.get(path)?.digest else record.digest])
    })

    return Slot { place, path: only_one(gone.keys()), digests: gone.map((_, it) => it.digest) }
  }

  // Files are only swapped in under an interim ledger.
  if ledger.unfinished is none and entry.stat.kind is :file { return none }
  replaced = ledger.files.filter((path, record) => {
    incoming.get(path) is some(next) and next.digest != record.digest
  })

  digests = (replaced.values() + incoming.values()).map(record => record.digest)
  Slot { place, path: only_one(replaced.keys()), digests }
}

// Older versions kept no journal. They numbered their drafts, and had one place for all removals.
fn is_older_name(name: Str) -> Bool { name == "removed" or name.parse_digits(10) is not none }

fn read_slots(site: io.Folder, ledger: Ledger) -> List<Slot> {
  journal: Journal? = json.decode_saved<Journal>(site.read(journal_file)) catch failure {
    match failure {
      io.Error(e) => if e.reason is :missing { Journal {} } else { fail e }
      else => none  // It's damaged.
    }
  }

  listed = journal?.slots else []
  known = Set.of(listed.map(slot => slot.place) + [journal_file])
  guessed = site.list(staging_folder)
    .filter(entry => journal is none or is_older_name(entry.name))
    .filter(entry => not known.has("{staging_folder}/{entry.name}"))
    .filter_map(entry => guess_slot(site, ledger, entry))

  // The guesses are saved, so that an interrupted rescue can find its parcels.
  slots = listed + guessed
  if not guessed.is_empty() { site.save(journal_file, json.encode(Journal { slots })) }
  slots
}

// An entry is first put at its path inside a parcel, and then the whole parcel is given a number.
// So however a rescue is interrupted, a number is never taken by empty folders.
fn parcel_of(slot: Slot) -> Text { "{slot.place}.rescue" }

fn parcel_folders(slot: Slot) -> List<Text> {
  parcel = parcel_of(slot)
  folders_above(slot.path).map(folder => "{parcel}/{folder}") + [parcel]
}

fn pack(site: io.Folder, slot: Slot) {
  for folder in parcel_folders(slot) { site.make_folders(folder) }
  site.rename_new(slot.place, "{parcel_of(slot)}/{slot.path}")
}

fn deliver_if_packed(site: io.Folder, slot: Slot) {
  if site.stat("{parcel_of(slot)}/{slot.path}") is none { return }

  // The run that packed it may have died before it synced.
  site.sync_all(parcel_folders(slot))
  site.make_folders(rescued_folder)
  taken = Set.of(site.list_names(rescued_folder))
  var number = 1
  while taken.has("{number}") { number += 1 }

  // This is said first, since no later run could say it.
  target = "{rescued_folder}/{number}"
  complain("rescuing what was written by hand, to {site.name_of("{target}/{slot.path}")}")
  site.rename_new(parcel_of(slot), target)
}

// Once this has returned, nothing in the staging folder is a person's, even after a power cut.
pub fn keep_edits(site: io.Folder, ledger: Ledger) {
  // A slot is only deleted if it has just been found to hold the publisher's contents.
  claim before io.Folder.remove(_, removed, _) {
    last holds(_, place, _) returned true and place == removed
  }

  slots = read_slots(site, ledger)

  // An earlier rescue may have died before it synced.
  for folder in [rescued_folder, staging_folder] { site.sync(folder) }

  // The publisher's files go first, so that there's room for the rescue on a full disk.
  for slot in slots {
    if holds(site, slot.place, slot.digests) { site.remove(slot.place, durable: false) }
  }

  for slot in slots {
    deliver_if_packed(site, slot)
    if site.stat(slot.place) is not none {
      pack(site, slot)
      deliver_if_packed(site, slot)
    }
  }
}

// Names the rescued folder if it holds anything. If it can't be listed, someone should look too.
pub fn remind(site_path: Path) {
  claim never uses files except [files.read]

  {
    site = io.Folder.open_to_read(site_path)
    if not site.list_names(rescued_folder).is_empty() {
      complain("{site.name_of(rescued_folder)} holds edits that were rescued. Please look at them")
    }
  } catch e {
    if e.reason is not :missing { complain("can't look in {rescued_folder}: {e.unquoted()}") }
  }
}
