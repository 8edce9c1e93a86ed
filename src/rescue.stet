// Keeps what a person wrote, if an interrupted publication has left it in the staging folder.
import io
import json
import ./contents
import ./journal { Journal, Slot, is_older_name, is_removal_name, journal_file, staging_folder }
import ./ledger { Digest, Ledger }
import ./messages { complain }
import ./paths { SitePath, folders_above, state_folder }

const rescued_folder = "{state_folder}/rescued"

fn is_unreadable(failure: io.Error) -> Bool { failure.reason is :denied | :changed | :link }

// Returns none unless this is a regular file that can be read.
fn digest_at(site: io.Folder, place: Str) -> Digest? {
  {
    if site.stat(place)?.kind is not some(:file) { return none }
    contents.digest(site, place)
  } catch e {
    if not is_unreadable(e) { fail e }
    return none
  }
}

// Whether this is a regular file with one of these contents, which nobody is writing. One that
// can't be read may be anything.
fn has_contents(site: io.Folder, place: Str, digests: [Digest]) -> Bool {
  digest = digest_at(site, place) else return false
  (digests.has(digest) and site.is_open_for_writing(place) != true) catch e {
    if not is_unreadable(e) { fail e }
    false
  }
}

// What the ledger says of all the entries of one kind that no journal lists.
data Guess { path: SitePath = "unknown", digests: Set<Digest> = Set() }

fn only_one(paths: [SitePath]) -> SitePath {
  if paths is [path] { path } else { "unknown" }
}

fn guess_removed(site: io.Folder, ledger: Ledger) -> Guess {
  incoming = ledger.unfinished?.incoming else Map()
  gone = ledger.files.filter((path, record) => {
    not has_contents(site, path, [record.digest, incoming.get(path)?.digest else record.digest])
  })

  Guess { path: only_one(gone.keys()), digests: Set.of(gone.map((_, record) => record.digest)) }
}

fn guess_swapped(ledger: Ledger) -> Guess {
  incoming = ledger.unfinished?.incoming else Map()
  replaced = ledger.files.filter((path, record) => {
    incoming.get(path) is some(next) and next.digest != record.digest
  })

  digests = (replaced.values() + incoming.values()).map(record => record.digest)
  Guess { path: only_one(replaced.keys()), digests: Set.of(digests) }
}

// Works out the slots of these entries from the ledger, and leaves out those that are only drafts.
fn guess_slots(site: io.Folder, ledger: Ledger, entries: [io.Entry]) -> List<Slot> {
  // The slots are saved, so each lists just the contents that it has, of all that it might.
  claim if succeeds {
    every slot in result { slot.digests.size <= 1 }
  }

  if entries.is_empty() { return [] }
  has_removals = entries.any(entry => is_removal_name(entry.name))
  removed = if has_removals { guess_removed(site, ledger) } else { Guess {} }
  swapped = guess_swapped(ledger)
  var slots = List<Slot>()
  for entry in entries {
    is_removal = is_removal_name(entry.name)

    // Files are only swapped in under an interim ledger.
    if not is_removal and ledger.unfinished is none and entry.stat.kind is :file { continue }
    guess = if is_removal { removed } else { swapped }
    var slot = Slot { place: "{staging_folder}/{entry.name}", path: guess.path, digests: [] }
    if digest_at(site, slot.place) is some(digest) and guess.digests.has(digest) {
      slot.digests.push(digest)
    }

    slots.push(slot)
  }

  slots
}

fn read_slots(site: io.Folder, ledger: Ledger) -> List<Slot> {
  journal: Journal? = json.decode_saved<Journal>(site.read(journal_file)) catch failure {
    match failure {
      io.Error(e) => if e.reason is :missing { Journal {} } else { fail e }
      else => none  // It's damaged.
    }
  }

  listed = journal?.slots else []
  known = Set.of(listed.map(slot => slot.place) + [journal_file])
  unlisted = site.list(staging_folder)
    .filter(entry => journal is none or is_older_name(entry.name))
    .filter(entry => not known.has("{staging_folder}/{entry.name}"))
  guessed = guess_slots(site, ledger, unlisted)

  // The guesses are saved, so that an interrupted rescue can find its parcels.
  slots = listed + guessed
  if not guessed.is_empty() { site.save(journal_file, json.encode(Journal { slots })) }
  slots
}

// An entry is first put at its path inside a parcel, and then the whole parcel is given a number.
// So however a rescue is interrupted, a number is never taken by empty folders.
fn parcel_of(slot: Slot) -> Text { "{slot.place}.rescue" }

fn packed_place(slot: Slot) -> Text { "{parcel_of(slot)}/{slot.path}" }

fn parcel_folders(slot: Slot) -> List<Text> {
  parcel = parcel_of(slot)
  folders_above(slot.path).map(folder => "{parcel}/{folder}") + [parcel]
}

// There may be as many parcels as pages, so each stage is synced once for them all.
fn sync_parcels(site: io.Folder, slots: [Slot]) {
  site.sync_all(slots.flat_map(parcel_folders) + [staging_folder])
}

fn pack(site: io.Folder, slots: [Slot]) {
  if slots.is_empty() { return }
  for folder in slots.flat_map(parcel_folders) { site.make_folders(folder, durable: false) }
  sync_parcels(site, slots)
  for slot in slots {
    site.rename_new(slot.place, packed_place(slot), durable: false)
  }
}

// Takes slots whose parcels are packed, perhaps by a run that died before it synced.
fn deliver(site: io.Folder, slots: [Slot]) {
  if slots.is_empty() { return }
  sync_parcels(site, slots)
  site.make_folders(rescued_folder)
  taken = Set.of(site.list_names(rescued_folder))
  var number = 0
  for slot in slots {
    number += 1
    while taken.has("{number}") { number += 1 }

    // This is said first, since no later run could say it.
    target = "{rescued_folder}/{number}"
    complain("rescuing what was written by hand, to {site.name_of("{target}/{slot.path}")}")
    site.rename_new(parcel_of(slot), target, durable: false)
  }

  for folder in [rescued_folder, staging_folder] { site.sync(folder) }
}

// Once this has returned, nothing in the staging folder is a person's, even after a power cut.
pub fn keep_edits(site: io.Folder, ledger: Ledger) {
  // A slot is only deleted if it has just been found to hold the publisher's contents.
  claim before io.Folder.remove(_, removed, _) {
    last has_contents(_, place, _) returned true and place == removed
  }

  slots = read_slots(site, ledger)

  // An earlier rescue may have died before it synced.
  for folder in [rescued_folder, staging_folder] { site.sync(folder) }

  // The publisher's files go first, so that there's room for the rescue on a full disk.
  for slot in slots {
    if has_contents(site, slot.place, slot.digests) { site.remove(slot.place, durable: false) }
  }

  deliver(site, slots.filter(slot => site.stat(packed_place(slot)) is not none))
  stranded = slots.filter(slot => site.stat(slot.place) is not none)
  pack(site, stranded)
  deliver(site, stranded)
}

// Names the rescued folder if it holds anything. If it can't be listed, someone should look too.
pub fn remind(site_path: Path) {
  claim never uses files except [files.read]

  {
    site = io.Folder.open_to_read(site_path)
    if not site.list_names(rescued_folder).is_empty() {
      complain("{site.name_of(rescued_folder)} holds edits that were rescued. Please look at them")
    }
  } catch e {
    if e.reason is not :missing { complain("can't look in {rescued_folder}: {e.unquoted()}") }
  }
}
