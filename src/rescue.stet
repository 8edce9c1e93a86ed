// Keeps what a person wrote, if an interrupted publication has left it in the staging folder.
import io
import json
import ./contents
import ./journal { Journal, Slot, journal_file, staging_folder }
import ./ledger { Digest }
import ./messages { complain }
import ./paths { folders_above, state_folder }

const rescued_folder = "{state_folder}/rescued"

// Whether this is a regular file with one of these contents, which nobody is writing. One that
// can't be read may be anything.
fn holds(site: io.Folder, place: Str, digests: [Digest]) -> Bool {
  if site.stat(place)?.kind is not some(:file) { return false }
  digest = contents.digest(site, place) catch io.Error { reason: :denied | :changed, .. } {
    return false
  }

  digests.has(digest) and site.is_open_for_writing(place) != true
}

// An entry is first put at its path inside a parcel, and then the whole parcel is given a number.
// So however a rescue is interrupted, a number is never taken by empty folders.
fn parcel_of(slot: Slot) -> Text { "{slot.place}.rescue" }

fn parcel_folders(slot: Slot) -> List<Text> {
  parcel = parcel_of(slot)
  folders_above(slot.path).map(folder => "{parcel}/{folder}") + [parcel]
}

fn pack(site: io.Folder, slot: Slot) {
  for folder in parcel_folders(slot) { site.make_folders(folder) }
  site.rename_new(slot.place, "{parcel_of(slot)}/{slot.path}")
}

fn deliver_if_packed(site: io.Folder, slot: Slot) {
  if site.stat("{parcel_of(slot)}/{slot.path}") is none { return }

  // The run that packed it may have died before it synced.
  site.sync_all(parcel_folders(slot))
  site.make_folders(rescued_folder)
  taken = Set.of(site.list_names(rescued_folder))
  var number = 1
  while taken.has("{number}") { number += 1 }

  // This is said first, since no later run could say it.
  target = "{rescued_folder}/{number}"
  complain("rescuing what was written by hand, to {site.name_of("{target}/{slot.path}")}")
  site.rename_new(parcel_of(slot), target)
}

// Once this has returned, nothing in the staging folder is a person's, even after a power cut.
pub fn keep_edits(site: io.Folder) {
  // A slot is only deleted if it has just been found to hold the publisher's contents.
  claim before io.Folder.remove(_, removed, _) {
    last holds(_, place, _) returned true and place == removed
  }

  saved = site.read(journal_file) catch io.Error { reason: :missing, .. } { return }
  slots = json.decode_saved<Journal>(saved).slots catch _ {
    fail site.error(journal_file, :invalid)
  }

  // An earlier rescue may have died before it synced.
  for folder in [rescued_folder, staging_folder] { site.sync(folder) }

  // The publisher's files go first, so that there's room for the rescue on a full disk.
  for slot in slots {
    if holds(site, slot.place, slot.digests) { site.remove(slot.place, durable: false) }
  }

  for slot in slots {
    deliver_if_packed(site, slot)
    if site.stat(slot.place) is not none {
      pack(site, slot)
      deliver_if_packed(site, slot)
    }
  }
}
