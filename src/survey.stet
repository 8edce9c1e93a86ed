// What is really in the site, which people may have changed behind the ledger's back.
import io
import ./contents
import ./ledger { Digest }
import ./messages { warn_unreadable }
import ./paths { SitePath, folders_above, is_among }
import ./permissions
import ./scope { Reading, Scope }
import ./search { Pages }

pub type Found =
  | nothing
  | folder
  | file(Digest?)  // The digest is none if there was no need to read the file.
  | special        // a link, a pipe or a device

pub data Survey {
  entries: Map<SitePath, Found> = Map(),
  presumed: Set<SitePath> = Set(),  // the files that are out of reach, and taken to be there
  pages: Pages = Pages {},
  time: Moment = Moment.epoch(),  // when it was taken, so after any wait for the lock
}

pub fn Survey.at(self, path: SitePath) -> Found { @entries.get(path) else :nothing }

pub fn Survey.has_file(self, path: SitePath) -> Bool { @at(path) is :file(_) }

fn Survey.add(edit self, path: SitePath, found: Found) {
  for folder in folders_above(path) { _ = @entries.get_or_insert(folder, :folder) }
  _ = @entries.get_or_insert(path, found)
}

fn Survey.presume(edit self, path: SitePath) {
  @add(path, :file(none))
  @presumed.add(path)
}

fn unread(stat: io.Stat) -> Found {
  match stat.kind {
    :folder => :folder
    :file => :file(none)
    else => :special
  }
}

// Does nothing unless there's a file at this path that hasn't been read yet.
fn Survey.read(edit self, site: io.Folder, path: SitePath, reading: Reading) {
  if @at(path) is not :file(none) { return }
  digest = contents.digest(site, path) catch e {
    match reading {
      :optional => {}
      :unless_changing => if e.reason is not :changed { fail e }
      :required => fail e
    }

    return
  }

  @entries[path] = :file(digest)
}

// Takes the pages that have been read already, so that none is warned of twice.
pub fn look(site: io.Folder, scope: Scope, take pages: Pages = Pages {}) -> Survey {
  to_list = scope.folders_to_list()
  var denied = Set<SitePath>()
  listing = site.walk(
    enter: name => {
      folder = SitePath.of(name) else return false
      to_list.has(folder) or scope.is_in_files_place(folder)
    },
    on_failure: (name, failure) => {
      folder = SitePath.of(name) else fail failure
      if failure.reason is not :denied or scope.needs_folder(folder) { fail failure }
      pages.give_up_on(folder, failure)
      denied.add(folder)
    },
  )

  var survey = Survey { pages, time: Clock.now() }
  for entry in listing {
    path = SitePath.of(entry.name) else continue  // This is the publisher's own folder.
    survey.entries[path] = unread(entry.stat)
    if scope.contents.get(path) == :required { survey.read(site, path, :required) }
  }

  if not denied.is_empty() {
    for path in scope.found_by(:list_if_allowed) {
      if is_among(path, denied) { survey.presume(path) }
    }
  }

  survey.glance_at(site, scope.found_by(:glance), :recorded)
  for path, reading in scope.contents {
    if reading is not :required { survey.read(site, path, reading) }
  }

  permissions.hide_probe(site, edit survey)
  survey.glance_at(site, scope.loaded, :loaded)
  survey
}

// Why a path is glanced at.
type Glance =
  // The ledger lists a person's file there. If it's out of reach, it's taken to be there.
  | recorded
  // An output loads it, so only a regular file that's seen will do. It may be anywhere, and may be
  // too long to be a name at all.
  | loaded

// Adds what's at those of these paths that weren't seen, without listing a folder or reading a
// file.
fn Survey.glance_at(edit self, site: io.Folder, paths: Set<SitePath>, glance: Glance) {
  claim succeeds

  for path in paths.filter(path => not @entries.has(path) or @presumed.has(path)) {
    stat = site.stat(path) catch e {
      match (glance, e.reason) {
        (_, :link) | (:loaded, :invalid) => {}
        (:loaded, _) => warn_unreadable(e)
        (:recorded, _) => @presume(path)
      }

      continue
    }

    found = stat else continue
    if glance is :recorded or found.kind is :file { @add(path, unread(found)) }
  }
}
