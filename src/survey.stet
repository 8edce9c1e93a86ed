// What is really in the site, which people may have changed behind the ledger's back.
import io
import ./contents
import ./ledger { Digest }
import ./messages { warn_unreadable }
import ./paths { SitePath, folders_above, is_among }
import ./search { Pages }

pub type Found =
  | nothing
  | folder
  | file(Digest?)  // The digest is none if there was no need to read the file.
  | special        // a link, a pipe or a device

pub data Survey {
  entries: Map<SitePath, Found> = Map(),
  presumed: Set<SitePath> = Set(),  // the files that are out of reach, and taken to be there
  pages: Pages = Pages {},
  time: Moment = Moment.epoch(),  // when it was taken, so after any wait for the lock
}

pub fn Survey.at(self, path: SitePath) -> Found { @entries.get(path) else :nothing }

pub fn Survey.has_file(self, path: SitePath) -> Bool { @at(path) is :file(_) }

fn Survey.add(edit self, path: SitePath, found: Found) {
  for folder in folders_above(path) { _ = @entries.get_or_insert(folder, :folder) }
  _ = @entries.get_or_insert(path, found)
}

fn Survey.presume(edit self, path: SitePath) {
  @add(path, :file(none))
  @presumed.add(path)
}

fn unread(stat: io.Stat) -> Found {
  match stat.kind {
    :folder => :folder
    :file => :file(none)
    else => :special
  }
}

// Does nothing unless there's a file at this path that hasn't been read yet.
pub fn Survey.read(edit self, site: io.Folder, path: SitePath) {
  if @at(path) is :file(none) { @entries[path] = :file(contents.digest(site, path)) }
}

// Lists the `folders`, each folder on the way to those or to the `files`, and the whole of any
// folder that's where one of the `files` should be. The rest of the site isn't entered, since it
// may be huge or unreadable. Only the files in `to_read` are read.
//
// The `bystanders` are those of the files that the command has no business with. A folder that
// holds no others needn't be readable, and they're then taken to be there.
pub fn look(
  site: io.Folder,
  files: Set<SitePath>,
  folders: Set<SitePath>,
  to_read: Set<SitePath>,
  bystanders: Set<SitePath> = Set(),
  take pages: Pages = Pages {},
) -> Survey {
  var to_list = copy folders, unlisted = Set<SitePath>()
  for path in files.keys() + folders.keys() { to_list.extend(folders_above(path)) }

  listing = site.walk(
    enter: name => {
      folder = SitePath.of(name) else return false
      to_list.has(folder) or is_among(folder, files)
    },
    on_failure: (name, failure) => {
      folder = SitePath.of(name) else fail failure
      needed = files.difference(bystanders)
      is_needed = is_among(folder, needed) or needed.any(path => folders_above(path).has(folder))
      if is_needed or failure.reason is not :denied { fail failure }
      pages.give_up_on(folder, failure)
      unlisted.add(folder)
    },
  )

  var survey = Survey { pages, time: Clock.now() }
  for entry in listing {
    path = SitePath.of(entry.name) else continue  // This is the publisher's own folder.
    survey.entries[path] = unread(entry.stat)
    if to_read.has(path) { survey.read(site, path) }
  }

  if not unlisted.is_empty() {
    for path in bystanders.filter(path => is_among(path, unlisted)) { survey.presume(path) }
  }

  survey
}

// Why a path is glanced at.
pub type Glance =
  // The ledger lists a person's file there. If it's out of reach, it's taken to be there.
  | recorded
  // An output loads it, so only a regular file that's seen will do. It may be anywhere, and may be
  // too long to be a name at all.
  | loaded

// Adds what's at those of these paths that weren't seen, without listing a folder or reading a
// file.
pub fn Survey.glance_at(edit self, site: io.Folder, paths: Set<SitePath>, glance: Glance) {
  claim succeeds

  for path in paths.filter(path => not @entries.has(path) or @presumed.has(path)) {
    stat = site.stat(path) catch e {
      match (glance, e.reason) {
        (_, :link) | (:loaded, :invalid) => {}
        (:loaded, _) => warn_unreadable(e)
        (:recorded, _) => @presume(path)
      }

      continue
    }

    found = stat else continue
    if glance is :recorded or found.kind is :file { @add(path, unread(found)) }
  }
}
