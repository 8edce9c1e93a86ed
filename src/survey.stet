// What is really in the site, which people may have changed behind the ledger's back.
import io
import ./contents
import ./ledger { Digest }
import ./messages { warn_unreadable }
import ./paths { SitePath, folders_above, is_among }
import ./search { Pages }

pub type Found =
  | nothing
  | folder
  | file(Digest?)  // The digest is none if there was no need to read the file.
  | special        // a link, a pipe or a device

pub data Survey {
  entries: Map<SitePath, Found> = Map(),
  pages: Pages = Pages {},
  time: Moment = Moment.epoch(),  // when it was taken, so after any wait for the lock
}

pub fn Survey.at(self, path: SitePath) -> Found { @entries.get(path) else :nothing }

pub fn Survey.has_file(self, path: SitePath) -> Bool { @at(path) is :file(_) }

fn Survey.add_unread_file(edit self, path: SitePath) {
  for folder in folders_above(path) { _ = @entries.get_or_insert(folder, :folder) }
  _ = @entries.get_or_insert(path, :file(none))
}

// Lists the `folders`, each folder on the way to those or to the `files`, and the whole of any
// folder that's where one of the `files` should be. The rest of the site isn't entered, since it
// may be huge or unreadable. Only the files in `to_read` are read.
//
// The `bystanders` are those of the files that the command has no business with. A folder that
// holds no others needn't be readable, and they're then taken to be there.
pub fn look(
  site: io.Folder,
  files: Set<SitePath>,
  folders: Set<SitePath>,
  to_read: Set<SitePath>,
  bystanders: Set<SitePath> = Set(),
  take pages: Pages = Pages {},
) -> Survey {
  var to_list = copy folders, unlisted = Set<SitePath>()
  for path in files.keys() + folders.keys() { to_list.extend(folders_above(path)) }

  listing = site.walk(
    enter: name => {
      folder = SitePath.of(name) else return false
      to_list.has(folder) or is_among(folder, files)
    },
    on_failure: (name, failure) => {
      folder = SitePath.of(name) else fail failure
      needed = files.difference(bystanders)
      is_needed = is_among(folder, needed) or needed.any(path => folders_above(path).has(folder))
      if is_needed or failure.reason is not :denied { fail failure }
      pages.give_up_on(folder, failure)
      unlisted.add(folder)
    },
  )

  var survey = Survey { pages, time: Clock.now() }
  for entry in listing {
    path = SitePath.of(entry.name) else continue  // This is the publisher's own folder.
    survey.entries[path] = match entry.stat.kind {
      :folder => :folder
      :file if to_read.has(path) => :file(contents.digest(site, path))
      :file => :file(none)
      else => :special
    }
  }

  if not unlisted.is_empty() {
    for path in bystanders.filter(path => is_among(path, unlisted)) { survey.add_unread_file(path) }
  }

  survey
}

// Whether there's a regular file at a path that a page has named. That may be anywhere, and may be
// too long to be a name at all, so nothing here stops a command.
fn is_file_at(site: io.Folder, path: SitePath) -> Bool {
  found = site.stat(path) catch e {
    if e.reason is not :link | :invalid { warn_unreadable(e) }
    return false
  }

  found?.kind is some(:file)
}

// Adds those of these files that are there and weren't seen, without listing their folders.
pub fn Survey.look_for(edit self, site: io.Folder, files: Set<SitePath>) {
  for path in files {
    if not @entries.has(path) and is_file_at(site, path) { @add_unread_file(path) }
  }
}
