// What is really in the site, which people may have changed behind the ledger's back.
import io
import ./contents
import ./ledger { Digest }
import ./messages { warn_unreadable }
import ./paths { SitePath, folders_above, is_among }
import ./search { Pages }

pub type Found =
  | nothing
  | folder
  | file(Digest?)  // The digest is none if there was no need to read the file.
  | special        // a link, a pipe or a device

pub data Survey { entries: Map<SitePath, Found> = Map(), pages: Pages = Pages {} }

pub fn Survey.at(self, path: SitePath) -> Found { @entries.get(path) else :nothing }

pub fn Survey.has_file(self, path: SitePath) -> Bool { @at(path) is :file(_) }

// Lists the `folders`, each folder on the way to those or to the `files`, and the whole of any
// folder that's where one of the `files` should be. The rest of the site isn't entered, since it
// may be huge or unreadable. Only the files in `to_read` are read.
pub fn look(
  site: io.Folder,
  files: Set<SitePath>,
  folders: Set<SitePath>,
  to_read: Set<SitePath>,
) -> Survey {
  var to_list = copy folders
  for path in files.keys() + folders.keys() { to_list.extend(folders_above(path)) }

  listing = site.walk(enter: name => {
    folder = SitePath.of(name) else return false
    to_list.has(folder) or is_among(folder, files)
  })

  var survey = Survey {}
  for entry in listing {
    path = SitePath.of(entry.name) else continue  // This is the publisher's own folder.
    survey.entries[path] = match entry.stat.kind {
      :folder => :folder
      :file if to_read.has(path) => :file(contents.digest(site, path))
      :file => :file(none)
      else => :special
    }
  }

  survey
}

// Whether there's a regular file at a path that a page has named. That may be anywhere, and may be
// too long to be a name at all, so nothing here stops a command.
fn is_file_at(site: io.Folder, path: SitePath) -> Bool {
  found = site.stat(path) catch e {
    if e.reason is not :link | :invalid { warn_unreadable(e) }
    return false
  }

  found?.kind is some(:file)
}

// Adds those of these files that are there and weren't seen, without listing their folders.
pub fn Survey.look_for(edit self, site: io.Folder, files: Set<SitePath>) {
  for path in files {
    if @entries.has(path) or not is_file_at(site, path) { continue }
    for folder in folders_above(path) { _ = @entries.get_or_insert(folder, :folder) }
    @entries[path] = :file(none)
  }
}
