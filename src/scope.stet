// What each command looks at in the site, and what stops it if it can't. The rest of the site isn't
// entered, since it may be huge or unreadable.
import ./ledger { Ledger }
import ./paths { SitePath, folders_above, is_among }
import ./submission { Submission }

// How a command finds out what's at a path.
pub type Finding =
  // Only the path is looked at. If it's out of reach, its file is taken to be there.
  | glance
  // The folders on the way are listed, and so is all of a folder that's in the file's place. If
  // access to one is denied, there's a warning, and the file is taken to be there.
  | list_if_allowed
  // The same folders are listed, or else the command stops.
  | list

// Which failures to read a file stop the command.
pub type Reading =
  | optional         // None does.
  | unless_changing  // Any does, except that the file changed as it was read.
  | required         // Any does.

pub data Scope {
  // The publisher's folders. They're listed if that's allowed, as are those on the way.
  folders: Set<SitePath> = Set(),
  files: Map<SitePath, Finding> = Map(),
  // Those of the files that are read. The contents of the rest make no difference.
  contents: Map<SitePath, Reading> = Map(),
  // What the outputs load from outside the build. Any that wasn't seen is glanced at, last of all.
  loaded: Set<SitePath> = Set(),
}

fn Scope.need(edit self, path: SitePath) { @files[path] = :list }

fn Scope.need_contents(edit self, path: SitePath) {
  @need(path)
  @contents[path] = :required
}

// Every command looks at all that the ledger knows. The functions below only ever ask for more.
fn of_ledger(saved: Ledger) -> Scope {
  var scope = Scope { folders: saved.folders }
  for path, record in saved.files {
    scope.files[path] = match record.standing() {
      :owned | :leftover => :list_if_allowed
      :unshared => :glance
    }
  }

  // Only their contents can tell how far an interrupted publication got.
  for path, record in saved.unfinished?.incoming else Map() {
    if record.is_by_hand {
      // It was only sharing this file, which is a person's whatever it holds.
      _ = scope.files.get_or_insert(path, :glance)
      scope.contents[path] = :optional
    } else {
      // A file that changes as it's read is being written by hand, so it isn't as it was published.
      scope.need(path)
      scope.contents[path] = :unless_changing
    }
  }

  scope
}

pub fn to_publish(saved: Ledger, submission: Submission) -> Scope {
  var scope = of_ledger(saved)
  for path, record in saved.files {
    may_be_changed = match record.standing() {
      :owned => record.owners.all(owner => owner == submission.builder)
      :leftover => true
      :unshared => false
    }

    if may_be_changed { scope.need_contents(path) }
  }

  for path, output in submission.outputs {
    scope.need_contents(path)
    for ref in output.declared { scope.need(ref) }
    scope.loaded.extend(output.found.paths.filter(ref => not submission.outputs.has(ref)))
  }

  for path in scope.loaded.filter(path => saved.is_published(path)) { scope.need(path) }
  scope
}

// `unreadable` has the pages and folders that the search for pages has already warned of.
pub fn to_trace(saved: Ledger, asked: Set<SitePath>, unreadable: Set<SitePath>) -> Scope {
  var scope = of_ledger(saved)
  for path in asked { scope.need(path) }
  for path, record in saved.files {
    if not asked.is_empty() and not is_among(path, asked) { continue }
    match record.standing() {
      :owned | :leftover => if not is_among(path, unreadable) { scope.need_contents(path) }
      // Its contents only tell whether to call it edited.
      :unshared => _ = scope.contents.get_or_insert(path, :optional)
    }
  }

  scope
}

// Returns the files that are to be found in this way.
pub fn Scope.found_by(self, wanted: Finding) -> Set<SitePath> {
  Set.of(@files.filter_map((path, finding) => if finding == wanted { path } else { none }))
}

// Returns the publisher's folders, and each folder on the way to those or to a file that's listed.
pub fn Scope.folders_to_list(self) -> Set<SitePath> {
  var folders = copy @folders
  for path in @folders { folders.extend(folders_above(path)) }
  for path, finding in @files {
    if finding is not :glance { folders.extend(folders_above(path)) }
  }

  folders
}

// Whether this folder is where a file that's listed should be, or is inside such a folder.
pub fn Scope.is_in_files_place(self, folder: SitePath) -> Bool {
  (folders_above(folder) + [folder]).any(path => @files.get(path) is some(:list_if_allowed | :list))
}

// Whether the command stops if access to this folder is denied.
pub fn Scope.needs_folder(self, folder: SitePath) -> Bool {
  @files.any((path, finding) => {
    finding is :list
      and (path == folder or folder.starts_with("{path}/") or path.starts_with("{folder}/"))
  })
}
