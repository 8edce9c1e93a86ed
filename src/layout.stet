// Finds the places where one side has a file and the other needs a folder, and what has to go
// to make room.
import graph
import ./paths { SitePath, folders_above }
import ./rules { is_folder_in_the_way, is_in_the_way }
import ./state { State }
import ./submission { Submission }

// A file or a folder that would have to go before `output` could be installed.
pub data Obstacle { path: SitePath, is_folder: Bool, output: SitePath }

// How a publication clears the way for its outputs.
pub data Room {
  // The removals that are in an output's way, and the removals that lead to them.
  early_files: Set<SitePath>,
  // Those, and all else that's in the way.
  early: Set<SitePath>,
  // The obstacles that aren't the publisher's to remove.
  stuck: List<Obstacle>,
}

pub fn make_room(state: State, submission: Submission, removals: Set<SitePath>) -> Room {
  claim every path: SitePath {
    result.early_files.has(path) == (removals.has(path) and result.early.has(path))
  }

  claim if result.stuck.is_empty() {
    every path, record in state.ledger.files {
      if is_in_the_way(path, submission)
          and any owner in record.owners { owner != submission.builder } {
        removals.has(path)
      }
    }
  }

  claim if result.stuck.is_empty() {
    every path, found in state.disk.entries {
      if found is :file(_) | :special and is_in_the_way(path, submission) {
        result.early_files.has(path)
      }
    }
  }

  claim if result.stuck.is_empty() {
    every path, found in state.disk.entries {
      if found is :folder and is_folder_in_the_way(path, submission) {
        state.ledger.folders.has(path)
      }
    }
  }

  found = obstacles(state, submission)
  paths = found.map(obstacle => obstacle.path)
  early_files = early_removals(state, paths, removals)
  stuck = found.filter(obstacle => {
    if obstacle.is_folder {
      not state.ledger.folders.has(obstacle.path)
    } else {
      not removals.has(obstacle.path)
    }
  })

  Room { early: early_files.union(Set.of(paths)), early_files, stuck }
}

// Returns the obsolete files that are in an output's way, and the obsolete files that lead to them.
fn early_removals(state: State, blocking: [SitePath], removals: Set<SitePath>) -> Set<SitePath> {
  claim every path in result { removals.has(path) }
  claim every path in blocking {
    if removals.has(path) { result.has(path) }
  }

  users = state.live_users()
  graph.reachable(blocking.filter(path => removals.has(path)), path => {
    (users.get(path) else []).filter(user => removals.has(user))
  })
}

// Files come before folders, since a file says more about whose folder it is.
fn obstacles(state: State, submission: Submission) -> List<Obstacle> {
  claim every path, record in state.ledger.files {
    if is_in_the_way(path, submission)
        and any owner in record.owners { owner != submission.builder } {
      any obstacle in result { obstacle.path == path and not obstacle.is_folder }
    }
  }

  claim every path, found in state.disk.entries {
    if found is :file(_) | :special and is_in_the_way(path, submission) {
      any obstacle in result { obstacle.path == path and not obstacle.is_folder }
    }
  }

  claim every path, found in state.disk.entries {
    if found is :folder and is_folder_in_the_way(path, submission) {
      any obstacle in result { obstacle.path == path and obstacle.is_folder }
    }
  }

  // Another builder's file counts even if it has gone from the disk.
  theirs = state.ledger.files.keys()
    .filter(path => { not state.other_owners(path, submission.builder).is_empty() })

  on_disk = state.disk.entries.keys()
  files_in_the_way(theirs + on_disk.filter(path => state.disk.at(path) is not :folder), submission)
    + folders_in_the_way(on_disk.filter(path => state.disk.at(path) is :folder), submission)
}

// Returns those of these files that are in an output's way.
pub fn in_the_way(files: [SitePath], submission: Submission) -> Set<SitePath> {
  claim every path: SitePath {
    result.has(path) == (files.has(path) and is_in_the_way(path, submission))
  }

  Set.of(files_in_the_way(files, submission).map(obstacle => obstacle.path))
}

fn files_in_the_way(files: [SitePath], submission: Submission) -> List<Obstacle> {
  claim every path in files {
    if is_in_the_way(path, submission) {
      any obstacle in result { obstacle.path == path and not obstacle.is_folder }
    }
  }

  claim every obstacle in result {
    files.has(obstacle.path) and is_in_the_way(obstacle.path, submission)
  }

  needed_by = needed_folders(submission)
  files.filter_map(path => {
    output = try (needed_by.get(path) else output_above(submission, path))
    Obstacle { path, is_folder: false, output }
  })
}

fn folders_in_the_way(folders: [SitePath], submission: Submission) -> List<Obstacle> {
  claim every path in folders {
    if is_folder_in_the_way(path, submission) {
      any obstacle in result { obstacle.path == path and obstacle.is_folder }
    }
  }

  folders.filter_map(path => {
    output = if submission.outputs.has(path) { path } else { try output_above(submission, path) }
    Obstacle { path, is_folder: true, output }
  })
}

// Returns each folder that the outputs need, and the first output that's in it.
fn needed_folders(submission: Submission) -> Map<SitePath, SitePath> {
  claim every output, _ in submission.outputs {
    every folder in folders_above(output) { result.has(folder) }
  }

  claim every folder, output in result {
    submission.outputs.has(output) and folders_above(output).has(folder)
  }

  var needed_by = Map<SitePath, SitePath>()
  for output, _ in submission.outputs {
    for folder in folders_above(output) { _ = needed_by.get_or_insert(folder, output) }
  }

  needed_by
}

fn output_above(submission: Submission, path: SitePath) -> SitePath? {
  claim if result is none {
    every folder in folders_above(path) { not submission.outputs.has(folder) }
  }

  claim if result is some(output) {
    folders_above(path).has(output) and submission.outputs.has(output)
  }

  folders_above(path).filter(above => submission.outputs.has(above)).first()
}
