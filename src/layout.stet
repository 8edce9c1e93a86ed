// Finds the places where one side has a file and the other needs a folder.
import ./paths { SitePath, folders_above }
import ./state { State }
import ./submission { Submission }

// A file or a folder that would have to go before `output` could be installed.
pub data Obstacle { path: SitePath, is_folder: Bool, output: SitePath }

// Files come before folders, since a file says more about whose folder it is.
pub fn obstacles(state: State, submission: Submission) -> List<Obstacle> {
  outputs = submission.outputs
  var needed_by = Map<SitePath, SitePath>()
  for output, _ in outputs {
    for folder in folders_above(output) { _ = needed_by.get_or_insert(folder, output) }
  }

  // Another builder's file counts even if it has gone from the disk.
  var files = Set.of(state.ledger.files.keys())
    .filter(path => { not state.other_owners(path, submission.builder).is_empty() })

  var folders = List<SitePath>()
  for path, found in state.disk.entries {
    if found is :folder { folders.push(path) } else { files.add(path) }
  }

  var result = List<Obstacle>()
  for path in files {
    output = needed_by.get(path) else output_above(submission, path) else continue
    result.push(Obstacle { path, is_folder: false, output })
  }

  for path in folders {
    output = if outputs.has(path) { path } else { output_above(submission, path) else continue }
    result.push(Obstacle { path, is_folder: true, output })
  }

  result
}

fn output_above(submission: Submission, path: SitePath) -> SitePath? {
  folders_above(path).filter(above => submission.outputs.has(above)).first()
}
