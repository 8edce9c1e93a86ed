// Sets up sites for the tests of the pure modules.
import ./ledger { Builder }
import ./paths { SitePath, folders_above }
import ./plan { Plan, decide }
import ./state { State }
import ./submission { Output, Submission }

// In these tests, a file's contents stand for its digest. The words after the first are its refs.
fn output_of(contents: Str) -> Output {
  Output { digest: contents, declared: contents.split(' ').list()[1..].map(word => SitePath(word)) }
}

pub fn submission_of(builder: Builder, files: [(SitePath, Text)]) -> Submission {
  Submission { builder, outputs: Map.of(files, ((path, contents)) => (path, output_of(contents))) }
}

pub fn put(edit state: State, path: SitePath, digest: Str) {
  for folder in folders_above(path) { state.disk.entries[folder] = :folder }
  state.disk.entries[path] = :file(digest)
}

pub fn publish(edit state: State, builder: Builder, files: [(SitePath, Text)]) -> ignorable Plan {
  submit(edit state, submission_of(builder, files))
}

pub fn submit(edit state: State, submission: Submission) -> ignorable Plan {
  plan = decide(state, submission)
  for path in plan.removals.keys() + plan.emptied_folders { state.disk.entries.swap_remove(path) }
  for path in plan.writes { put(edit state, path, submission.outputs[path].digest) }
  state.ledger = plan.ledger
  plan
}
