// What a builder hands in.
import io
import json
import ./contents
import ./ledger { Builder, Digest }
import ./paths { SitePath }

pub data Output { digest: Digest, refs: List<SitePath> = [] }

// `outputs` is complete, so the builder gives up any file of its own that isn't there.
pub data Submission { builder: Builder, outputs: Map<SitePath, Output> = Map() }

pub data Invalid { message: Text }

// Takes every file in the builder's own folder as an output.
pub fn read(builder: Builder, build: io.Folder) -> Submission {
  var outputs = Map<SitePath, Output>()
  for entry in build.walk(enter: _ => true) {
    if entry.stat.kind is :folder { continue }
    name = build.name_of(entry.name)
    if entry.stat.kind is not :file { fail Invalid { message: "{name} isn't a regular file" } }
    path = SitePath.of(entry.name)
      else fail Invalid { message: "{name} has a name that the publisher keeps for itself" }
    outputs[path] = Output { digest: contents.digest(build, path) }
  }

  Submission { builder, outputs }
}

// Takes a JSON object that lists, for any of the outputs, the paths that it refers to.
pub fn Submission.declare_refs(edit self, source: [u8]) {
  declared = json.decode<Map<SitePath, List<SitePath>>>(source) catch e {
    fail Invalid { message: "the references can't be read: {e}" }
  }

  for path, refs in declared {
    edit output = @outputs.get(path)
      else fail Invalid { message: "the references list {path}, which isn't in the build" }
    output.refs = refs
  }
}
