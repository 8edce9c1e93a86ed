// What a builder hands in.
import io
import json
import ./build_folder { Build }
import ./contents
import ./ledger { Builder, Digest }
import ./paths { SitePath }
import ./references { References }

pub data Output { digest: Digest, declared: List<SitePath> = [], found: References = References {} }

pub fn Output.refs(self) -> List<SitePath> {
  claim every ref: SitePath {
    result.has(ref) == (@declared.has(ref) or @found.paths.has(ref))
  }

  @declared + @found.paths
}

// How many seconds a file is held for, in place of being removed.
pub type Grace = Int where 0 <= it <= 31_536_000

// `outputs` is complete, so the builder gives up any file of its own that isn't there.
pub data Submission {
  builder: Builder,
  outputs: Map<SitePath, Output> = Map(),
  allows_missing: Bool = false,  // whether a found reference may lead to no file
  grace: Grace = 0,
}

// Returns all that the outputs refer to.
pub fn Submission.refs(self) -> Set<SitePath> {
  claim every ref: SitePath {
    result.has(ref) == any _, output in @outputs { output.refs().has(ref) }
  }

  var refs = Set<SitePath>()
  for _, output in @outputs { refs.extend(output.refs()) }
  refs
}

pub fn Submission.end_of_grace(self, start: Moment) -> Moment {
  // A Moment ends about 18,000 years from now.
  claim result.micros() == min(start.micros() + @grace * 1_000_000, 1 << 59)

  start + Duration.from_seconds(@grace)
}

pub data Invalid { message: Text }

// A page is read only once, so that its references are those of the contents that were hashed.
fn read_output(build: io.Folder, path: SitePath) -> Output {
  if references.format_of(path) is none { return Output { digest: contents.digest(build, path) } }
  var whole = List<u8>()
  digest = contents.stream(build, path, piece => whole.extend(piece))
  Output { digest, found: references.find(path, whole) }
}

// Takes every file in the builder's own folder as an output.
pub fn read(builder: Builder, build: Build) -> Submission {
  var outputs = Map<SitePath, Output>()
  for file, stat in build.files {
    name = build.folder.name_of(file)
    if stat.kind is not :file { fail Invalid { message: "{name} isn't a regular file" } }
    path = SitePath.of(file)
      else fail Invalid { message: "{name} has a name that the publisher keeps for itself" }
    outputs[path] = read_output(build.folder, path)
  }

  Submission { builder, outputs }
}

// Takes a JSON object that lists, for any of the outputs, the paths that it refers to.
pub fn Submission.declare_refs(edit self, source: [u8]) {
  declared = json.decode<Map<SitePath, List<SitePath>>>(source) catch e {
    fail Invalid { message: "the references can't be read: {e}" }
  }

  for path, refs in declared {
    edit output = @outputs.get(path)
      else fail Invalid { message: "the references list {path}, which isn't in the build" }
    output.declared = refs
  }
}
