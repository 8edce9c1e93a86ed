// A slow, plain model of a site, written from the rules and sharing no code with the program.
// Its paths are few, so that builders often meet, and only "d" can be a folder.

pub const by_hand = "hand"

// A file's contents are words, and those after the first are the paths that it refers to.
pub type Files = Map<Text, Text>

type Folder = absent | made_by_publisher | made_by_hand

pub type Model {
  pub readonly files: Files = Map(),
  outputs: Map<Text, Files> = Map(),  // each builder's latest
  published: Files = Map(),           // outlives an edit by hand, and so do its references
  last_owners: Map<Text, Text> = Map(),
  folder: Folder = :absent,
}

pub fn Model.new() -> Model { Model {} }

pub fn refs_in(contents: Str) -> List<Text> {
  contents.split(' ').list()[1..].map(word => "{word}")
}

// Returns these paths, and all that they lead to.
pub fn closure(files: Files, starts: [Text]) -> Set<Text> {
  var reached = Set.of(starts)
  for _ in 0..files.size {
    for path, contents in files {
      if reached.has(path) { reached.extend(refs_in(contents)) }
    }
  }

  reached
}

fn clash(a: Str, b: Str) -> Bool { a.starts_with("{b}/") or b.starts_with("{a}/") }

pub fn Model.owners(self, path: Str) -> List<Text> {
  @outputs.keys().filter(builder => @outputs[builder].has(path)).sorted()
}

pub fn Model.has_folder(self) -> Bool { @folder != :absent }

// The files in the site as they were published, which is where their references come from.
pub fn Model.as_published(self) -> Files { @published.filter((path, _) => @files.has(path)) }

fn Model.users(self, path: Str) -> List<Text> {
  @files.keys().filter(user => refs_in(@published.get(user) else "").has(path))
}

// Returns false if a file or a folder is in the way.
pub fn Model.write_by_hand(edit self, path: Str) -> Bool {
  if @files.any((other, _) => clash(path, other)) or (path == "d" and @has_folder()) {
    return false
  }

  if path.starts_with("d/") and not @has_folder() { @folder = :made_by_hand }
  @files[path] = by_hand
  true
}

pub fn Model.delete_by_hand(edit self, path: Str) -> Bool { @files.swap_remove(path) is not none }

fn Model.collides(self, builder: Str, path: Str, contents: Str) -> Bool {
  for rival, outputs in @outputs {
    if rival == builder { continue }
    if outputs.any(
      (other, theirs) => clash(path, other) or (other == path and theirs != contents)
    ) {
      return true
    }
  }

  if path == "d" and @folder == :made_by_hand { return true }
  there = @files.get(path) else return false
  if there == contents { return false }
  if there == by_hand { return true }
  @owners(path).is_empty()
    and @last_owners[path] != builder
    and @users(path).any(user => @owners(user) != [builder])
}

// Returns false, and changes nothing, if the publication has to be refused.
pub fn Model.publish(edit self, builder: Str, outputs: Files) -> Bool {
  var next = copy self
  next.outputs[builder] = outputs
  for path in @outputs.get(builder)?.keys() else [] { next.last_owners[path] = builder }
  for path, contents in outputs {
    if @collides(builder, path, contents) { return false }
    if refs_in(contents).any(ref => not outputs.has(ref) and not @files.has(ref)) { return false }
    next.files[path] = contents
    next.published[path] = contents
  }

  held = next.published.keys().filter(path => {
    not next.owners(path).is_empty() or next.files.get(path) == by_hand
  })

  present = next.published.filter((path, _) => held.has(path) or next.files.has(path))
  needed = closure(present, held)
  next.files.retain((path, contents) => contents == by_hand or needed.has(path))
  next.published = present.filter((path, _) => needed.has(path))

  // A file that's in an output's way goes first, and so does everything that leads to it.
  on_disk = @as_published()
  for path, _ in @files {
    if not next.files.has(path) { continue }
    if closure(on_disk, [path])
        .any(used => @files.has(used) and outputs.any((output, _) => clash(output, used))) {
      return false
    }
  }

  is_occupied = next.files.any((path, _) => path.starts_with("d/"))
  if @folder != :made_by_hand {
    next.folder = if is_occupied { :made_by_publisher } else { :absent }
  }

  self = next
  true
}
