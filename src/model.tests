// A slow, plain model of a site, written from the rules and sharing no code with the program.

// A file's contents are words, and those after the first are the paths that it refers to. A plain
// word is declared. A page or a stylesheet may also have words that load a path.
pub type Files = Map<Text, Text>

type Refs = Map<Text, List<Text>>

// All that's in a site's folder.
pub data Tree { files: Files = Map(), folders: Set<Text> = Set(), links: Set<Text> = Set() }

// What a publication that was interrupted had set out to do.
data Intent { builder: Text, outputs: Files, persons_first: Set<Text>, inherited: Refs }

pub type Model {
  pub readonly tree: Tree = Tree {},
  pub readonly outputs: Map<Text, Files> = Map(),  // each builder's latest
  published: Files = Map(),                        // outlives an edit by hand, with its references
  persons_first: Set<Text> = Set(),                // files that a builder has only ever shared
  last_owners: Map<Text, Text> = Map(),
  publishers_folders: Set<Text> = Set(),
  unfinished: Intent? = none,
  extra_refs: Refs = Map(),   // from another version of a file that was edited by hand
  inherited: Refs = Map(),    // from a file's other builders
  pub readonly now: Int = 0,  // in seconds since the start of 1970, and less than a day
  held_until: Map<Text, Int> = Map(),
  interrupted_by: Map<Text, Text> = Map(),  // the builder who may give a file's hold afresh
  pub readonly just_held: List<Text> = [],
}

pub fn Model.new() -> Model { Model {} }

pub fn Model.wait(edit self, seconds: Int) { @now += seconds }

// This word loads the path, whether it's read as HTML or as CSS.
pub fn loading(path: Str) -> Text { "<img/src=/{path}>url(/{path})" }

fn loaded_by(word: Str) -> Text? { "{(try word.strip_prefix("<img/src=/")).cut('>').0}" }

pub fn refs_in(contents: Str) -> List<Text> {
  contents.split(' ').list()[1..].map(word => loaded_by(word) else "{word}")
}

pub fn loads_in(contents: Str) -> List<Text> {
  contents.words().filter_map(word => loaded_by(word))
}

pub fn declared_in(contents: Str) -> List<Text> {
  refs_in(contents.words().filter(word => loaded_by(word) is none).join(" "))
}

// Returns these paths, and all that they lead to.
pub fn closure(files: Files, starts: [Text]) -> Set<Text> {
  var reached = Set.of(starts)
  for _ in 0..files.size {
    for path, contents in files {
      if reached.has(path) { reached.extend(refs_in(contents)) }
    }
  }

  reached
}

fn is_below(path: Str, folder: Str) -> Bool { path.starts_with("{folder}/") }

pub fn clash(a: Str, b: Str) -> Bool { is_below(a, b) or is_below(b, a) }

fn folders_for(path: Str) -> List<Text> {
  (folder, some(_)) = path.cut_last('/') else return []
  folders_for(folder) + ["{folder}"]
}

pub fn Tree.paths(self) -> List<Text> { @files.keys() + @folders.keys() + @links.keys() }

pub fn Model.owners(self, path: Str) -> List<Text> {
  @outputs.keys().filter(builder => @outputs[builder].has(path)).sorted()
}

// Each file that was published, in the words that give the references that count for it.
fn Model.declared(self) -> Files {
  Map.of(@published.keys(), path => {
    (path, ([@published[path]] + (@extra_refs.get(path) else [])).join(" "))
  })
}

// Like `declared`, with what each file in the site loads now, whoever wrote it.
fn Model.counted(self) -> Files {
  var files = @declared()
  for path, contents in @tree.files {
    for ref in loads_in(contents) { files.get_or_insert(path, "unpublished").add(" {ref}") }
  }

  files
}

// The files in the site, with the references that count for them.
pub fn Model.live(self) -> Files {
  @settled().counted().filter((path, _) => @tree.files.has(path))
}

// The references that would outlast this builder's word on a file.
fn Model.to_inherit(self, builder: Str, path: Str, contents: Str) -> List<Text> {
  declared = @declared().get(path) else return []
  if @published[path] != contents and @tree.files.get(path) != contents { return [] }
  is_own = if @owners(path).is_empty() {
    @last_owners.get(path) == builder
  } else {
    @owners(path) == [builder]
  }

  if is_own { @inherited[path] } else { refs_in(declared) }
}

fn Model.inherit(edit self, path: Str, refs: [Text]) {
  @inherited[path] = refs
  @extra_refs[path] = refs
}

// What's known of the site, given what's now at the paths of an interrupted publication.
fn Model.settled(self) -> Model {
  var next = Model { ..self, unfinished: none }
  intent = @unfinished else return next
  for path, contents in intent.outputs {
    there = @tree.files.get(path) else continue
    if there == contents {
      next.inherit(path, intent.inherited[path])
      next.held_until.swap_remove(path)
      next.outputs.get_or_insert(intent.builder, Files())[path] = contents
      next.published[path] = contents
      next.persons_first.swap_remove(path)
      if intent.persons_first.has(path) { next.persons_first.add(path) }
    } else if not @published.has(path) {
      next.published[path] = contents
      next.persons_first.add(path)
      next.last_owners.swap_remove(path)
    } else if there != @published[path] {
      next.extra_refs.get_or_insert(path, []).extend(refs_in(contents))
    }
  }

  next
}

// Returns the site as a publication leaves it that has begun, and would have ended as `finished`.
// How far it got is up to the caller, who says so by `with_tree`.
pub fn Model.begun(self, builder: Str, finished: Model) -> Model {
  outputs = finished.outputs[builder]
  var next = @settled()
  for path in finished.just_held.filter(path => next.owners(path).is_empty()) {
    next.held_until[path] = finished.held_until[path]
    next.interrupted_by[path] = builder
  }

  for path in outputs.values().flat_map(contents => refs_in(contents)) {
    next.interrupted_by[path] = builder
  }

  Model {
    ..next,
    publishers_folders: @publishers_folders.union(finished.publishers_folders),
    unfinished: Intent {
      builder,
      outputs,
      persons_first: finished.persons_first,
      inherited: finished.inherited,
    },
  }
}

pub fn Model.with_tree(self, tree: Tree) -> Model { Model { ..self, tree } }

pub fn Model.is_unfinished(self) -> Bool { @unfinished is not none }

// The files and folders that no builder may remove.
pub fn Model.persons_paths(self) -> Set<Text> {
  settled = @settled()
  @persons_folders().union(Set.of(@tree.files.keys().filter(path => settled.is_persons(path))))
}

fn Model.users(self, path: Str) -> List<Text> {
  counted = @counted()
  counted.keys().filter(user => {
    refs_in(counted[user]).has(path) and (@tree.files.has(user) or not @owners(user).is_empty())
  })
}

fn Model.is_persons(self, path: Str) -> Bool {
  @tree.files.has(path)
    and (@persons_first.has(path) or @tree.files.get(path) != @published.get(path))
}

// Makes the folders for something new at this path. Returns false if anything is in the way.
fn Model.make_room(edit self, path: Str) -> Bool {
  if @tree.paths().has(path) { return false }
  if folders_for(path).any(above => @tree.files.has(above) or @tree.links.has(above)) {
    return false
  }

  @tree.folders.extend(folders_for(path))
  true
}

// Each of these four returns false, and changes nothing, if the disk wouldn't allow it.
pub fn Model.write_by_hand(edit self, path: Str, contents: Str) -> Bool {
  if not @tree.files.has(path) and not @make_room(path) { return false }
  @tree.files[path] = contents
  true
}

pub fn Model.make_folder_by_hand(edit self, path: Str) -> Bool {
  @make_room(path) and @tree.folders.add(path)
}

pub fn Model.link_by_hand(edit self, path: Str) -> Bool {
  @make_room(path) and @tree.links.add(path)
}

pub fn Model.delete_by_hand(edit self, path: Str) -> Bool {
  if not @tree.paths().has(path) { return false }
  @tree.files.retain((other, _) => other != path and not is_below(other, path))
  @tree.folders.retain(other => other != path and not is_below(other, path))
  @tree.links.retain(other => other != path and not is_below(other, path))
  true
}

fn Model.persons_folders(self) -> Set<Text> { @tree.folders.difference(@publishers_folders) }

fn Model.collides(self, builder: Str, path: Str, contents: Str) -> Bool {
  for rival, outputs in @outputs {
    if rival == builder { continue }
    if outputs.any(
      (other, theirs) => clash(path, other) or (other == path and theirs != contents)
    ) {
      return true
    }
  }

  if @tree.links.any(link => link == path or clash(link, path)) { return true }
  if @persons_folders().any(folder => folder == path or is_below(folder, path)) { return true }
  there = @tree.files.get(path) else return false
  if there == contents { return false }
  if @is_persons(path) { return true }
  @owners(path).is_empty()
    and @last_owners[path] != builder
    and @users(path).any(user => @owners(user) != [builder])
}

// Each output, with each path that it loads and that's in neither the site nor the build.
pub fn Model.missing_loads(self, outputs: Files) -> Set<(Text, Text)> {
  var missing = Set<(Text, Text)>()
  for path, contents in outputs {
    for ref in loads_in(contents) {
      if not outputs.has(ref) and not @tree.files.has(ref) { missing.add((path, ref)) }
    }
  }

  missing
}

// Returns false, and changes nothing, if the publication has to be refused.
pub fn Model.publish(
  edit self,
  builder: Str,
  outputs: Files,
  allows_missing: Bool,
  grace: Int,
) -> Bool {
  if not allows_missing and not @missing_loads(outputs).is_empty() { return false }
  var next = @settled()
  if not next.publish_settled(builder, outputs, grace) { return false }
  self = next
  true
}

// The files that stay if these do, and the builders' and the people's.
fn Model.needed_with(self, held: [Text]) -> Set<Text> {
  counted = @counted()
  staying = counted.keys().filter(path => not @owners(path).is_empty() or @is_persons(path)) + held
  present = counted.filter((path, _) => staying.has(path) or @tree.files.has(path))
  closure(present, staying).filter(path => present.has(path))
}

// Ends the holds that this publication ends, and gives those that it gives.
fn Model.update_holds(edit self, builder: Str, outputs: Files, grace: Int) {
  had_holds = @held_until.keys().filter(path => @interrupted_by.get(path) != builder)
  @held_until.retain((path, until) => {
    @now < until and @tree.files.has(path) and not outputs.any((output, contents) => {
      output == path or refs_in(contents).has(path) or clash(output, path)
    })
  })

  needed = @needed_with(had_holds.filter(path => @held_until.has(path)))
  @just_held = @tree.files.keys().sorted().filter(path => {
    grace > 0
      and not needed.has(path)
      and not @is_persons(path)
      and not path.ends_with(".html")
      and not outputs.any((output, _) => clash(output, path))
      and not had_holds.has(path)
  })

  @interrupted_by.retain((path, other) => other != builder and @held_until.has(path))
  for path in @just_held {
    @held_until[path] = max(@held_until.get(path) else 0, @now + grace)
  }
}

fn Model.publish_settled(edit self, builder: Str, outputs: Files, grace: Int) -> Bool {
  var next = copy self
  next.outputs[builder] = outputs
  for path in @outputs.get(builder)?.keys() else [] {
    next.last_owners[path] = builder
    if @owners(path).size > 1 { next.inherit(path, refs_in(@declared()[path])) }
  }

  next.persons_first.retain(path => not outputs.has(path))
  for path, contents in outputs {
    if @collides(builder, path, contents) { return false }
    if declared_in(contents).any(ref => not outputs.has(ref) and not @tree.files.has(ref)) {
      return false
    }

    if @is_persons(path) { next.persons_first.add(path) }
    next.inherit(path, @to_inherit(builder, path, contents))
    next.tree.files[path] = contents
    next.published[path] = contents
  }

  next.update_holds(builder, outputs, grace)
  needed = next.needed_with(next.held_until.keys())
  next.tree.files.retain((path, _) => @is_persons(path) or needed.has(path))
  next.published.retain((path, _) => needed.has(path))
  next.extra_refs.retain((path, _) => needed.has(path))

  // A file that's in an output's way goes first, and so does everything that leads to it.
  on_disk = @live()
  for path, _ in @tree.files {
    if not next.tree.files.has(path) { continue }
    if closure(on_disk, [path])
        .any(used => @tree.files.has(used) and outputs.any((output, _) => clash(output, used))) {
      return false
    }
  }

  next.tree.folders = @persons_folders()
  next.tree.folders.extend(next.tree.paths().flat_map(path => folders_for(path)))
  next.publishers_folders = next.tree.folders.difference(@persons_folders())
  self = next
  true
}

fn Model.holders(self, path: Str) -> Text {
  if not @owners(path).is_empty() { return "owned by {@owners(path).join(", ")}" }
  if @published.has(path) and not @persons_first.has(path) { return "left by {@last_owners[path]}" }
  "added by hand"
}

fn Model.remark(self, path: Str) -> Text {
  published = @published.get(path) else return ""
  if not @tree.paths().has(path) { return ", but missing" }
  there = @tree.files.get(path) else return ", but replaced by hand"
  if there != published { return ", but edited by hand" }
  if @persons_first.has(path) and not @owners(path).is_empty() { ", and added by hand" } else { "" }
}

fn Model.hold_remark(self, path: Str) -> Text {
  until = @held_until.get(path) else return ""
  if until <= @now { return "" }
  parts = [until / 3600, until / 60 % 60, until % 60].map(part => part.zero_pad(2))
  ", held until 1970-01-01T{parts.join(":")}Z"
}

// What `owners` prints, for these paths or for the whole site.
pub fn Model.trace(self, asked: [Text]) -> List<Text> {
  if @is_unfinished() { return @settled().trace(asked) }
  shown = if asked.is_empty() {
    @published.keys()
  } else {
    Set.of(@published.keys() + @tree.files.keys() + @tree.links.keys())
      .keys()
      .filter(path => asked.any(top => path == top or is_below(path, top)))
  }

  var lines = List<Text>()
  for path in shown.sorted() {
    lines.push("{path}: {@holders(path)}{@remark(path)}{@hold_remark(path)}")
    for user in @users(path).sorted() {
      remark = if @tree.files.has(user) { "" } else { @remark(user) }
      lines.push("  used by {user}, {@holders(user)}{remark}")
    }
  }

  lines
}

pub fn Model.knows(self, path: Str) -> Bool { @tree.paths().has(path) or @published.has(path) }
