// The reasons to refuse a publication.
import ./layout { Obstacle, Room }
import ./ledger { Builder, Digest, Records }
import ./paths { SitePath }
import ./rules { is_file, is_free_for, keeps_assets, spares_users }
import ./state { State }
import ./submission { Submission }

// Who stands in the way.
pub type Holder = builders(List<Builder>) | leftover(Builder) | hand

// An output's reference that leads to no file.
pub data Missing { output: SitePath, ref: Text }

pub type Conflict =
  | different_contents(path: SitePath, holder: Holder)
  | needs_folder(output: SitePath, file: SitePath, holder: Holder)
  | needs_file(output: SitePath, entry: SitePath, holder: Holder)
  | in_use(obstacle: SitePath, user: SitePath)
  | missing_declared_ref(Missing)
  | missing_found_ref(Missing)

pub data Refused { conflicts: List<Conflict> }

fn Holder.text(self) -> Text {
  match self {
    :builders(names) => "published by {names.join(", ")}"
    :leftover(name) => "left by {name} and still in use"
    :hand => "added or edited by hand"
  }
}

pub fn Missing.text(self) -> Text {
  "{@output} refers to {@ref}, which isn't a file in the site or the build"
}

pub fn Conflict.text(self) -> Text {
  match self {
    :different_contents(path, holder) => "{path} has different contents, {holder.text()}"
    :needs_folder(output, file, holder) =>
      "{output} needs a folder, but {file} is a file {holder.text()}"
    :needs_file(output, entry, holder) if entry == output => "{output} is a folder {holder.text()}"
    :needs_file(output, entry, holder) => "{output} is a folder that holds {entry}, {holder.text()}"
    :in_use(obstacle, user) => "{obstacle} would have to go first, but {user} still refers to it"
    :missing_declared_ref(missing) => missing.text()
    :missing_found_ref(missing) => "{missing.text()}. To publish it anyway, pass --allow-missing"
  }
}

fn holder_of(state: State, kept: Records, path: SitePath) -> Holder {
  record = kept.get(path) else return :hand
  if not record.owners.is_empty() { return :builders(record.owners) }
  if record.left_by is some(name) and state.is_as_published(path) { return :leftover(name) }
  :hand
}

fn is_owned_only_by(state: State, builder: Builder, path: SitePath) -> Bool {
  state.ledger.files.get(path) is some(record) and record.owners == [builder]
}

// A leftover may be replaced by the builder who left it, or by the only one who still uses it.
fn leftover_rival(state: State, builder: Builder, path: SitePath, users: [SitePath]) -> Holder? {
  left_by = try state.ledger.files[path].left_by
  if left_by == builder or users.all(user => is_owned_only_by(state, builder, user)) { return none }
  :leftover(left_by)
}

spec fn lists_users(users: [SitePath], state: State, path: SitePath) -> Bool {
  (every user, record in state.ledger.files {
    if keeps_assets(state, user, record) and record.refs.has(path) { users.has(user) }
  })
    and every user, refs in state.loads().refs {
      if refs.has(path) { users.has(user) }
    }
}

// Returns whoever stops this builder from having these contents at this path.
fn rival(
  state: State,
  builder: Builder,
  path: SitePath,
  digest: Digest,
  users: [SitePath],
) -> Holder? {
  claim if result is none { is_free_for(state, builder, path, digest) }
  claim if result is none and lists_users(users, state, path) {
    spares_users(state, builder, path, digest)
  }

  // Another builder's file counts even if it has gone from the disk, since that one will restore
  // it.
  others = state.other_owners(path, builder)
  if not others.is_empty() and state.ledger.files[path].digest != digest {
    return :builders(others)
  }

  match state.disk.at(path) {
    :nothing | :folder => none
    :file(found) if found == digest => none
    :file(_) if state.is_as_published(path) => leftover_rival(state, builder, path, users)
    :file(_) | :special => :hand
  }
}

fn in_contents(state: State, submission: Submission) -> List<Conflict> {
  claim if result.is_empty() {
    every path, output in submission.outputs {
      is_free_for(state, submission.builder, path, output.digest)
    }
  }

  claim if result.is_empty() {
    every path, output in submission.outputs {
      spares_users(state, submission.builder, path, output.digest)
    }
  }

  users = state.users()
  var conflicts = List<Conflict>()
  for path, output in submission.outputs {
    if rival(state, submission.builder, path, output.digest, users.get(path) else [])
        is some(holder) {
      conflicts.push(:different_contents(path, holder))
    }
  }

  conflicts
}

// A link doesn't count as a file, since nothing would protect the file that it leads to.
fn in_declared_refs(state: State, submission: Submission) -> List<Conflict> {
  claim result.is_empty() == every _, output in submission.outputs {
    every ref in output.declared { submission.outputs.has(ref) or is_file(state, ref) }
  }

  var conflicts = List<Conflict>()
  for path, output in submission.outputs {
    for ref in output.declared {
      if not submission.outputs.has(ref) and not state.disk.has_file(ref) {
        conflicts.push(:missing_declared_ref(Missing { output: path, ref }))
      }
    }
  }

  conflicts
}

pub spec fn are_found_refs_there(state: State, submission: Submission) -> Bool {
  every _, output in submission.outputs {
    output.found.dead_ends.is_empty() and every ref in output.found.paths {
      submission.outputs.has(ref)
        or is_file(state, ref) and not state.disk.presumed.has(ref)
        or output.declared.has(ref)
    }
  }
}

// Leaves out those that are declared too, since no option lets them through.
pub fn missing_found_refs(state: State, submission: Submission) -> List<Missing> {
  claim result.is_empty() == are_found_refs_there(state, submission)

  var missing = List<Missing>()
  for path, output in submission.outputs {
    absent = output.found.paths.filter(ref => {
      not submission.outputs.has(ref)
        and (not state.disk.has_file(ref) or state.disk.presumed.has(ref))
        and not output.declared.has(ref)
    })

    missing.append(absent.map(ref => Missing { output: path, ref }))
    missing.append(output.found.dead_ends.map(ref => Missing { output: path, ref }))
  }

  missing
}

fn in_found_refs(state: State, submission: Submission) -> List<Conflict> {
  claim result.is_empty() == (submission.allows_missing or are_found_refs_there(state, submission))

  if submission.allows_missing { return [] }
  missing_found_refs(state, submission).map(missing => :missing_found_ref(missing))
}

// Takes the obstacles that can't be removed. One conflict is enough for each contested path.
fn in_layout(state: State, kept: Records, stuck: [Obstacle]) -> List<Conflict> {
  claim result.is_empty() == stuck.is_empty()

  var conflicts = Map<SitePath, Conflict>()
  for obstacle in stuck {
    (path, output) = (obstacle.path, obstacle.output)
    holder: Holder = if obstacle.is_folder { :hand } else { holder_of(state, kept, path) }
    if output.starts_with("{path}/") {
      conflicts[path] = :needs_folder(output, path, holder)
    } else {
      _ = conflicts.get_or_insert(output, :needs_file(output, path, holder))
    }
  }

  conflicts.values()
}

// The files in `early` go before anything is installed, so even a page that's about to be replaced
// would lose them.
fn in_early_removal(state: State, early: Set<SitePath>) -> List<Conflict> {
  claim if result.is_empty() {
    every user, record in state.ledger.files {
      if is_file(state, user) and any ref in record.refs { early.has(ref) } { early.has(user) }
    }
  }

  claim if result.is_empty() {
    every user, refs in state.loads().refs {
      if any ref in refs { early.has(ref) } { early.has(user) }
    }
  }

  var conflicts = List<Conflict>()
  all_users = state.live_users()
  for path, users in all_users {
    invariant if conflicts.is_empty() {
      every done, using in all_users {
        _rest.has(done) or not early.has(done) or every user in using { early.has(user) }
      }
    }

    if early.has(path) and users.first_where(user => not early.has(user)) is some(user) {
      conflicts.push(:in_use(path, user))
    }
  }

  conflicts
}

// Returns every reason to refuse. `kept` has the records that would be left if there were none.
pub fn all(state: State, submission: Submission, kept: Records, room: Room) -> List<Conflict> {
  in_contents(state, submission)
    + in_layout(state, kept, room.stuck)
    + in_early_removal(state, room.early_files)
    + in_declared_refs(state, submission)
    + in_found_refs(state, submission)
}
