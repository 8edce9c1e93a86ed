// The site's folder. Every change to a file is made here, or by a module that this hands it to.
import io
import json
import ./build_folder { Build }
import ./contents
import ./inspection
import ./journal { Journal, draft_place, journal_file, removal_place, staging_folder }
import ./ledger { Digest, Ledger }
import ./paths { SitePath, parent, state_folder }
import ./permissions { Drafter }
import ./rescue
import ./schedule { Step, Wave }
import ./state { State }
import ./submission { Submission }

const ledger_file = "{state_folder}/ledger.json"

// A Site holds its lock for as long as it's open. The lock is on the folder itself, so taking it
// creates nothing, and it ends with the process, however that ends.
pub type Site { folder: io.Folder, lock: io.Lock, pub readonly has_waited: Bool }

pub data DamagedLedger { message: Text }

fn locked(take folder: io.Folder, shared: Bool) -> Site {
  var has_waited = false
  lock = folder.lock(wait: 0s, shared: shared) catch io.Error { reason: :busy, .. } {
    has_waited = true
    folder.lock(shared: shared)
  }

  Site { folder, lock, has_waited }
}

pub fn open_to_edit(path: Path) -> Site { locked(io.Folder.open_to_edit(path), shared: false) }

pub fn open_to_read(path: Path) -> Site { locked(io.Folder.open_to_read(path), shared: true) }

fn Site.read_ledger(self) -> Ledger {
  saved = @folder.read(ledger_file) catch io.Error { reason: :missing, .. } { return Ledger {} }
  ledger.decode(saved) catch e {
    fail DamagedLedger { message: "{@folder.name_of(ledger_file)} is damaged: {e}" }
  }
}

pub fn Site.state_to_publish(self, submission: Submission) -> State {
  inspection.to_publish(@folder, @read_ledger(), submission)
}

pub fn Site.state_to_trace(self, asked: Set<SitePath>) -> State {
  inspection.to_trace(@folder, @read_ledger(), asked)
}

// Files move in and out by way of the staging folder, and a move lasts once both ends are synced.
fn Site.sync_moves(self, folders: [Text]) {
  @folder.sync(staging_folder)
  @folder.sync_all(folders)
}

// An interrupted publication may have made changes that a power cut could still undo. They have to
// reach the disk before anything is built on them. Only the folders that it could have changed are
// synced, since others may be unreadable.
pub fn Site.sync_unfinished(self, state: State) {
  unfinished = state.ledger.unfinished else return
  var known = state.ledger.folders.keys()
  for path, record in state.ledger.files {
    if not record.is_by_hand { known.push(path) }
  }

  for path, record in unfinished.incoming {
    if not record.is_by_hand { known.push(path) }
  }

  folders = Set.of(known.filter_map(path => parent(path))).keys().filter_map(path => {
    if state.disk.at(path) is :folder { "{path}" } else { none }
  })

  @sync_moves(folders + [""])
}

pub fn Site.save_ledger(self, next: Ledger) {
  @folder.make_folders(state_folder)
  @folder.save(ledger_file, next.encode())
}

pub fn Site.save_journal(self, next: Journal) { @folder.save(journal_file, json.encode(next)) }

// The ledger is read as it was saved, since settling it drops the digests of replaced files.
pub fn Site.rescue_edits(self) {
  if @folder.stat(staging_folder)?.kind is some(:folder) {
    rescue.keep_edits(@folder, @read_ledger())
  }
}

pub fn Site.clear_staging(self) {
  permissions.remove_probe(@folder)
  @folder.remove_tree(staging_folder, durable: false)
}

// Copies these outputs onto the site's disk, where no page can see them yet. So a full disk, or a
// build that's still changing, stops a publication before it has changed the site.
pub fn Site.stage(
  self,
  state: State,
  build: read Build?,
  submission: Submission,
  writes: [SitePath],
) {
  @clear_staging()
  @folder.make_folders(staging_folder, durable: false)
  var drafter = Drafter(@folder)
  for path in writes {
    source = build else panic("outputs come with their build")
    draft = drafter.create(@folder, state.disk, path, draft_place(submission, path))
    copied = contents.stream(source.folder, path, piece => draft.add(piece))
    if copied != submission.outputs[path].digest { fail source.folder.error(path, :changed) }
    draft.close()
  }

  @folder.sync_tree(staging_folder)
}

fn Site.looks_like(self, name: Str, seen: io.Stat?) -> Bool {
  @folder.is_open_for_writing(name) != true and @folder.stat(name) == seen
}

// People don't take the lock, so a file is read again just before it goes. That still leaves an
// instant, so it's then moved aside and not destroyed, and is put back unless it looks the same.
fn Site.check_untouched(self, path: SitePath, published: Digest) -> io.Stat? {
  seen = @folder.stat(path)
  if contents.digest(@folder, path) != published or not @looks_like(path, seen) {
    fail @folder.error(path, :changed)
  }

  seen
}

fn Site.replace(self, path: SitePath, published: Digest, draft: Str) {
  seen = @check_untouched(path, published)

  // Some disks, such as NFS, can't swap two files.
  if not @folder.swap(draft, path, durable: false) {
    return @folder.rename(draft, path, durable: false)
  }

  // What came out may even be a folder, which only another swap can put back.
  if not @looks_like(draft, seen) {
    _ = @folder.swap(draft, path)
    fail @folder.error(path, :changed)
  }
}

fn Site.remove(self, path: SitePath, published: Digest, aside: Str) {
  seen = @check_untouched(path, published)
  @folder.rename(path, aside, durable: false)
  if not @looks_like(aside, seen) {
    @folder.rename_new(aside, path)
    fail @folder.error(path, :changed)
  }

  @folder.remove(aside, durable: false)
}

fn Site.take_step(self, state: State, submission: Submission, step: Step) {
  path = step.path
  match step.action {
    :make_folder => @folder.make_folders(path, durable: false)
    :add => @folder.rename_new(draft_place(submission, path), path, durable: false)
    :replace => @replace(path, state.ledger.files[path].digest, draft_place(submission, path))
    :remove => @remove(path, state.ledger.files[path].digest, removal_place(state, path))
    // If someone has just put a file in it, the folder stays, and is theirs from now on.
    :remove_folder => _ = @folder.remove_folder_if_empty(path, durable: false)
  }
}

pub fn Site.apply(self, state: State, submission: Submission, wave: Wave) {
  var changed_folders = Set<Text>()
  for step in wave {
    @take_step(state, submission, step)
    changed_folders.add(parent(step.path) else "")
  }

  if not wave.is_empty() { @sync_moves(changed_folders.keys()) }
}
