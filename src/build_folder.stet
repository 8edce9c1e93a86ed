// A builder's own folder. It's read before the site is locked, so it may have changed by then.
import file_details
import io
import ./contents
import ./ledger { Digest }

// `files` has all that was in it at `listed_at`, but for folders.
pub type Build {
  path: Path,
  pub readonly folder: io.Folder,
  pub readonly files: Map<Text, io.Stat>,
  listed_at: Moment,
}

pub data BuildChanged { name: Text }

pub fn Build.open(path: Path) -> Build {
  folder = io.Folder.open_to_read(path)
  listed_at = Clock.now()
  entries = folder.walk(enter: _ => true).filter(entry => entry.stat.kind is not :folder)
  Build { path, folder, files: Map.of(entries, entry => (entry.name, entry.stat)), listed_at }
}

// Whether the disk's own records show that a file hasn't been written since the earlier listing. A
// builder can set back the time that a file was modified, but not the time that it was changed.
fn Build.is_untouched(self, name: Str, earlier: Build) -> Bool {
  if @files.get(name) != earlier.files.get(name) { return false }
  changed = file_details.metadata_in(@folder, name)?.changed else return false

  // A disk's clock runs up to one tick behind, and some disks only count whole seconds.
  tick = if changed.subsecond_nanos == 0 { 3s } else { 50ms }
  changed.moment() + tick < earlier.listed_at
}

// Opens the build again, since another folder may have taken its name, and fails unless it still
// has just these contents. Reading them all again is slow, so only a thorough check does that.
pub fn Build.reopen(self, digest_of: fn(Str) -> Digest?, is_thorough: Bool) -> Build {
  {
    now = Build.open(@path)
    is_same = now.files.size == @files.size and now.files.all((name, stat) => {
      digest = digest_of(name) else return false
      stat.kind is :file
        and (not is_thorough and now.is_untouched(name, self)
          or contents.digest(now.folder, name) == digest)
    })

    if is_same { return now }
  } catch e {
    if e.reason is not :missing | :changed | :not_folder | :is_folder | :link { fail e }
  }

  fail BuildChanged { name: @folder.name }
}
