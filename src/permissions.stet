// Creates drafts with the group, mode and ACL that their own folders would give them.
//
// Those can't just be set, since a setgid folder gives its group even to a user who isn't in it. So
// the system has to pass them on. An empty folder, the probe, is made in the site's folder, and is
// moved to the staging folder with what it has inherited. Drafts are then created in that.
import codec
import file_details
import io
import unix { FileInfo }
import ./journal { staging_folder }
import ./messages { complain }
import ./paths { SitePath, folders_above, parent, state_folder }
import ./survey { Survey }

const setgid_bit = 0o2000
const acl_attributes: List<Text> = ["system.posix_acl_default", "system.nfs4_acl"]

// Holds the latest probe's path, in case the run dies while that's still in the site.
const probe_note = "{staging_folder}/probe"

// What a folder passes on. The group counts even without setgid, as on a disk mounted with grpid.
data Defaults { group: Int, is_setgid: Bool, acls: List<Acl> }

// An ACL that can't be read is taken to differ from every other folder's.
type Acl = absent | known(List<u8>) | unreadable(folder: Text)

fn defaults_of(folder: io.Folder) -> Defaults {
  found = file_details.metadata_of(folder)
  acls = acl_attributes.map(name => match FileInfo.get_attribute(folder.handle, name) {
    :ok(acl) => Acl.known(acl)
    :failed(:missing | :unsupported) => Acl.absent
    :failed(:denied | :invalid) => Acl.unreadable(folder.name)
    :failed(reason) => fail folder.error("", reason)
  })

  Defaults { group: found.group, is_setgid: found.mode & setgid_bit != 0, acls }
}

fn noted_probe(site: io.Folder) -> SitePath? {
  noted = site.read_text(probe_note) catch e {
    if e.reason is not :missing | :denied | :not_folder | :link { fail e }
    return none
  }

  SitePath.of(noted)
}

// Leaves out a probe that the next publication will remove, so that it's in nobody's way.
pub fn hide_probe(site: io.Folder, edit disk: Survey) {
  probe = noted_probe(site) else return
  if disk.at(probe) is not :folder { return }
  names = site.list_names(probe) catch io.Error { reason: :denied, .. } { return }
  if names.is_empty() { disk.entries.retain((path, _) => path != probe) }
}

// This has to come before the note is cleared. If someone has put a file in a probe, it's theirs.
pub fn remove_probe(site: io.Folder) {
  probe = noted_probe(site) else return
  {
    _ = site.remove_folder_if_empty(probe, durable: false)

    // If it was moved already, that only lasts once both ends are synced.
    site.sync(staging_folder)
    site.sync(parent(probe) else "")
  } catch e {
    match e.reason {
      :link | :not_folder => {}  // A person has put something else there.
      :denied => complain("{e.unquoted()}. If that folder is there and empty, please remove it")
      else => fail e
    }
  }
}

// Makes `target` pass on what `folder` does. Returns false if this user or this disk won't let it.
fn take_probe(site: io.Folder, folder: Str, wanted: Defaults, target: Str) -> Bool {
  // A probe is only made once the next run could find it.
  claim before io.Folder.make_folders(_, made, _, _) {
    last io.Folder.save(_, note, noted, _, durable) returned _
      and note == probe_note
      and noted == made.bytes
      and durable
  }

  name = "{state_folder}-{codec.hex(Random.bytes(8))}"
  probe = if folder.is_empty() { name } else { "{folder}/{name}" }
  site.sync_all(["", state_folder])
  site.save(probe_note, probe)
  {
    site.make_folders(probe, durable: false)

    // A default ACL that's meant for files may not let even the owner enter a folder.
    mode = file_details.metadata_in(site, probe)?.mode else fail site.error(probe, :missing)
    usable = mode | 0o700 | if wanted.is_setgid { setgid_bit } else { 0 }
    if usable != mode { file_details.set_metadata(site, probe, mode: usable) }
    site.rename_new(probe, target)
  } catch e {
    if e.reason is not :denied | :unsupported | :cross_device { fail e }
    remove_probe(site)
    return false
  }

  // Linux clears setgid if the mode is changed by a user who isn't in the group.
  taken = defaults_of(site.subfolder(target))
  if not wanted.is_setgid or taken.is_setgid and taken.group == wanted.group { return true }
  site.remove(target, durable: false)
  false
}

// Creates one publication's drafts. Most sites' folders pass on just what the staging folder does,
// and need no probe.
pub type Drafter {
  staging_group: Int,
  // The folder to create a draft in, for each kind of defaults and each of the site's folders.
  by_defaults: Map<Defaults, Text>,
  by_folder: Map<Text, Text?> = Map(),
  warned: Set<Text> = Set(),
}

pub fn Drafter.new(site: io.Folder) -> Drafter {
  defaults = defaults_of(site.subfolder(staging_folder))
  Drafter { staging_group: defaults.group, by_defaults: Map.of_pairs([(defaults, staging_folder)]) }
}

// Returns a folder that passes on the same as this path's, or none if there can't be one.
fn Drafter.stand_in(edit self, site: io.Folder, disk: Survey, path: SitePath) -> Text? {
  // A folder that's yet to be made will inherit from the nearest one above it.
  folder = "{folders_above(path).last_where(above => disk.at(above) is :folder) else ""}"
  if @by_folder.get(folder) is some(known) { return known }

  wanted = if folder.is_empty() { defaults_of(site) } else { defaults_of(site.subfolder(folder)) }
  target = "{staging_folder}/folder-{@by_defaults.size}"
  if not @by_defaults.has(wanted) and take_probe(site, folder, wanted, target) {
    @by_defaults[wanted] = target
  }

  @by_folder[folder] = @by_defaults.get(wanted)
  @by_folder[folder]
}

// This is said before the file is visible, since a later run wouldn't touch it.
fn Drafter.warn(edit self, site: io.Folder, path: SitePath) {
  folder = parent(path) else ""
  if @warned.has(folder) { return }
  @warned.add(folder)
  complain("warning: can't give files in {site.name_of(folder)} the right group and permissions")
}

// Creates the empty draft for `path` at `place`.
pub fn Drafter.create(
  edit self,
  site: io.Folder,
  disk: Survey,
  path: SitePath,
  place: Str,
) -> io.File {
  // A replaced file keeps its own permissions, but may need its folder's help to keep its group.
  found = file_details.metadata_in(site, path)
  old_group: Int? = if found?.kind is some(:file) { found?.group } else { none }
  replacing: Str? = if old_group is none { none } else { path }
  stand_in: Text? = if old_group == @staging_group {
    staging_folder
  } else {
    @stand_in(site, disk, path)
  }

  first_place = if stand_in is some(folder) and folder != staging_folder {
    "{folder}/draft"
  } else {
    "{place}"
  }

  draft = site.create_new(first_place, replacing)
  if first_place != place { site.rename(first_place, place, durable: false) }
  is_right = match old_group {
    some(group) => file_details.metadata_of(draft).group == group
    none => stand_in is not none
  }

  if not is_right { @warn(site, path) }
  draft
}
