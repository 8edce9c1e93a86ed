// Reads what the site's pages and stylesheets refer to now, whoever wrote them.
import io
import ./messages { warn_unreadable }
import ./paths { SitePath, state_folder }
import ./ref_graph { RefGraph }
import ./references

// The pages and stylesheets that have been looked at.
pub data Pages {
  loads: RefGraph = RefGraph {},
  unreadable: Set<SitePath> = Set(),  // with the folders that couldn't be listed
  is_whole: Bool = false,             // whether the whole site was searched
}

// Names a page or a folder that can't be read, once.
pub fn Pages.give_up_on(edit self, path: SitePath, failure: io.Error) {
  if @unreadable.add(path) { warn_unreadable(failure) }
}

// Whether this is the path of a page or a stylesheet that hasn't been tried yet.
pub fn Pages.is_unread(self, path: SitePath) -> Bool {
  references.format_of(path) is not none and not @loads.refs.has(path) and not @unreadable.has(path)
}

// Does nothing unless there's a page or a stylesheet at this path that hasn't been tried yet.
pub fn Pages.read(edit self, site: io.Folder, path: SitePath) {
  if not @is_unread(path) { return }
  contents = site.read(path) catch e {
    if e.reason is not :missing | :not_folder | :is_folder | :link | :not_file | :invalid {
      @give_up_on(path, e)
    }

    return
  }

  @loads.refs[path] = references.find(path, contents).paths
}

pub fn Pages.search(edit self, site: io.Folder) {
  claim if succeeds { @is_whole }

  listing = site.walk(
    enter: name => name != state_folder,
    on_failure: (name, failure) => @give_up_on(SitePath.of(name) else fail failure, failure),
  )

  for entry in listing {
    if entry.stat.kind is :file and SitePath.of(entry.name) is some(path) { @read(site, path) }
  }

  @is_whole = true
}
