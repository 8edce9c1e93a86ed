// Reads what the site's pages and stylesheets refer to now, whoever wrote them.
import io
import ./messages { warn_unreadable }
import ./paths { SitePath, state_folder }
import ./ref_graph { RefGraph }
import ./references

// The pages and stylesheets that have been looked at.
pub data Pages {
  loads: RefGraph = RefGraph {},
  unreadable: Set<SitePath> = Set(),
  is_whole: Bool = false,  // whether the whole site was searched
}

// Does nothing unless there's a page or a stylesheet at this path that hasn't been tried yet.
pub fn Pages.read(edit self, site: io.Folder, path: SitePath) {
  if references.format_of(path) is none or @loads.refs.has(path) or @unreadable.has(path) { return }
  contents = site.read(path) catch e {
    if e.reason is not :missing | :not_folder | :is_folder | :link | :not_file {
      warn_unreadable(e)
      @unreadable.add(path)
    }

    return
  }

  @loads.refs[path] = references.find(path, contents).paths
}

pub fn Pages.search(edit self, site: io.Folder) {
  claim if succeeds { @is_whole }

  listing = site.walk(
    enter: name => name != state_folder,
    on_failure: (_, failure) => warn_unreadable(failure),
  )

  for entry in listing {
    if entry.stat.kind is :file and SitePath.of(entry.name) is some(path) { @read(site, path) }
  }

  @is_whole = true
}
