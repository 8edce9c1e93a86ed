// Paths inside a site. Each has only one spelling, so two of them name the same place exactly when
// they're equal.
import system

// The publisher's own folder, at the top of the site.
pub const state_folder = ".sitepub"

pub type SitePath = Text
  where is_site_path(it), "must be a path below the site, such as css/main.css, and not in .sitepub"

fn is_site_path(text: Str) -> Bool {
  text.split('/').all(name => name != "" and name != "." and name != "..")
    and text.cut('/').0 != state_folder
    and not text.has(0)
    and system.encode_file_name(text) is not none
}

// Returns the folder that holds this path, or none at the top of the site.
pub fn parent(path: SitePath) -> SitePath? {
  slash = try path.find_last('/')
  SitePath(path[..slash])
}

pub spec fn is_below(path: SitePath, folder: SitePath) -> Bool {
  path.starts_with(folder) and path.size > folder.size and path[folder.size] == '/'
}

// Returns the folders that this path is in, outermost first.
pub fn folders_above(path: SitePath) -> List<SitePath> {
  claim every folder in result { is_below(path, folder) }
  claim every folder: SitePath {
    if is_below(path, folder) { result.has(folder) }
  }

  var folders = List<SitePath>()
  for at, byte in path.bytes {
    if byte == '/' { folders.push(SitePath(path[..at])) }
  }

  folders
}

// Whether this path is one of `tops`, or is below one.
pub fn is_among(path: SitePath, tops: Set<SitePath>) -> Bool {
  tops.has(path) or folders_above(path).any(folder => tops.has(folder))
}
