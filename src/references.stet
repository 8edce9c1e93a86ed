// Finds what a page or a stylesheet loads.
import ./addresses { Base }
import ./page
import ./paths { SitePath }
import ./stylesheet

pub type Format = html | css

// Returns none for a file that isn't read for references.
pub fn format_of(path: Str) -> Format? {
  match (try path.cut_last('.').1).lower_ascii() {
    "html" | "htm" => :html
    "css" => :css
    else => none
  }
}

// Each is listed once. A dead end is a place where no file of the site could be, such as `img/`.
pub data References { paths: List<SitePath> = [], dead_ends: List<Text> = [] }

fn resolved(base: Base, addresses: [Text]) -> References {
  var found = References {}
  for place in Set.of(addresses.filter_map(address => base.resolve(address))) {
    if SitePath.of(place) is some(path) {
      found.paths.push(path)
    } else {
      found.dead_ends.push(place)
    }
  }

  found
}

pub fn find(path: SitePath, contents: [u8]) -> References {
  format = format_of(path) else return References {}
  text = contents.utf8_lossy()
  base = Base.of_file(path)
  match format {
    :css => resolved(base, stylesheet.addresses_in(text.trim_prefix("\u{feff}")))
    :html => {
      read = page.read(text)
      moved = base.moved_to(read.base else "") else return References {}
      resolved(moved, read.addresses)
    }
  }
}
