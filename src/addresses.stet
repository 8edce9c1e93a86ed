// Works out where in the site an address in a page or a stylesheet leads.
import system
import url
import ./paths { SitePath }

// A browser ignores these around an address.
const padding = ascii_set_where(c => c <= ' ')
const line_breaks_and_tabs = ascii_set("\t\n\r")
const query_or_fragment = ascii_set("?#")
const scheme_bytes = ascii_set_where(c => c.is_letter() or c.is_digit() or c is '+' | '-' | '.')

// What a file's addresses start from. It's a URL's path, so it begins with a slash and has escapes.
pub type Base { path: Text }

pub fn Base.of_file(path: SitePath) -> Base {
  name = system.encode_file_name(path) else panic("a site's path is a file's name")
  Base { path: "/{name.percent_encode(keep: "/")}" }
}

fn has_scheme(address: Str) -> Bool {
  address.get(0)?.is_letter() == true and address.get(address.skip(0, scheme_bytes)) == ':'
}

// Returns an address without its query and fragment, or none if it's outside the site.
fn local_part(address: Str) -> Text? {
  plain = address.trim_chars(padding).split_in(line_breaks_and_tabs).join("").replace("\\", "/")
  if has_scheme(plain) or plain.starts_with("//") { return none }
  "{plain.cut_in(query_or_fragment).0}"
}

fn Base.join(self, part: Str) -> Text {
  folder = if part.starts_with("/") { "" } else { "{@path.cut_last('/').0}/" }
  url.remove_dot_segments(folder + part)
}

// Returns the base that a page's `<base href>` gives it, or none if that's outside the site.
pub fn Base.moved_to(self, href: Str) -> Base? {
  part = try local_part(href)
  if part.is_empty() { self } else { Base { path: @join(part) } }
}

// Returns the path that an address leads to, or none if it's to be ignored. That needn't be a
// SitePath: a folder's ends in a slash, for one.
pub fn Base.resolve(self, address: Str) -> Text? {
  part = try local_part(address)
  if part.is_empty() { return none }

  // The browser has sent this much. A web server decodes it, merges its slashes, and then removes
  // any dots that the decoding has brought out.
  var path = system.decode_file_name(@join(part).percent_decode_lenient())
  while path.contains("//") { path = path.replace("//", "/") }
  path = url.remove_dot_segments(path, escaped_dots: false)
  if path == "/" { path } else { "{path.trim_prefix("/")}" }
}
