// Finds the addresses in HTML.
import html { Tag }
import scan
import ./markup { Markup }
import ./stylesheet

const spaces = ascii_set(" \t\n\r\u{c}")
const spaces_and_commas = ascii_set(" \t\n\r\u{c},")

const loading_rels: List<Text> = [
  "stylesheet", "icon", "apple-touch-icon", "preload", "modulepreload", "manifest",
]

// `base` is the href of the first `<base>` that has one.
pub data Page { base: Text? = none, addresses: List<Text> = [] }

// An address may hold commas, as may brackets in the sizes that follow it.
fn addresses_in_srcset(srcset: Str) -> List<Text> {
  var list = scan.new(srcset), addresses = List<Text>()
  loop {
    list.skip_while(spaces_and_commas)
    if list.is_at_end() { return addresses }
    address = list.eat_until_one_of(spaces)
    addresses.push(address.trim_end_chars(","))
    if address.ends_with(",") { continue }
    while list.next() is some(c) and c != ',' {
      if c == '(' { _ = list.eat_until(')') }
    }
  }
}

fn is_loading(rel: Str) -> Bool {
  rel.split_in(spaces).any(word => loading_rels.has(word.lower_ascii()))
}

fn addresses_in_attribute(tag: Tag, attribute: Str, value: Str) -> List<Text> {
  // Outside an SVG, a browser reads <image> as <img>.
  element = if tag.name == "image" and not tag.foreign { "img" } else { tag.name[..] }
  match (attribute, element) {
    ("src", "script" | "img" | "source" | "video" | "audio" | "track" | "embed") => [value]
    ("srcset", "img" | "source") => addresses_in_srcset(value)
    ("poster", "video") => [value]
    ("href", "link") if is_loading(tag.get("rel") else "") => [value]
    ("style", _) => stylesheet.addresses_in(value)
    else => []
  }
}

pub fn read(source: Str) -> Page {
  var page = Page {}, tokens = Markup(source)
  var style: Text? = none  // what has been read of a style element, whose text may come in pieces
  while tokens.next() is some(token) {
    if token is :start(_) | :end(_) and style.take() is some(css) {
      page.addresses.append(stylesheet.addresses_in(css))
    }

    match token {
      :start(tag) => {
        for (attribute, value) in tag.attributes {
          page.addresses.append(addresses_in_attribute(tag, attribute, value))
        }

        match tag.name {
          "style" if not (tag.foreign and tag.is_self_closing) => style = ""
          "base" if not tag.foreign and not tokens.is_in_template() and page.base is none =>
            page.base = tag.get("href")
          else => {}
        }
      }
      :text(text) => if edit style is some(css) { css.add(text) }
      :end(_) | :comment(_) => {}
    }
  }

  page.addresses.append(stylesheet.addresses_in(style else ""))
  page
}
