// Finds the addresses in CSS. It splits tokens as CSS Syntax Level 3 says, mistakes and all.
import scan { Scanner }

const spaces = ascii_set(" \t\n")
const hex_digits = ascii_set("0123456789abcdefABCDEF")

fn is_in_names(c: Char) -> Bool {
  c is 'a'..='z' | 'A'..='Z' | '0'..='9' | '-' | '_' or Int(c) >= 0x80
}

fn is_at_escape(css: Scanner) -> Bool {
  css.rest.starts_with("\\") and not css.rest.starts_with("\\\n")
}

// Reads what follows a backslash.
fn read_escape(edit css: Scanner) -> Char {
  digits = css.rest.first_bytes(6)
  hex = digits[..digits.skip(0, hex_digits)]
  code = hex.parse_digits(16) else return css.next() else '\u{fffd}'
  _ = css.eat(hex) and (css.eat(" ") or css.eat("\t") or css.eat("\n"))
  if code == 0 { '\u{fffd}' } else { Char.of(u32(code)) else '\u{fffd}' }
}

// A number's digits count too, so that the unit in `1url(a)` isn't taken for a function.
fn read_name(edit css: Scanner) -> Text {
  var name = ""
  loop {
    name.add(css.eat_chars_while(is_in_names))
    if not is_at_escape(css) { return name }
    _ = css.next()
    name.push_char(read_escape(edit css))
  }
}

// Reads what follows an opening quote. A line break spoils a string, but the file's end doesn't.
fn read_string(edit css: Scanner, quote: Char) -> Text? {
  var text = ""
  while css.next() is some(c) and c != quote {
    match c {
      '\n' => return none
      '\\' => if not css.eat("\n") and not css.is_at_end() { text.push_char(read_escape(edit css)) }
      else => text.push_char(c)
    }
  }

  text
}

// Reads an address that has no quotes, and its closing bracket. Returns none if it's spoiled.
fn read_bare_url(edit css: Scanner) -> Text? {
  var text = "", is_spoiled = false
  while css.next() is some(c) and c != ')' {
    if c == '\\' and not css.rest.starts_with("\n") {
      text.push_char(read_escape(edit css))
    } else if c is ' ' | '\t' | '\n' {
      css.skip_while(spaces)
      if css.peek() is some(after) and after != ')' { is_spoiled = true }
    } else if c is '\\' | '"' | '\'' | '(' | '\u{0}'..='\u{1f}' | '\u{7f}' {
      is_spoiled = true
    } else {
      text.push_char(c)
    }
  }

  if is_spoiled { none } else { text }
}

fn skip_spaces_and_comments(edit css: Scanner) {
  css.skip_while(spaces)
  while css.eat("/*") {
    _ = css.eat_until_text("*/")
    _ = css.eat("*/")
    css.skip_while(spaces)
  }
}

fn read_quoted_address(edit css: Scanner) -> Text? {
  if css.eat("\"") { return read_string(edit css, '"') }
  if css.eat("'") { read_string(edit css, '\'') } else { none }
}

// Reads at least one token, and returns its address if it has one.
fn read_token(edit css: Scanner) -> Text? {
  if css.eat("@") {
    if not read_name(edit css).equals_no_case_ascii("import") { return none }
    skip_spaces_and_comments(edit css)
    return read_quoted_address(edit css)
  }

  name = read_name(edit css)
  if name.equals_no_case_ascii("url") and css.eat("(") {
    css.skip_while(spaces)
    return if css.peek() is some('"' | '\'') {
      read_quoted_address(edit css)
    } else {
      read_bare_url(edit css)
    }
  }

  if not name.is_empty() or css.eat("<!--") { return none }
  match try css.next() {
    '"' => _ = read_string(edit css, '"')
    '\'' => _ = read_string(edit css, '\'')
    '#' => _ = read_name(edit css)
    else => {}
  }

  none
}

// Returns the address of each `url(…)` and `@import`, without its CSS escapes.
pub fn addresses_in(source: Str) -> List<Text> {
  var text = source.replace("\r\n", "\n").replace("\u{0}", "\u{fffd}")
  for line_break in ["\r", "\u{c}"] { text = text.replace(line_break, "\n") }

  var css = scan.new(text), addresses = List<Text>()
  while not css.is_at_end() {
    skip_spaces_and_comments(edit css)
    if read_token(edit css) is some(address) { addresses.push(address) }
  }

  addresses
}
