// The elements that are open at a point in a page, by the HTML standard's rules for building a
// tree. Nothing here walks the stack, so that a page of unclosed tags isn't slow to read.
import html { Tag }

type Language = html | svg | math

// What the standard does with an HTML element's tags.
type Kind =
  | ordinary    // A block that's open inside it hides it from its end tag.
  | formatting  // It opens again if another tag closes it.
  | block
  | wall        // It hides what's around it from most end tags.
  | table_part  // It only opens in a table.
  | untracked   // Its end tag closes nothing that's inside it.

table kind_of(name: Str) -> Kind {
  "a" or "b" or "big" or "code" or "em" or "font" or "i" or "nobr" => :formatting
  "s" or "small" or "strike" or "strong" or "tt" or "u" => :formatting
  "address" or "article" or "aside" or "blockquote" or "button" or "center" => :block
  "dd" or "details" or "dialog" or "dir" or "div" or "dl" or "dt" => :block
  "fieldset" or "figcaption" or "figure" or "footer" or "form" or "header" => :block
  "h1" or "hgroup" or "li" or "listing" or "main" or "menu" or "nav" => :block
  "ol" or "p" or "pre" or "search" or "section" or "summary" or "ul" => :block
  "applet" or "marquee" or "object" or "select" or "table" or "template" => :wall
  "caption" or "tbody" or "td" or "tfoot" or "th" or "thead" or "tr" => :table_part
  "body" or "colgroup" or "frameset" or "head" or "html" or "image" => :untracked
  else => :ordinary
}

// Any heading's end tag closes any heading.
fn canonical(name: Str) -> Str {
  if name is "h2" | "h3" | "h4" | "h5" | "h6" { "h1" } else { name }
}

// How far below its table a part is.
table depth_in_table(name: Str) -> Int {
  "td" or "th" => 3
  "tr"         => 2
  else         => 1
}

// The position of the innermost element of each sort, or else `nowhere`.
data Innermost {
  html: Int = nowhere,
  block: Int = nowhere,  // This counts walls and tables' parts too, as does the next.
  item: Int = nowhere,   // It's a block that a new list item doesn't look past.
  wall: Int = nowhere,
}

const nowhere = -1

// The positions of the open elements that have one name, outermost first.
data Positions { html: List<Int> = [], foreign: List<Int> = [] }

data Element {
  name: Int,  // its position in `by_name`, so that a name is only hashed and copied once
  kind: Kind = :ordinary,
  language: Language,
  holds_html: Bool,
  innermost: Innermost,     // of this element and those around it
  has_ended: Bool = false,  // It's only in the stack to hold its place.
}

pub type OpenElements {
  stack: List<Element> = [],
  by_name: Map<Text, Positions> = Map(),
  to_reopen: List<Text> = [],  // formatting elements, outermost first
}

pub fn OpenElements.new() -> OpenElements { OpenElements {} }

// Whether the innermost element is SVG or MathML.
pub fn OpenElements.is_foreign(self) -> Bool { @stack.last()?.language is some(:svg | :math) }

pub fn OpenElements.has(self, name: Str) -> Bool { @position(name) != nowhere }

fn OpenElements.position(self, name: Str) -> Int { @by_name.get(name)?.html.last() else nowhere }

fn OpenElements.name_at(self, at: Int) -> Str {
  if @stack.get(at) is some(element) { @by_name.key_at(element.name) } else { "" }
}

fn OpenElements.innermost(self) -> Innermost { @stack.last()?.innermost else Innermost {} }

fn OpenElements.table_position(self) -> Int { max(@position("table"), @position("template")) }

fn OpenElements.push_html(edit self, name: Str, kind: Kind) {
  at = @stack.size
  var innermost = Innermost { ..@innermost(), html: at }
  if kind is :block | :wall | :table_part {
    innermost.block = at
    if name is not "address" | "div" | "p" { innermost.item = at }
  }

  if kind is :wall | :table_part {
    innermost.wall = at
    @to_reopen.clear()
  }

  known = @by_name.position_or_insert(name, Positions {})
  @by_name.value_at(known).html.push(at)
  @stack.push(Element { name: known, kind, language: :html, holds_html: true, innermost })
}

fn holds_html(tag: Tag, language: Language) -> Bool {
  match (language, tag.name[..]) {
    (:svg, "foreignobject" | "desc" | "title") => true
    (:math, "mi" | "mn" | "mo" | "ms" | "mtext") => true
    (:math, "annotation-xml") =>
      (tag.get("encoding") else "").lower_ascii() is "text/html" | "application/xhtml+xml"
    else => false
  }
}

fn OpenElements.push_foreign(edit self, tag: Tag, language: Language) {
  if tag.is_self_closing { return }
  at = @stack.size
  is_holder = holds_html(tag, language)
  var innermost = @innermost()
  if is_holder or language is :math and tag.name == "annotation-xml" {
    innermost = Innermost { ..innermost, block: at, item: at, wall: at }
  }

  known = @by_name.position_or_insert(tag.name, Positions {})
  @by_name.value_at(known).foreign.push(at)
  @stack.push(Element { name: known, language, holds_html: is_holder, innermost })
}

// Closes the element at this position, and all that are inside it.
fn OpenElements.close_from(edit self, at: Int) {
  while @stack.size > at or @stack.last()?.has_ended == true {
    closed = @stack.pop() else panic("a position isn't negative")
    if closed.has_ended { continue }
    edit positions = @by_name.value_at(closed.name)
    _ = if closed.language is :html { positions.html.pop() } else { positions.foreign.pop() }
    match closed.kind {
      :formatting => {
        name = @by_name.key_at(closed.name)
        if not @to_reopen.has(name) { @to_reopen.insert(0, name) }
      }
      :wall | :table_part => @to_reopen.clear()
      :ordinary | :block | :untracked => {}
    }
  }
}

fn OpenElements.end_html(edit self, name: Str) {
  if @to_reopen.find(name) is some(index) {
    _ = @to_reopen.remove(index)
    return
  }

  at = @position(name)
  if at == nowhere { return }
  (kind, innermost) = (@stack[at].kind, @innermost())

  // An end tag can't reach past certain elements, which the standard calls its scope. This is the
  // position of the innermost of those, and the tag is ignored if its own element is outside that.
  barrier = match (name, kind) {
    ("template", _) => at
    ("table", _) | (_, :table_part) => @table_position()
    ("p", _) => max(innermost.wall, @position("button"))
    ("li", _) => max(innermost.wall, max(@position("ol"), @position("ul")))
    (_, :ordinary) => innermost.block
    else => innermost.wall
  }

  if at < barrier { return }
  if kind is not :formatting and name != "form" { return @close_from(at) }

  // All that's open inside a form outlasts it. In a formatting element, only the blocks do.
  _ = @by_name[name].html.pop()
  @stack[at].has_ended = true
  @close_from(if name == "form" { @stack.size } else { max(at, innermost.block + 1) })
}

// A part closes the one before it, and opens any that were left out around it.
fn OpenElements.start_table_part(edit self, name: Str) {
  table_at = @table_position()
  if table_at == nowhere { return }
  for depth in 1..depth_in_table(name) {
    around = @name_at(table_at + depth)
    if not (if depth == 1 { around is "tbody" | "tfoot" | "thead" } else { around == "tr" }) {
      @close_from(table_at + depth)
      @push_html(if depth == 1 { "tbody" } else { "tr" }, :table_part)
    }
  }

  @close_from(table_at + depth_in_table(name))
  @push_html(name, :table_part)
}

fn OpenElements.start_html(edit self, name: Str) {
  kind = kind_of(name)
  if kind is :table_part { return @start_table_part(name) }

  // These are the end tags that an author may leave out.
  item = @innermost().item
  if (name, @name_at(item)) is ("li", "li") | ("dd" | "dt", "dd" | "dt") { @close_from(item) }

  if name is "a" | "button" {
    @end_html(name)
  } else if kind is :block or name is "hr" | "table" {
    @end_html("p")
    if name == "h1" and @name_at(@stack.size - 1) == name { @end_html(name) }
  }

  if kind is not :untracked and not html.is_void(name) { @push_html(name, kind) }
}

// Closes SVG and MathML elements, as far as one that may hold HTML.
fn OpenElements.break_out(edit self) {
  while @stack.last()?.holds_html == false { @close_from(@stack.size - 1) }
}

// Takes a start tag, and returns whether it's inside SVG or MathML, and is a part of that.
pub fn OpenElements.start(edit self, tag: Tag) -> Bool {
  if @stack.last() is some(parent) and not parent.holds_html {
    if not html.is_breakout_tag(tag) {
      is_drawing = tag.name == "svg" and @name_at(@stack.size - 1) == "annotation-xml"
      @push_foreign(tag, if is_drawing { :svg } else { parent.language })
      return true
    }

    @break_out()
  }

  if tag.name is "svg" | "math" {
    for name in replace(edit @to_reopen, []) { @push_html(name, :formatting) }
    @push_foreign(tag, if tag.name == "svg" { :svg } else { :math })
  } else {
    @start_html(canonical(tag.name))
  }

  false
}

pub fn OpenElements.end(edit self, name: Str) {
  if @is_foreign() {
    at = @by_name.get(name)?.foreign.last() else nowhere
    if at > @innermost().html { return @close_from(at) }
    if name is "br" | "p" { @break_out() }
  }

  @end_html(canonical(name))
}
