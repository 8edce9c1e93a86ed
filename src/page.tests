import sim

fn finds(source: Str, expected: [Text]) -> Bool { read(source).addresses == expected }

test "each element that loads a file counts, however it's written" {
  element = each("script", "IMG", "image", "source", "video", "audio", "track", "embed")
  attribute = each(`src=a&amp;b`, `SRC = "a&b" src=x`, `alt='>' src='&#97;&b'/`)
  expect finds("<{element} {attribute}>", ["a&b"])
  expect finds("<video poster=a src=b>", ["a", "b"])
}

test "a link counts if any word of its rel loads it" {
  word = each("stylesheet", "Icon", "apple-touch-icon", "preload", "modulepreload", "MANIFEST")
  expect finds("<link href=a rel='alternate\t{word}\nother'>", ["a"])
  expect finds("<link href=x rel='{word}s no-{word} canonical prefetch'><link href=x>", [])
}

test "each address in a srcset counts" {
  element = each("img", "source")
  for (srcset, addresses) in [
    ("a 1x,b 2x , c", "a b c"),
    (",a,, b\n100w,", "a b"),
    ("a,b.png 1x, data:image/png;base64,AAAA 2x", "a,b.png data:image/png;base64,AAAA"),
    ("a f(1, x) 2x, b (x, x", "a b"),
    (" , ", ""),
  ] {
    expect read("<{element} srcset='{srcset}'>").addresses.join(" ") == addresses
  }
}

test "the CSS in style elements and attributes counts" {
  expect finds(`<p style="background: url(&quot;a&quot;)">url(x)`, ["a"])
  expect finds(`<style>@import "a&amp;"; <img src=x></style>url(x)`, ["a&amp;"])
  expect finds(`<style>/*</style><style/>url(a)</style><style>url(b)`, ["a", "b"])
  expect finds(`<svg><style>url(<![CDATA[a]]>&amp;)</style><style/>url(x)</svg>`, ["a&"])
}

test "markup that loads no file doesn't count" {
  other = each(
    `<a href=x rel=icon><iframe src=x></iframe><input src=x><object data=x><img href=x>`,
    `<img data-src=x poster=x><video srcset=x><link rel=preload imagesrcset=x src=x>`,
    `<!-- <img src=x> --><svg><image src=x></svg></img src=x>`,
    `<script>"<img src=x>"; url(x); import "x"</script>`,
    `<script><!-- <script></script><img src=x> --></script>`,
    `<textarea><img src=x></textarea><title><img src=x></title><p title="<img src=x>">`,
  )

  expect finds("{other}<img src=a>", ["a"])
}

test "bad markup is no error, and what may be shown later counts" {
  expect finds(`< <<p/ =><img src=a></b></template><img src="x`, ["a"])
  expect finds(`<noscript><img src=a></noscript><template><img src=b></template>`, ["a", "b"])
}

test "the first base that has an href is the page's" {
  before = each("<base target=x>", "<template><base href=x></template>", "<svg><base href=x></svg>")
  expect read("{before}<img src=a><BASE href=b/><base href=x>")
    == Page { base: "b/", addresses: ["a"] }
  expect read("<base href><base href=x>").base == ""
}

// A page that's written from a random tree, so what a browser would load is known as it's written.
type Sample { source: Text = "", loads: List<Text> = [] }

// Each @ becomes a new address that counts.
fn Sample.write(edit self, markup: Str) {
  if markup.contains("@") { @loads.push("a{@loads.size}") }
  @source.add(markup.replace("@", @loads.last() else ""))
}

// Each of these is misread if it's taken for SVG, and each of the next if it's taken for HTML.
const only_html: List<Text> = [
  `<script>"<!--"</script><img src=@>`,
  `<script>"<img src=x>"</script>`,
  `<style>a { b: "<g>" url(@) }</style>`,
  `<textarea><img src=x></textarea>`,
  `<span><![CDATA[><img src=@>]]></span>`,
]

const only_foreign: List<Text> = [
  `<style/><g style="b: url(@)"/>`,
  `<title/><script/><noscript><g style="b: url(@)"/>`,
  `<![CDATA[><img src=x>]]>`,
  `<style>a { b: url(<![CDATA[@]]>) }</style>`,
]

// What opens an element, the tag that ends it, and what's then left to close.
const containers: List<(Text, Text, Text)> = [
  ("<div>", "</div>", ""),
  ("<SPAN>", "</Span >", ""),
  ("<my-icon/>", "</my-icon>", ""),
  ("<section><span><br>", "</section>", ""),
  ("<ul><li>", "</li>", "</ul>"),
  ("<ol><li><li>", "</ol>", ""),
  ("<b><div>", "</b>", "</div>"),
  ("<table><tr><td>", "</td>", "</table>"),
  ("<table><td><th>", "</tr>", "</table>"),
  ("<table><td>", "</table>", ""),
  ("<template><div>", "</template>", ""),
]

// These can't hold just any others.
const small_containers: List<(Text, Text)> = [
  ("<a>", "</a>"),
  ("<p>", "</p>"),
  ("<button>", "</button>"),
  ("<h1>", "</h2>"),
]

// Returns the end tag that it has left out.
fn Sample.write_foreign(edit self, depth: Int, may_nest: Bool) -> ignorable Text {
  (name, holder) = sim.one_of([("svg", "foreignObject"), ("SVG", "desc"), ("Math", "mtext")])
  @write("<{name}>")
  for _ in 0..Sim.below(4) {
    match Sim.below(4) {
      0 => @write(sim.one_of(["<g>", "<use/>", "</q>", "</article>", "</i>", "</body>"]))
      1 if depth > 0 => {
        @write("<{holder}>")
        @write_html(depth - 1, may_nest)
        @write("</{holder}>")
      }
      else => @write(sim.one_of(only_foreign))
    }
  }

  "</{name}>"
}

// `may_nest` is false inside a noscript, which can't hold another.
fn Sample.write_html(edit self, depth: Int, may_nest: Bool) {
  for _ in 0..Sim.below(4) {
    var rest = ""
    match Sim.below(4) {
      0 if depth > 0 => {
        (start, end, after) = sim.one_of(containers)
        @write(start)
        @write_html(depth - 1, may_nest)
        @write_foreign(depth - 1, may_nest)
        @write(end)
        rest = after
      }
      1 if depth > 0 and may_nest => {
        @write("<noscript>")
        @write_html(depth - 1, may_nest: false)
        @write(sim.one_of(["", "<iframe/>", "<style>url(@)", "<!--", "<svg>", "<i x='", "<table>"]))
        @write(sim.one_of(["</noscript>", "</NOSCRIPT\n>"]))
      }
      2 => {
        (start, end) = sim.one_of(small_containers)
        @write(start)
        @write_foreign(0, may_nest)
        @write(end)
      }
      else => {
        end = @write_foreign(depth, may_nest)
        @write(end)
      }
    }

    @write(sim.one_of(only_html))
    @write(rest)
  }
}

test "a page loads the same, whichever end tags its author left to the browser" (_run: u64) {
  var sample = Sample {}
  sample.write_html(3, may_nest: true)
  expect (sample.source, read(sample.source).addresses) == (sample.source, sample.loads)
}

test "an SVG ends with an element that a browser still has open around it" {
  (before, end) = each(
    ("<dl><dt>a<dd>", "</dd>"),
    ("<span><p>a<hr>", "</span>"),
    ("<p><b>a</p>", "</b>"),
    ("<b><div></b>", "</div>"),
    ("<form><div></form>", "</div>"),
    ("<table><caption>a<td>", "</tbody>"),
    ("<table><td><svg><desc>", "</td>"),
    ("", "<p>"),
    ("", "</p>"),
  )

  expect finds("{before}<svg><g>{end}<script><!--</script><img src=a>", ["a"])
}

test "an SVG doesn't end with an end tag that closes nothing around it" {
  (before, end) = each(
    ("<div>", "</span>"),
    ("<span></span>", "</span>"),
    ("<span><div>", "</span>"),
    ("<p><span><p>", "</span>"),
    ("<li>a<li>b</li>", "</li>"),
    ("<li><ul>", "</li>"),
    ("<h1>a<h2>b</h2>", "</h1>"),
    ("<span><form>", "</span>"),
    ("<a>a<a>b</a>", "</a>"),
    ("<p><b>a</p></b>", "</b>"),
    ("<table><td><b></table>", "</b>"),
    ("<div><table><td>", "</div>"),
    ("<div><svg><foreignObject>", "</div>"),
    ("<noscript><div></noscript>", "</div>"),
    ("<td>", "</td>"),
    ("<img>", "</img>"),
    ("<form>", "</form>"),
    ("<html><body>", "</body></html>"),
  )

  expect finds("{before}<svg><g>{end}<style/></svg><img src=a>", ["a"])
}

test "a noscript neither leaves a template open nor closes one" {
  expect read("<noscript><template></noscript><base href=a>").base == "a"
  expect read("<template><noscript></template><base href=x></noscript><base href=x>").base is none
}

test "no order of tags stops a page from being read" (_run: u64) {
  names = "a b p li ul dd div span table tr td template noscript svg desc math mi".split(' ').list()
  tags = List.filled_by(200, _ => "{sim.one_of(["<", "<", "</"])}{sim.one_of(names)}>")
  expect finds("{tags.join("")}<img src=a>", ["a"])
}
