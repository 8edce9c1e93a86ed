fn finds(source: Str, expected: [Text]) -> Bool { read(source).addresses == expected }

test "each element that loads a file counts, however it's written" {
  element = each("script", "IMG", "image", "source", "video", "audio", "track", "embed")
  attribute = each(`src=a&amp;b`, `SRC = "a&b" src=x`, `alt='>' src='&#97;&b'/`)
  expect finds("<{element} {attribute}>", ["a&b"])
  expect finds("<video poster=a src=b>", ["a", "b"])
}

test "a link counts if any word of its rel loads it" {
  word = each("stylesheet", "Icon", "apple-touch-icon", "preload", "modulepreload", "MANIFEST")
  expect finds("<link href=a rel='alternate\t{word}\nother'>", ["a"])
  expect finds("<link href=x rel='{word}s no-{word} canonical prefetch'><link href=x>", [])
}

test "each address in a srcset counts" {
  element = each("img", "source")
  for (srcset, addresses) in [
    ("a 1x,b 2x , c", "a b c"),
    (",a,, b\n100w,", "a b"),
    ("a,b.png 1x, data:image/png;base64,AAAA 2x", "a,b.png data:image/png;base64,AAAA"),
    ("a f(1, x) 2x, b (x, x", "a b"),
    (" , ", ""),
  ] {
    expect read("<{element} srcset='{srcset}'>").addresses.join(" ") == addresses
  }
}

test "so does the CSS in style elements and attributes" {
  expect finds(`<p style="background: url(&quot;a&quot;)">url(x)`, ["a"])
  expect finds(`<style>@import "a&amp;"; <img src=x></style>url(x)`, ["a&amp;"])
  expect finds(`<style>/*</style><style/>url(a)</style><style>url(b)`, ["a", "b"])
  expect finds(`<svg><style>url(<![CDATA[a]]>&amp;)</style><style/>url(x)</svg>`, ["a&"])
}

test "nothing else counts" {
  other = each(
    `<a href=x rel=icon><iframe src=x></iframe><input src=x><object data=x><img href=x>`,
    `<img data-src=x poster=x><video srcset=x><link rel=preload imagesrcset=x src=x>`,
    `<!-- <img src=x> --><svg><image src=x></svg></img src=x>`,
    `<script>"<img src=x>"; url(x); import "x"</script>`,
    `<script><!-- <script></script><img src=x> --></script>`,
    `<textarea><img src=x></textarea><title><img src=x></title><p title="<img src=x>">`,
  )

  expect finds("{other}<img src=a>", ["a"])
}

test "bad markup is no error, and what may be shown later counts" {
  expect finds(`< <<p/ =><img src=a></b></template><img src="x`, ["a"])
  expect finds(`<noscript><img src=a></noscript><template><img src=b></template>`, ["a", "b"])
}

test "the first base that has an href is the page's" {
  before = each("<base target=x>", "<template><base href=x></template>", "<svg><base href=x></svg>")
  expect read("{before}<img src=a><BASE href=b/><base href=x>")
    == Page { base: "b/", addresses: ["a"] }
  expect read("<base href><base href=x>").base == ""
}
