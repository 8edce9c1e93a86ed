test "a file's name says how it's read" {
  both = `@import "a"; <img src=b>`
  expect find(each("x.css", "x.html.CSS", ".css"), both).paths == ["a"]
  expect find(each("x.html", "x.HTM"), both).paths == ["b"]
  expect find(each("css", "x.js", "x.xhtml", "x.css.map", "x.css/y"), both) == References {}
}

test "bad bytes are no error" {
  contents = concat(["\u{feff}@import 'a';", [0xff, 0, 0xe2], " url(b) <img src=c>"])
  expect find("x.css", contents).paths == ["a", "b"]
  expect find("x.html", contents).paths == ["c"]
}

test "a base applies to the whole page, and one that's elsewhere leaves nothing" {
  body = "<img src=a><style>url(b)</style><img src=/c>"
  expect find("d/x.html", "{body}<base href=e/>").paths == ["d/e/a", "d/e/b", "c"]
  expect find("d/x.html", "{body}<base href={each("//x/", "https://x/")}>") == References {}
}

test "each place is listed once, and apart if no file could be there" {
  expect find("x.css", "url(a) url(/a?2) url(/) url(img/) url(.sitepub/a) url(%00) url(#a)")
    == References { paths: ["a"], dead_ends: ["/", "img/", ".sitepub/a", "\u{0}"] }
}

test "any bytes can be read" (contents: List<u8>) { _ = find(each("x.css", "x.html"), contents) }
