fn from_post(address: Str) -> Text? { Base.of_file("blog/2027/post.html").resolve(address) }

test "an address starts from the file's folder or the site's top, and can't leave the site" {
  expect from_post("a.png") == "blog/2027/a.png"
  expect from_post("./img/../a.png") == "blog/2027/a.png"
  expect from_post("../a.png") == "blog/a.png"
  expect from_post(each("/a.png", "/../a.png", "../../../../a.png", "%2e%2E/.%2e/a.png")) == "a.png"
}

test "an address that's elsewhere or empty is ignored" {
  expect from_post(each("https://x/a.png", "DATA:,a", "web+a.1:b", " ht\ntp://x")) is none
  expect from_post(each("//cdn/a.js", `\\cdn\a.js`, `/\cdn/a.js`)) is none
  expect from_post(each("", " ", "?v=1", "#top", "#a?b/c")) is none
}

test "a colon only ends a scheme where a browser would say so" {
  expect from_post("./a:b") == "blog/2027/a:b"
  expect from_post("1:2.png") == "blog/2027/1:2.png"
  expect from_post("a?b:c") == "blog/2027/a"
}

test "the query and the fragment go before escapes are decoded, once" {
  expect from_post("/My%20Font.woff2?v=../1#x") == "My Font.woff2"
  expect from_post("/a%3Fb%23c+d%2520") == "a?b#c+d%20"
  expect from_post("/100%.png") == "100%.png"
  expect from_post(each("/café", "/caf%C3%a9")) == "café"
  expect from_post("/caf%E9") == system.decode_file_name(['c', 'a', 'f', 0xe9])
}

test "an address is tidied as a browser and then a web server would tidy it" {
  expect from_post(each(" /img/a.png\n", "/im\r\ng/\ta.png", `\img\a.png`)) == "img/a.png"
  expect from_post(each("/img///a.png", "/img%2Fa.png", "/img//../a.png")) == "img/a.png"
  expect from_post("/x%2F..%2F..%2Fa.png") == "a.png"
}

test "a folder's address isn't taken for a file's" {
  expect from_post(each("/img/", "/img/.", "/img/a/..")) == "img/"
  expect from_post(each("/", "../..")) == "/"
}

test "a folder's own name is never read as part of an address" {
  folder = each("a%20b", "a?b#c", `a\b`, "%2e%2e", system.decode_file_name([0xe9]))
  expect Base.of_file(SitePath("{folder}/a.css")).resolve("b.png") == "{folder}/b.png"
}

test "any file can be reached by its escaped name" (from: SitePath, to: SitePath) {
  expect Base.of_file(from).resolve(Base.of_file(to).path) == "{to}"
}

test "a base applies as in a browser" {
  page = Base.of_file("blog/post.html")
  for (href, path) in [
    ("/img/", "img/a.png"),
    ("/img", "a.png"),
    ("old/index.html?a/b", "blog/old/a.png"),
    ("..", "a.png"),
    ("", "blog/a.png"),
    ("#top", "blog/a.png"),
  ] {
    expect page.moved_to(href)?.resolve("a.png") == "{path}"
  }

  expect page.moved_to("/img/")?.resolve("/a.png") == "a.png"
  expect page.moved_to(each("https://x/", "//x/")) is none
}
