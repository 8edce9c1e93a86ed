fn finds(css: Str, expected: [Text]) -> Bool { addresses_in(css) == expected }

test "a url is found however it's quoted, spaced or capitalized" {
  url = each(`url(a.png)`, `URL( a.png )`, `url("a.png")`, "Url(\r\n'a.png'\t)", `\75 r\l(a.png)`)
  expect finds("p\{background:{url},url(b.png)}", ["a.png", "b.png"])
}

test "an import is found however it's quoted, spaced or capitalized" {
  rule = each(`@import "a"`, `@IMPORT'a'`, `@import/* "x" */ "a"`, `@import url(a)`, `@\69mport"a"`)
  expect finds("{rule} supports(content: 'x');", ["a"])
}

test "comments, other strings and other functions don't count" {
  css = each(
    `/* url(x) @import "x"; */`,
    `/*/ url(x) */`,
    `content: "url(x) \" url(x)" 'url(x) /*';`,
    `@charset "x"; @imports "x"; import "x"; @import; "x"`,
    `image-set("x" 1x) myurl(x) -url(x) 1url(x) #url(x) @url(x) éurl(x) url (x) u/**/rl(x)`,
    `.a\"b \/*`,
  )

  expect finds("{css} url(a)", ["a"])
}

test "escapes are decoded" {
  expect finds(`url(My\ Font\(1\).woff)`, ["My Font(1).woff"])
  expect finds(`url(\61 b\000063d\e9\1F600)`, ["abcdé😀"])
  expect finds("url('a\\\r\nb\\'\\61\r\nc')", ["ab'ac"])
  expect finds(`url(\0\d800\110000)`, ["\u{fffd}\u{fffd}\u{fffd}"])
}

test "a comment can't begin inside an address" {
  expect finds(`url(a/*b) url("c/*d") url(e*/f)`, ["a/*b", "c/*d", "e*/f"])
}

test "a spoiled address is dropped, and reading goes on where a browser's would" {
  spoiled = each(`url(x y)`, `url(x"y)`, `url(x(y)`, `url(x y\) url(x)`, "url(x\\\n)", "url('x\n")
  expect finds("{spoiled} url(a)", ["a"])
  expect finds("content: 'x\u{c}url(a) <!--url(b)-->", ["a", "b"])
}

test "the end of the file closes whatever is open" {
  expect finds(each(`url(a`, `url(a `, `url("a`, `@import 'a\`, `url(a) /* url(x)`), ["a"])
}

test "any address can be written with escapes" (address: Text, quote: Bool) {
  written = address.char_list().map(c => "\\{Int(c).hex(1)} ").join("")
  css = if quote { "@import '{written}'" } else { "url({written})" }
  expect finds(css, [address.replace("\u{0}", "\u{fffd}")])
}

const pieces: List<Text> = ["url(", "@import", ")", "'", "\\", "/*", "*/", "\n", " ", "a", "é", "#"]

test "no text is an error" (choices: List<u8>) {
  css = choices.map(choice => pieces[choice % pieces.size]).join("")
  expect addresses_in(css).size <= css.count("url(") + css.count("@import")
}
