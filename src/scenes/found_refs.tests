// The references that are found in a build's pages and stylesheets.
import file_details
import server/scenarios { CommandResult, main_host, remove_file, run_command, write_file }
import ../machine { expect_failure, lines_of, site_tree }
import ../main { with_site }
import ./fixtures { stylesheet_link }

fn missing(output: Str, ref: Str) -> Text {
  "{output} refers to {ref}, which isn't a file in the site or the build"
}

fn write_lines(path: Str, lines: [Str]) { write_file(path, lines.join("\n") + "\n") }

test "references are found without --refs, which only adds to them" with scenarios {
  with_site([("s/v1.css", "url(z.png)"), ("s/z.png", "z"), ("s/app.js", "1")], () => {
    expect lines_of("publish site styles s") == ["add app.js", "add z.png", "add v1.css"]
    write_file("p/index.html", stylesheet_link)
    write_file("refs", `{"index.html": ["app.js"]}`)
    _ = lines_of("publish site pages p --refs refs")
    expect lines_of("withdraw site styles").is_empty()

    // Only the declared one can be taken back, and the found one outlasts the file.
    write_file("refs", `{"index.html": []}`)
    expect lines_of("publish site pages p --refs refs") == ["remove app.js"]
    remove_file("site/index.html")
    expect lines_of("withdraw site styles").is_empty()

    write_file("p/index.html", "<p>Plain")
    expect lines_of("publish site pages p") == ["add index.html", "remove v1.css", "remove z.png"]
  })
}

test "a found reference that leads to no regular file is refused, or else warned of"
    with scenarios {
  with_site([("site/img/a.png", "a"), ("site/.sitepub/a.png", "a")], () => {
    main_host().run_function(() => file_details.make_symlink("img", "site/link"))
    ref = each("b.png", "img", "img/", "/", "img/a.png/b", "link", "link/a.png", ".sitepub/a.png")
    write_file("p/a.html", "<img src=img/a.png><img src='{ref}'><img src='{ref}?again'>")
    message = missing("a.html", ref)
    for command in ["publish site pages p", "publish site pages p -n"] {
      expect_failure(command, 1, "{message}. To publish it anyway, pass --allow-missing")
    }

    allowed = CommandResult { stdout: "add a.html\n", stderr: "sitepub: warning: {message}\n" }
    expect run_command("publish site pages p --allow-missing --dry-run") == allowed
    expect run_command("publish site pages p --allow-missing") == allowed
    expect run_command("publish site pages p").exit_code == 1
  })
}

test "a missing reference that's declared is refused, even with --allow-missing" with scenarios {
  with_site([("p/a.html", "<img src=b.png>"), ("refs", `{"a.html": ["b.png"]}`)], () => {
    expect run_command("publish site pages p --refs refs {each("", "--allow-missing")}")
      == CommandResult {
        exit_code: 1,
        stderr: "sitepub: {missing("a.html", "b.png")}\nsitepub: refused, so nothing was changed\n",
      }
  })
}

test "two builders' new files can refer to each other, and each is then protected" with scenarios {
  with_site([("a/a.css", "@import 'b.css'"), ("b/b.css", "@import 'a.css'")], () => {
    expect run_command("publish site one a --allow-missing").stdout == "add a.css\n"
    expect lines_of("publish site two b") == ["add b.css"]
    expect lines_of("withdraw site two").is_empty()
    expect lines_of("withdraw site one").sorted() == ["remove a.css", "remove b.css"]
  })
}

test "a found reference to a person's file leaves their folders theirs" with scenarios {
  with_site([("p/a.html", "<img src=up/loads/a.png>"), ("site/up/loads/a.png", "a")], () => {
    expect lines_of("publish site pages p") == ["add a.html"]
    remove_file("site/up/loads/a.png")
    expect lines_of("withdraw site pages") == ["remove a.html"]
    expect site_tree().folders.has("up/loads")
  })
}

test "builders and a person share a site without declaring anything" with scenarios {
  with_site([], () => {
    write_file("site/promo.html", "<link rel=stylesheet href=/css/v1.css><img src=gone.png>\n")
    write_file("styles/fonts/My Font.woff2", "font\n")
    write_lines("styles/css/v1.css", [
      `@font-face { src: url("../fonts/My%20Font.woff2?v=1#x") }`,
      `/* url(old.png) */`,
      `p { content: "url(no.png)"; background: url(data:image/png;base64,AAAA) }`,
    ])
    expect lines_of("publish site styles styles") == ["add fonts/My Font.woff2", "add css/v1.css"]

    write_file("pages/img/a.png", "a\n")
    write_lines("pages/blog/a.html", [
      `<LINK REL="Alternate Stylesheet" HREF="../css/v1.css"><link rel=canonical href=/blog/>`,
      `<script src="//cdn/lib.js"></script><!-- <img src=old.png> --><a href="next.html">Next</a>`,
      `<img srcset="/img/a.png 1x, ../../img/b.png 2x">`,
    ])
    message = missing("blog/a.html", "img/b.png")
    expect_failure(
      "publish site pages pages",
      1,
      "{message}. To publish it anyway, pass --allow-missing",
    )
    expect run_command("publish site pages pages --allow-missing") == CommandResult {
      stdout: "add img/a.png\nadd blog/a.html\n",
      stderr: "sitepub: warning: {message}\n",
    }

    write_file("styles2/css/v2.css", "@import 'z.css';\n")
    write_file("styles2/css/z.css", "p \{ background: URL( /img/b.png ) }\n")
    write_file("styles2/img/b.png", "b\n")
    expect lines_of("publish site styles styles2")
      == ["add img/b.png", "add css/z.css", "add css/v2.css"]
    expect lines_of("withdraw site styles") == ["remove css/v2.css", "remove css/z.css"]
    expect lines_of("owners site") == [
      "blog/a.html: owned by pages",
      "css/v1.css: left by styles",
      "  used by blog/a.html, owned by pages",
      "  used by promo.html, added by hand",
      "fonts/My Font.woff2: left by styles",
      "  used by css/v1.css, left by styles",
      "img/a.png: owned by pages",
      "  used by blog/a.html, owned by pages",
      "img/b.png: left by styles",
      "  used by blog/a.html, owned by pages",
    ]

    write_lines("pages/blog/a.html", [`<base href="/img/"><img src="a.png">`])
    expect lines_of("publish site pages pages") == ["replace blog/a.html", "remove img/b.png"]

    write_file("site/promo.html", "<p>The offer has ended.</p>\n")
    write_lines("site/blog/a.html", [
      `<style>@font-face { src: url(../fonts/My\ Font.woff2) }</style>`,
    ])
    expect lines_of("withdraw site styles") == ["remove css/v1.css"]
  })
}

test "what follows an unclosed SVG, or a noscript with something unclosed in it, still counts"
    with scenarios {
  with_site([], () => {
    write_lines("site/tags.html", [
      `<body><noscript><img src=pixel.png><iframe src="https://example.com/ns.html"/></noscript>`,
      `<img src="hero.png">`,
    ])
    write_lines("site/promo.html", [
      `<a href="/"><svg><use href="#logo"/></a>`,
      `<style>`,
      `li { list-style: url("data:image/svg+xml,<svg xmlns='http://www.w3.org/2000/svg'/>") }`,
      `body { background: url(back.png) }`,
      `</style>`,
    ])
    logo = `<div><svg><use href="#logo"/></div>`
    write_file("site/team.html", logo + `<script>s.startsWith("<!--")</script><img src=team.png>`)
    write_file("site/stray.html", `<div><svg></span><style/></svg></div><img src=stray.png>`)
    names = ["back", "hero", "old", "pixel", "stray", "team"]
    for name in names { write_file("styles/{name}.png", name) }
    expect lines_of("publish site styles styles") == names.map(name => "add {name}.png")
    expect lines_of("withdraw site styles") == ["remove old.png"]

    write_file("p1/index.html", logo + `<script>e.innerHTML = "<img src=" + u + ">"</script>`)
    expect lines_of("publish site pages p1") == ["add index.html"]

    write_lines("p2/index.html", [
      `<body><noscript><style>.js { display: none }</noscript>`,
      `<img src=gone.png>`,
    ])
    message = missing("index.html", "gone.png")
    expect_failure(
      "publish site pages p2",
      1,
      "{message}. To publish it anyway, pass --allow-missing",
    )
  })
}
