// These tests run the real main on a simulated machine. They cover everyday use, and each file in
// scenes/ has those of one more subject.
import server/scenarios {
  CommandResult, main_host, read_file, remove_file, run_command, write_file,
}
import ./machine { all_files, expect_failure, lines_of }

// Starts a machine with an empty site, and these other files.
pub fn with_site(files: [(Str, [u8])], scene: fn()) {
  scenarios.run(main, autostart: false, files: files, () => {
    main_host().edit_disk(disk => disk.folders["site"] = true)
    scene()
  })
}

test "two builders publish side by side, and share an identical file" with scenarios {
  with_site([("s/css/a.css", "1"), ("s/logo", "L"), ("p/index.html", "i"), ("p/logo", "L")], () => {
    expect lines_of("publish site styles s") == ["add css/a.css", "add logo"]
    expect lines_of("publish site pages p") == ["add index.html"]

    write_file("s/css/a.css", "2")
    expect lines_of("publish site styles s") == ["replace css/a.css"]
    expect lines_of("publish site styles s").is_empty()
    expect read_file("site/css/a.css") == "2" and read_file("site/index.html") == "i"
  })
}

test "a collision stops the whole publication" with scenarios {
  with_site([("s/logo", "1"), ("p/index.html", "i"), ("p/logo", "2")], () => {
    _ = lines_of("publish site styles s")
    expect_failure("publish site pages p", 1, "logo has different contents, published by styles")
  })
}

test "a dry run says what would change, and changes nothing" with scenarios {
  with_site([("s/a.css", "1")], () => {
    expect lines_of("publish site styles s --dry-run") == ["add a.css"]
    expect all_files().keys() == ["s/a.css"]
  })
}

test "bad input changes nothing" with scenarios {
  with_site([("s/a.css", "1"), ("site/own/a.css", "1")], () => {
    expect_failure("publish typo styles s", 2, "typo: no such file or folder")
    expect_failure("publish site styles typo", 2, "typo: no such file or folder")
    for build in ["site", "site/own", "."] {
      expect_failure(
        "publish site styles {build}",
        2,
        "the build and the site must be separate folders",
      )
    }

    expect run_command("publish site '' s").exit_code == 2
  })
}

test "a damaged ledger isn't taken for an empty one" with scenarios {
  with_site([("s/a.css", "1"), ("site/.sitepub/ledger.json", "")], () => {
    result = run_command("publish site styles s")
    expect result.exit_code == 2 and result.stderr.contains("ledger.json is damaged")
    expect read_file("site/a.css") is none
  })
}

test "a full disk stops a publication before the site changes" with scenarios {
  with_site([("s/a.css", "1"), ("s/b.css", "b".repeat(100_000))], () => {
    main_host().edit_disk(disk => disk.free_bytes = 50_000)
    expect run_command("publish site styles s").exit_code == 2
    expect all_files().size == 2
  })
}

test "a builder's cleanup takes only its own files and folders" with scenarios {
  with_site([("s/css/old/a.css", "1"), ("s/css/b.css", "1"), ("p/index.html", "i")], () => {
    _ = lines_of("publish site styles s")
    _ = lines_of("publish site pages p")
    write_file("site/css/mine.css", "by hand")

    remove_file("s/css/old/a.css")
    expect lines_of("publish site styles s") == ["remove css/old/a.css"]
    expect not main_host().edit_disk(disk => disk.is_folder("site/css/old"))

    expect lines_of("withdraw site styles -n") == ["remove css/b.css"]
    expect lines_of("withdraw site styles") == ["remove css/b.css"]
    expect read_file("site/css/b.css") is none
    expect read_file("site/css/mine.css") == "by hand" and read_file("site/index.html") == "i"
  })
}

test "an old stylesheet stays until the pages have moved on" with scenarios {
  with_site([("s1/v1.css", "1"), ("s2/v2.css", "2"), ("p/index.html", "i")], () => {
    write_file("refs", `{"index.html": ["v1.css"]}`)
    expect_failure(
      "publish site pages p --refs refs",
      1,
      "index.html refers to v1.css, which isn't a file in the site or the build",
    )

    _ = lines_of("publish site styles s1")
    _ = lines_of("publish site pages p --refs refs")
    expect lines_of("publish site styles s2") == ["add v2.css"]
    expect read_file("site/v1.css") == "1"

    expect run_command("publish site pages p --refs -", input: `{"index.html": ["v2.css"]}`)
      == CommandResult { stdout: "remove v1.css\n" }
  })
}

test "two builders and a person take a site through collisions, a hold and an edit" with scenarios {
  with_site([("site/robots.txt", "User-agent: *\n")], () => {
    write_file("p1/about", "About\n")
    write_file("p1/app.js", "fetch('sale.html')\n")
    write_file("p1/logo.svg", "<svg/>\n")
    write_file("p1/sale.html", "<img src=logo.svg>\n")
    expect run_command("publish site pages p1 --refs -", input: `{"app.js": ["sale.html"]}`)
      == CommandResult { stdout: "add about\nadd logo.svg\nadd sale.html\nadd app.js\n" }

    write_file("b1/about/team.html", "<p>Team\n")
    expect_failure(
      "publish site blog b1",
      1,
      "about/team.html needs a folder, but about is a file published by pages",
    )

    write_file("b2/logo.svg", "<svg/>\n")
    write_file("b2/old.png", "old\n")
    write_file("b2/post.html", "<img src=logo.svg>\n")
    expect lines_of("publish site blog b2") == ["add old.png", "add post.html"]

    write_file("p2/logo.svg", "<svg><g/></svg>\n")
    expect_failure("publish site pages p2", 1, "logo.svg has different contents, published by blog")

    write_file("p3/about/index.html", "<p>About\n")
    expect lines_of("publish site pages p3 --grace 3600")
      == ["remove about", "add about/index.html", "hold app.js"]

    write_file("site/post.html", "<p>Corrected\n")
    traced = run_command("owners site sale.html typo post.html logo.svg")
    expect (traced.exit_code, traced.stderr) == (1, "sitepub: not in the site: typo\n")
    expect traced.stdout.lines() == [
      "logo.svg: owned by blog",
      "  used by post.html, owned by blog",
      "  used by sale.html, left by pages",
      "post.html: owned by blog, but edited by hand",
      "sale.html: left by pages",
      "  used by app.js, left by pages",
    ]

    expect_failure(
      "publish site blog b2",
      1,
      "post.html has different contents, added or edited by hand",
    )
    expect lines_of("withdraw site blog") == ["remove old.png"]
  })
}
