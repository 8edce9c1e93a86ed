// These tests run the real main on a simulated machine.
import file_details
import sim
import system
import time
import server/scenarios {
  CommandResult, HostProcess, check_concurrent, power_loss, main_host, read_file, read_file_bytes,
  remove_file, run_command, start_command, write_file,
}
import ./history
import ./machine {
  all_files, cut_power, kill_now, kill_when, kill_when_changed, make_unreadable, set_mode, lines_of,
  publish_command, run_and_kill, run_until_displaced, set_clock, site_files, site_tree, write_build,
}
import ./model { loading, refs_in }

// Starts a machine with an empty site, and these other files.
fn with_site(files: [(Str, [u8])], scene: fn()) {
  scenarios.run(main, autostart: false, files: files, () => {
    main_host().edit_disk(disk => disk.folders["site"] = true)
    scene()
  })
}

// Runs a command that has to fail with this exit code and this first line, and change no file.
fn expect_failure(command: Str, exit_code: Int, message: Str) {
  before = all_files()
  result = run_command(command)
  expect (result.exit_code, result.stdout) == (exit_code, "")
  expect result.stderr.cut('\n').0 == "sitepub: {message}"
  expect all_files() == before
}

test "two builders publish side by side, and share an identical file" with scenarios {
  with_site([("s/css/a.css", "1"), ("s/logo", "L"), ("p/index.html", "i"), ("p/logo", "L")], () => {
    expect lines_of("publish site styles s") == ["add css/a.css", "add logo"]
    expect lines_of("publish site pages p") == ["add index.html"]

    write_file("s/css/a.css", "2")
    expect lines_of("publish site styles s") == ["replace css/a.css"]
    expect lines_of("publish site styles s").is_empty()
    expect read_file("site/css/a.css") == "2" and read_file("site/index.html") == "i"
  })
}

test "a collision stops the whole publication" with scenarios {
  with_site([("s/logo", "1"), ("p/index.html", "i"), ("p/logo", "2")], () => {
    _ = lines_of("publish site styles s")
    expect_failure("publish site pages p", 1, "logo has different contents, published by styles")
  })
}

test "a dry run says what would change, and changes nothing" with scenarios {
  with_site([("s/a.css", "1")], () => {
    expect lines_of("publish site styles s --dry-run") == ["add a.css"]
    expect all_files().keys() == ["s/a.css"]
  })
}

test "bad input changes nothing" with scenarios {
  with_site([("s/a.css", "1"), ("site/own/a.css", "1")], () => {
    expect_failure("publish typo styles s", 2, "typo: no such file or folder")
    expect_failure("publish site styles typo", 2, "typo: no such file or folder")
    for build in ["site", "site/own", "."] {
      expect_failure(
        "publish site styles {build}",
        2,
        "the build and the site must be separate folders",
      )
    }

    expect run_command("publish site '' s").exit_code == 2
  })
}

test "a damaged ledger isn't taken for an empty one" with scenarios {
  with_site([("s/a.css", "1"), ("site/.sitepub/ledger.json", "")], () => {
    result = run_command("publish site styles s")
    expect result.exit_code == 2 and result.stderr.contains("ledger.json is damaged")
    expect read_file("site/a.css") is none
  })
}

test "a full disk stops a publication before the site changes" with scenarios {
  with_site([("s/a.css", "1"), ("s/b.css", "b".repeat(100_000))], () => {
    main_host().edit_disk(disk => disk.free_bytes = 50_000)
    expect run_command("publish site styles s").exit_code == 2
    expect all_files().size == 2
  })
}

test "a builder's cleanup takes only its own files and folders" with scenarios {
  with_site([("s/css/old/a.css", "1"), ("s/css/b.css", "1"), ("p/index.html", "i")], () => {
    _ = lines_of("publish site styles s")
    _ = lines_of("publish site pages p")
    write_file("site/css/mine.css", "by hand")

    remove_file("s/css/old/a.css")
    expect lines_of("publish site styles s") == ["remove css/old/a.css"]
    expect not main_host().edit_disk(disk => disk.is_folder("site/css/old"))

    expect lines_of("withdraw site styles -n") == ["remove css/b.css"]
    expect lines_of("withdraw site styles") == ["remove css/b.css"]
    expect read_file("site/css/b.css") is none
    expect read_file("site/css/mine.css") == "by hand" and read_file("site/index.html") == "i"
  })
}

test "an old stylesheet stays until the pages have moved on" with scenarios {
  with_site([("s1/v1.css", "1"), ("s2/v2.css", "2"), ("p/index.html", "i")], () => {
    write_file("refs", `{"index.html": ["v1.css"]}`)
    expect_failure(
      "publish site pages p --refs refs",
      1,
      "index.html refers to v1.css, which isn't a file in the site or the build",
    )

    _ = lines_of("publish site styles s1")
    _ = lines_of("publish site pages p --refs refs")
    expect lines_of("publish site styles s2") == ["add v2.css"]
    expect read_file("site/v1.css") == "1"

    expect run_command("publish site pages p --refs -", input: `{"index.html": ["v2.css"]}`)
      == CommandResult { stdout: "remove v1.css\n" }
  })
}

test "two builders and a person take a site through collisions, a hold and an edit" with scenarios {
  with_site([("site/robots.txt", "User-agent: *\n")], () => {
    write_file("p1/about", "About\n")
    write_file("p1/app.js", "fetch('sale.html')\n")
    write_file("p1/logo.svg", "<svg/>\n")
    write_file("p1/sale.html", "<img src=logo.svg>\n")
    expect run_command("publish site pages p1 --refs -", input: `{"app.js": ["sale.html"]}`)
      == CommandResult { stdout: "add about\nadd logo.svg\nadd sale.html\nadd app.js\n" }

    write_file("b1/about/team.html", "<p>Team\n")
    expect_failure(
      "publish site blog b1",
      1,
      "about/team.html needs a folder, but about is a file published by pages",
    )

    write_file("b2/logo.svg", "<svg/>\n")
    write_file("b2/old.png", "old\n")
    write_file("b2/post.html", "<img src=logo.svg>\n")
    expect lines_of("publish site blog b2") == ["add old.png", "add post.html"]

    write_file("p2/logo.svg", "<svg><g/></svg>\n")
    expect_failure("publish site pages p2", 1, "logo.svg has different contents, published by blog")

    write_file("p3/about/index.html", "<p>About\n")
    expect lines_of("publish site pages p3 --grace 3600")
      == ["remove about", "add about/index.html", "hold app.js"]

    write_file("site/post.html", "<p>Corrected\n")
    traced = run_command("owners site sale.html typo post.html logo.svg")
    expect (traced.exit_code, traced.stderr) == (1, "sitepub: not in the site: typo\n")
    expect traced.stdout.lines() == [
      "logo.svg: owned by blog",
      "  used by post.html, owned by blog",
      "  used by sale.html, left by pages",
      "post.html: owned by blog, but edited by hand",
      "sale.html: left by pages",
      "  used by app.js, left by pages",
    ]

    expect_failure(
      "publish site blog b2",
      1,
      "post.html has different contents, added or edited by hand",
    )
    expect lines_of("withdraw site blog") == ["remove old.png"]
  })
}

const stylesheet_link = "<link rel=stylesheet href=/v1.css>"

test "references are found without --refs, which only adds to them" with scenarios {
  with_site([("s/v1.css", "url(z.png)"), ("s/z.png", "z"), ("s/app.js", "1")], () => {
    expect lines_of("publish site styles s") == ["add app.js", "add z.png", "add v1.css"]
    write_file("p/index.html", stylesheet_link)
    write_file("refs", `{"index.html": ["app.js"]}`)
    _ = lines_of("publish site pages p --refs refs")
    expect lines_of("withdraw site styles").is_empty()

    // Only the declared one can be taken back, and the found one outlasts the file.
    write_file("refs", `{"index.html": []}`)
    expect lines_of("publish site pages p --refs refs") == ["remove app.js"]
    remove_file("site/index.html")
    expect lines_of("withdraw site styles").is_empty()

    write_file("p/index.html", "<p>Plain")
    expect lines_of("publish site pages p") == ["add index.html", "remove v1.css", "remove z.png"]
  })
}

fn missing(output: Str, ref: Str) -> Text {
  "{output} refers to {ref}, which isn't a file in the site or the build"
}

test "a found reference that leads to no regular file is refused, or else warned of"
    with scenarios {
  with_site([("site/img/a.png", "a"), ("site/.sitepub/a.png", "a")], () => {
    main_host().run_function(() => file_details.make_symlink("img", "site/link"))
    ref = each("b.png", "img", "img/", "/", "img/a.png/b", "link", "link/a.png", ".sitepub/a.png")
    write_file("p/a.html", "<img src=img/a.png><img src='{ref}'><img src='{ref}?again'>")
    message = missing("a.html", ref)
    for command in ["publish site pages p", "publish site pages p -n"] {
      expect_failure(command, 1, "{message}. To publish it anyway, pass --allow-missing")
    }

    allowed = CommandResult { stdout: "add a.html\n", stderr: "sitepub: warning: {message}\n" }
    expect run_command("publish site pages p --allow-missing --dry-run") == allowed
    expect run_command("publish site pages p --allow-missing") == allowed
    expect run_command("publish site pages p").exit_code == 1
  })
}

test "a missing reference that's declared is refused, even with --allow-missing" with scenarios {
  with_site([("p/a.html", "<img src=b.png>"), ("refs", `{"a.html": ["b.png"]}`)], () => {
    expect run_command("publish site pages p --refs refs {each("", "--allow-missing")}")
      == CommandResult {
        exit_code: 1,
        stderr: "sitepub: {missing("a.html", "b.png")}\nsitepub: refused, so nothing was changed\n",
      }
  })
}

test "two builders' new files can refer to each other, and each is then protected" with scenarios {
  with_site([("a/a.css", "@import 'b.css'"), ("b/b.css", "@import 'a.css'")], () => {
    expect run_command("publish site one a --allow-missing").stdout == "add a.css\n"
    expect lines_of("publish site two b") == ["add b.css"]
    expect lines_of("withdraw site two").is_empty()
    expect lines_of("withdraw site one").sorted() == ["remove a.css", "remove b.css"]
  })
}

test "a found reference to a person's file leaves their folders theirs" with scenarios {
  with_site([("p/a.html", "<img src=up/loads/a.png>"), ("site/up/loads/a.png", "a")], () => {
    expect lines_of("publish site pages p") == ["add a.html"]
    remove_file("site/up/loads/a.png")
    expect lines_of("withdraw site pages") == ["remove a.html"]
    expect site_tree().folders.has("up/loads")
  })
}

// The style builder has published v1.css, which uses a font.
fn with_styles(scene: fn()) {
  with_site([("s/v1.css", "url(font)"), ("s/font", "1")], () => {
    _ = lines_of("publish site styles s")
    scene()
  })
}

const styles_removed: List<Text> = ["remove v1.css", "remove font"]

test "a person's page protects its assets for as long as it loads them" with scenarios {
  with_styles(() => {
    write_file("site/a/b/promo.HTM", "{stylesheet_link}<img src=gone.png>")
    write_file("site/z.css", "url(font)")
    expect lines_of("withdraw site styles -n").is_empty()
    expect lines_of("withdraw site styles").is_empty()
    expect lines_of("owners site") == [
      "font: left by styles",
      "  used by v1.css, left by styles",
      "  used by z.css, added by hand",
      "v1.css: left by styles",
      "  used by a/b/promo.HTM, added by hand",
    ]

    write_file("site/a/b/promo.HTM", "<p>Over")
    expect lines_of("withdraw site blog") == ["remove v1.css"]
    remove_file("site/z.css")
    expect lines_of("withdraw site blog") == ["remove font"]
  })
}

test "an edited page keeps what it was published with, and what it loads now" with scenarios {
  with_styles(() => {
    write_file("p/index.html", "<img src=a.png>")
    write_file("p/a.png", "a")
    _ = lines_of("publish site pages p")
    write_file("site/index.html", stylesheet_link)
    expect lines_of("withdraw site styles").is_empty()
    expect lines_of("withdraw site pages").is_empty()

    write_file("site/index.html", "<p>Plain")
    expect lines_of("withdraw site pages") == styles_removed
  })
}

test "a link isn't followed to a page, and .sitepub isn't searched" with scenarios {
  with_styles(() => {
    write_file("elsewhere/a.html", stylesheet_link)
    write_file("site/.sitepub/a.html", stylesheet_link)
    write_file("site/folder.html/a.txt", stylesheet_link)
    main_host().run_function(() => {
      file_details.make_symlink("../elsewhere", "site/link")
      file_details.make_symlink(".sitepub/a.html", "site/link.html")
    })

    expect lines_of("withdraw site styles") == styles_removed
  })
}

test "a leftover isn't changed or made a folder under a person's page" with scenarios {
  with_styles(() => {
    write_file("site/promo.html", stylesheet_link)
    write_file("folder/v1.css/a", "a")
    expect_failure(
      "publish site styles folder",
      1,
      "v1.css/a needs a folder, but v1.css is a file left by styles and still in use",
    )

    write_file("b/index.html", stylesheet_link)
    _ = lines_of("publish site blog b")
    _ = lines_of("withdraw site styles")
    write_file("b/v1.css", "url(font) other")
    expect_failure(
      "publish site blog b",
      1,
      "v1.css has different contents, left by styles and still in use",
    )

    remove_file("site/promo.html")
    expect lines_of("publish site blog b") == ["replace v1.css"]
  })
}

// An older version recorded no references unless they were declared.
fn forget_refs() {
  path = "site/.sitepub/ledger.json"
  var saved = ledger.decode(read_file_bytes(path) else panic("something was published"))
  for _, edit record in saved.files { record.refs = [] }
  write_file(path, saved.encode())
}

test "an older version's pages keep their assets, and go before them" with scenarios {
  with_styles(() => {
    write_file("p/z.html", stylesheet_link)
    _ = lines_of("publish site pages p")
    forget_refs()
    expect lines_of("withdraw site styles").is_empty()
    expect lines_of("owners site v1.css")
      == ["v1.css: left by styles", "  used by z.html, owned by pages"]

    write_file("p2/z.html", "<p>Plain")
    expect lines_of("publish site pages p2 -n") == ["replace z.html"] + styles_removed
    write_file("p2/v1.css/a", "a")
    expect_failure(
      "publish site pages p2",
      1,
      "v1.css would have to go first, but z.html still refers to it",
    )

    expect lines_of("withdraw site pages") == ["remove z.html"] + styles_removed
  })
}

test "a page waits for what it loads by way of others' files, whoever wrote them" with scenarios {
  with_site([("s/b.css", "@import 'c.css'"), ("s/c.css", "url(z.png) url(gone.css)")], () => {
    match each("by hand", "older version", "this version") {
      "by hand" => main_host().run_function(() => {
        for name in ["b.css", "c.css"] { io.copy_file("s/{name}", "site/{name}") }
      })
      writer => {
        expect run_command("publish site styles s --allow-missing").exit_code == 0
        if writer == "older version" { forget_refs() }
      }
    }

    is_declared = each(false, true)
    write_file("p/a.html", if is_declared { "" } else { "<link rel=stylesheet href=b.css>" })
    write_file("refs", if is_declared { `{"a.html": ["b.css"]}` } else { `{}` })
    write_file("p/z.png", "z")
    expect lines_of("publish site pages p --refs refs") == ["add z.png", "add a.html"]
  })
}

test "a page waits for what it loads by way of a published page that was edited by hand"
    with scenarios {
  with_site([("site/app.js", "fetch('data.json')\n"), ("a/app.js", "fetch('data.json')\n")], () => {
    write_file("a/data.json", "[]\n")
    write_file("a/frame.html", "<p>Soon\n")
    write_file("a.refs", `{"app.js": ["data.json"]}`)
    expect lines_of(publish_command("a", "a")) == ["add data.json", "add frame.html"]

    write_file("site/frame.html", "<img src=z.png>\n")
    write_file("b/z.png", "z\n")
    write_file("b/index.html", "<iframe src=frame.html></iframe>\n")
    write_file("b.refs", `{"index.html": ["frame.html"]}`)
    expect lines_of(publish_command("b", "b")) == ["add z.png", "add index.html"]

    expect lines_of("withdraw site a").is_empty()
    expect lines_of("owners site data.json")
      == ["data.json: left by a", "  used by app.js, added by hand"]
  })
}

// How a file got into the site, and how it refers to the next one in a chain.
type Origin =
  | by_hand
  | found
  | declared
  | edited
  | edited_leftover
  | declared_and_shared  // The chain's builder submits it too, and declares nothing for it.

data Link { origin: Origin, is_page: Bool }
type Chain = List<Link> where it.size <= 4

// Puts a file in the site that refers to `next`, which has to be there if it's to be declared.
fn add_link(path: Str, next: Str, origin: Origin) {
  loads = "1 {loading(next)}"
  if origin is :by_hand { return write_file("site/{path}", loads) }
  contents = match origin {
    :found => loads
    :declared | :declared_and_shared => "1 {next}"
    else => "1"
  }

  write_build("builds/{path}", [(path, contents)])
  command = publish_command(path, "builds/{path}")
  expect run_command("{command} --allow-missing").exit_code == 0
  if origin is :edited | :edited_leftover { write_file("site/{path}", loads) }
  if origin is :edited_leftover { _ = lines_of("withdraw site {path}") }
  if origin is :declared_and_shared { write_file("p/{path}", contents) }
}

test "a page waits for all that it leads to, by any chain of files" (
  chain: Chain,
  is_declared: Bool,
  is_target_a_page: Bool,
  has_picture: Bool,
) with scenarios {
  set_time_limit(120s)
  with_site([("s/other.html", "1")], () => {
    _ = lines_of("publish site other s")
    target = if is_target_a_page { "z.html" } else { "z.png" }
    var next = "{target}"
    for at, link in chain {
      path = if link.is_page { "{at}.html" } else { "{at}.css" }
      is_too_soon = at == 0 and link.origin is :declared | :declared_and_shared
      add_link(path, next, if is_too_soon { :edited } else { link.origin })
      next = path
    }

    ref = if is_declared { next } else { loading(next) }
    write_build("p", [
      ("a.html", if has_picture { "1 {ref} b.png" } else { "1 {ref}" }),
      (target, if is_target_a_page { "1 other.html" } else { "1" }),
    ])
    if has_picture { write_file("p/b.png", "1") }
    steps = lines_of(publish_command("pages", "p"))
    expect steps.has("add {target}") and steps.last() == "add a.html"
  })
}

test "what can't be searched is named, and the references that are known still count"
    with scenarios {
  with_styles(() => {
    write_file("p/index.html", "<img src=font>")
    _ = lines_of("publish site pages p")
    write_file("site/private/promo.html", stylesheet_link)
    hidden = each("private", "private/promo.html")
    for path in ["index.html", hidden] { make_unreadable(path) }

    // With nothing to clear, nothing has to be searched.
    expect lines_of("publish site styles s").is_empty()

    warnings = ["index.html", hidden].map(path => {
      "sitepub: warning: can't read site/{path}: access is denied"
    })

    for (command, stdout) in [
      ("withdraw site styles", "remove v1.css\n"),
      (
        "owners site",
        "font: left by styles\n  used by index.html, owned by pages\nindex.html: owned by pages\n",
      ),
    ] {
      result = run_command(command)
      expect (result.exit_code, result.stdout) == (0, stdout)
      expect result.stderr.lines().map(line => "{line}").sorted() == warnings
    }
  })
}

test "another builder's unreadable folder is named, and stops only a publication that needs it"
    with scenarios {
  with_styles(() => {
    write_file("p/blog/2027/a.html", "<img src=/font>")
    _ = lines_of("publish site pages p")
    set_mode("blog", each(0, 0o111, 0o444))
    stderr = "sitepub: warning: can't read site/blog: access is denied\n"
    expect run_command("withdraw site styles")
      == CommandResult { stdout: "remove v1.css\n", stderr }
    expect run_command("owners site") == CommandResult {
      stdout: "blog/2027/a.html: owned by pages\nfont: left by styles\n"
        + "  used by blog/2027/a.html, owned by pages\n",
      stderr,
    }

    write_file("inside/blog/b", "b")
    write_file("user/b.html", "<embed src=blog/2027/a.html>")
    for command in ["withdraw site pages", "publish site x inside", "publish site x user"] {
      expect run_command(command)
        == CommandResult { exit_code: 2, stderr: "sitepub: site/blog: access is denied\n" }
    }

    set_mode("blog", 0o755)
    expect lines_of("withdraw site pages") == ["remove blog/2027/a.html", "remove font"]
    expect site_tree().paths().is_empty()
  })
}

test "a person's file that was once shared stops nobody, and keeps what was declared for it"
    with scenarios {
  with_site([("site/visits.csv", "1"), ("old/visits.csv", "1"), ("old/data.json", "[]")], () => {
    write_file("refs", `{"visits.csv": ["data.json"]}`)
    expect lines_of("publish site old old --refs refs") == ["add data.json"]
    expect lines_of("withdraw site old").is_empty()
    if each(false, true) { make_unreadable("visits.csv") }

    write_file("scripts/app.js", "1")
    expect lines_of("publish site scripts scripts") == ["add app.js"]
    expect lines_of("owners site") == [
      "app.js: owned by scripts",
      "data.json: left by old",
      "  used by visits.csv, added by hand",
      "visits.csv: added by hand",
    ]
  })
}

// How a builder came to share a person's file no longer.
type Parting = withdrew | withdrew_and_another_was_killed | was_killed_and_file_was_edited

type Trouble =
  | unreadable
  | being_written
  | folder_unreadable
  | folder_unlisted
  | folder_unsearchable
  | gone_from_unlisted_folder
  | replaced_by_unreadable_folder

// Takes a site that has a person's file in d/, and a build that may share it.
fn part_and_trouble(site: Str, file: Str, build: Str, parting: Parting, trouble: Trouble) {
  write_file("{site}/d/{file}", "mine")
  _ = lines_of("publish {site} styles s")
  if parting is :was_killed_and_file_was_edited {
    kill_when_changed("publish {site} old {build}", "new", site)
    write_file("{site}/d/{file}", "edited")
  } else {
    _ = lines_of("publish {site} old {build}")
    _ = lines_of("withdraw {site} old")
  }

  if parting is :withdrew_and_another_was_killed {
    kill_when_changed("publish {site} other unshared", "new", site)
  }

  main_host().run_function(() => {
    folder = io.Folder.open_to_edit(system.any_path("{site}/d"))
    if trouble is :gone_from_unlisted_folder | :replaced_by_unreadable_folder {
      folder.remove(file)
    }

    match trouble {
      :unreadable => file_details.set_metadata(folder, file, mode: 0)
      :being_written => {}
      :folder_unreadable => file_details.set_metadata(folder, mode: 0)
      :folder_unlisted | :gone_from_unlisted_folder =>
        file_details.set_metadata(folder, mode: 0o111)
      :folder_unsearchable => file_details.set_metadata(folder, mode: 0o444)
      :replaced_by_unreadable_folder => folder.make_folders(file, mode: 0)
    }
  })
}

// Meanwhile, a person appends to a file all the time, if one is given.
fn run_while_appending(command: Str, path: Str?) -> (Int?, Text, Text) {
  process = start_command(command)
  while path is some(name) and process.exit_code() is none {
    main_host().edit_disk(disk => disk.write_file(name, disk.files[name] + [u8('x')]))
    sim.sleep(50us)
  }

  (process.wait_for_exit(1m), process.stdout(), process.stderr())
}

test "whatever befalls a person's file that's no longer shared, it's as if it never was"
    with scenarios {
  set_time_limit(120s)
  with_site(
    [("s/a.css", "1"), ("app/app.js", "1"), ("unshared/new", "1"), ("shared/new", "1")],
    () => {
      (file, parting, trouble) = (each("a.csv", "a.html"), each(Parting.all), each(Trouble.all))
      write_file("shared/d/{file}", "mine")
      write_file("loads/b.html", "<embed src=d/{file}>")
      write_file("refs", "\{\"app.js\": [\"d/{file}\"]}")
      part_and_trouble("site", file, "shared", parting, trouble)
      part_and_trouble("twin", file, "unshared", parting, trouble)
      for command in [
        "owners site",
        "owners site d/{file}",
        "publish site pages loads -n",
        "publish site pages loads -n --allow-missing",
        "publish site pages app -n --refs refs",
        "publish site pages shared -n",
        "withdraw site styles -n",
        "publish site scripts app",
        "withdraw site styles",
      ] {
        [once, ever] = ["site", "twin"].map(site => {
          appended: Text? = if trouble is :being_written { "{site}/d/{file}" } else { none }
          (code, stdout, stderr) = run_while_appending(command.replace("site", site), appended)

          // The ledger remembers the file, so owners lists it.
          listed = stdout.lines().filter(line => not line.starts_with("d/")).join("\n")
          (command, code, listed, stderr.replace("twin", "site"))
        }) else panic("there are two sites")

        expect once == ever
      }
    },
  )
}

test "an unshared file keeps its declared references while its folder is hidden" with scenarios {
  with_site([("site/d/app.js", "1"), ("old/d/app.js", "1"), ("old/data.json", "[]")], () => {
    write_file("refs", `{"d/app.js": ["data.json"]}`)
    _ = lines_of("publish site old old --refs refs")
    _ = lines_of("withdraw site old")
    make_unreadable("d")
    expect lines_of("withdraw site blog").is_empty()

    set_mode("d", 0o111)
    expect lines_of("withdraw site blog").is_empty()
    set_mode("d", 0o755)
    remove_file("site/d/app.js")
    expect lines_of("withdraw site blog") == ["remove data.json"]
  })
}

test "a file that's being written where a killed run was to put one is a person's" with scenarios {
  with_site([("p/a.png", "1"), ("p/b.html", "<img src=a.png>"), ("app/app.js", "1")], () => {
    kill_when_changed("publish site pages p", "a.png")
    write_file("site/b.html", "mine")
    expect run_while_appending("publish site scripts app", "site/b.html") == (0, "add app.js\n", "")
    expect lines_of("owners site b.html") == ["b.html: added by hand, but edited by hand"]
  })
}

// The unreadable page is named whenever the whole site is searched.
fn searches(command: Str, stdout: Str) -> Bool {
  result = run_command(command)
  expect (result.exit_code, result.stdout) == (0, stdout)
  result.stderr.contains("unreadable.html")
}

test "the site isn't searched again while the same page keeps a leftover" with scenarios {
  with_styles(() => {
    if each(false, true) { forget_refs() }
    for page in ["a.html", "b.html", "unreadable.html"] {
      write_file("site/{page}", stylesheet_link)
    }

    make_unreadable("unreadable.html")
    expect searches("withdraw site styles", "")
    write_file("p/index.html", "<p>Home")
    expect not searches("publish site pages p", "add index.html\n")
    expect not searches("publish site pages p", "")

    remove_file("site/a.html")
    expect searches("publish site pages p", "")
    expect not searches("publish site pages p", "")
    write_file("site/b.html", "<p>Over")
    expect searches("publish site pages p", "remove v1.css\nremove font\n")
  })
}

test "a page waits for what an edited page loads, though a deleted file seems to lead there"
    with scenarios {
  with_site([], () => {
    write_build("a", [("frame.html", "1 gone"), ("gone", "1 z.png"), ("z.png", "1")])
    _ = lines_of(publish_command("a", "a"))
    for path in ["gone", "z.png"] { remove_file("site/{path}") }
    write_file("site/frame.html", "<img src=z.png>")
    write_build("b", [("index.html", "1 frame.html"), ("z.png", "1")])
    expect lines_of(publish_command("b", "b")) == ["add z.png", "add index.html"]
  })
}

test "a declared page is read only if an edit to it could change the order" with scenarios {
  with_site([("site/unreadable.html", "")], () => {
    write_build("a", [("home.html", "1 far.html"), ("far.html", "1")])
    _ = lines_of(publish_command("a", "a"))
    for page in ["far.html", "unreadable.html"] { make_unreadable(page) }

    write_build("b", [("news.html", "1 home.html")])
    expect lines_of(publish_command("b", "b")) == ["add news.html"]
    write_build("b", [("news.html", "2 home.html z.png"), ("z.png", "1")])
    expect lines_of(publish_command("b", "b")) == ["add z.png", "replace news.html"]

    write_build("b", [("news.html", "3 home.html"), ("z.png", "2")])
    expect run_command(publish_command("b", "b")) == CommandResult {
      stdout: "replace news.html\nreplace z.png\n",
      stderr: "sitepub: warning: can't read site/far.html: access is denied\n",
    }
  })
}

fn write_lines(path: Str, lines: [Str]) { write_file(path, lines.join("\n") + "\n") }

test "builders and a person share a site without declaring anything" with scenarios {
  with_site([], () => {
    write_file("site/promo.html", "<link rel=stylesheet href=/css/v1.css><img src=gone.png>\n")
    write_file("styles/fonts/My Font.woff2", "font\n")
    write_lines("styles/css/v1.css", [
      `@font-face { src: url("../fonts/My%20Font.woff2?v=1#x") }`,
      `/* url(old.png) */`,
      `p { content: "url(no.png)"; background: url(data:image/png;base64,AAAA) }`,
    ])
    expect lines_of("publish site styles styles") == ["add fonts/My Font.woff2", "add css/v1.css"]

    write_file("pages/img/a.png", "a\n")
    write_lines("pages/blog/a.html", [
      `<LINK REL="Alternate Stylesheet" HREF="../css/v1.css"><link rel=canonical href=/blog/>`,
      `<script src="//cdn/lib.js"></script><!-- <img src=old.png> --><a href="next.html">Next</a>`,
      `<img srcset="/img/a.png 1x, ../../img/b.png 2x">`,
    ])
    message = missing("blog/a.html", "img/b.png")
    expect_failure(
      "publish site pages pages",
      1,
      "{message}. To publish it anyway, pass --allow-missing",
    )
    expect run_command("publish site pages pages --allow-missing") == CommandResult {
      stdout: "add img/a.png\nadd blog/a.html\n",
      stderr: "sitepub: warning: {message}\n",
    }

    write_file("styles2/css/v2.css", "@import 'z.css';\n")
    write_file("styles2/css/z.css", "p \{ background: URL( /img/b.png ) }\n")
    write_file("styles2/img/b.png", "b\n")
    expect lines_of("publish site styles styles2")
      == ["add img/b.png", "add css/z.css", "add css/v2.css"]
    expect lines_of("withdraw site styles") == ["remove css/v2.css", "remove css/z.css"]
    expect lines_of("owners site") == [
      "blog/a.html: owned by pages",
      "css/v1.css: left by styles",
      "  used by blog/a.html, owned by pages",
      "  used by promo.html, added by hand",
      "fonts/My Font.woff2: left by styles",
      "  used by css/v1.css, left by styles",
      "img/a.png: owned by pages",
      "  used by blog/a.html, owned by pages",
      "img/b.png: left by styles",
      "  used by blog/a.html, owned by pages",
    ]

    write_lines("pages/blog/a.html", [`<base href="/img/"><img src="a.png">`])
    expect lines_of("publish site pages pages") == ["replace blog/a.html", "remove img/b.png"]

    write_file("site/promo.html", "<p>The offer has ended.</p>\n")
    write_lines("site/blog/a.html", [
      `<style>@font-face { src: url(../fonts/My\ Font.woff2) }</style>`,
    ])
    expect lines_of("withdraw site styles") == ["remove css/v1.css"]
  })
}

test "what follows an unclosed SVG, or a noscript with something unclosed in it, still counts"
    with scenarios {
  with_site([], () => {
    write_lines("site/tags.html", [
      `<body><noscript><img src=pixel.png><iframe src="https://example.com/ns.html"/></noscript>`,
      `<img src="hero.png">`,
    ])
    write_lines("site/promo.html", [
      `<a href="/"><svg><use href="#logo"/></a>`,
      `<style>`,
      `li { list-style: url("data:image/svg+xml,<svg xmlns='http://www.w3.org/2000/svg'/>") }`,
      `body { background: url(back.png) }`,
      `</style>`,
    ])
    logo = `<div><svg><use href="#logo"/></div>`
    write_file("site/team.html", logo + `<script>s.startsWith("<!--")</script><img src=team.png>`)
    write_file("site/stray.html", `<div><svg></span><style/></svg></div><img src=stray.png>`)
    names = ["back", "hero", "old", "pixel", "stray", "team"]
    for name in names { write_file("styles/{name}.png", name) }
    expect lines_of("publish site styles styles") == names.map(name => "add {name}.png")
    expect lines_of("withdraw site styles") == ["remove old.png"]

    write_file("p1/index.html", logo + `<script>e.innerHTML = "<img src=" + u + ">"</script>`)
    expect lines_of("publish site pages p1") == ["add index.html"]

    write_lines("p2/index.html", [
      `<body><noscript><style>.js { display: none }</noscript>`,
      `<img src=gone.png>`,
    ])
    message = missing("index.html", "gone.png")
    expect_failure(
      "publish site pages p2",
      1,
      "{message}. To publish it anyway, pass --allow-missing",
    )
  })
}

fn set_time(time_of_day: Str) {
  set_clock(time.Timestamp.parse("2027-01-09T{time_of_day}Z").moment())
}

// It's noon. The style builder has left css/v1.css, and the page builder's p2 stops using it.
fn with_old_stylesheet(scene: fn()) {
  with_site([("site/robots.txt", "User-agent: *\n")], () => {
    write_file("s1/css/v1.css", "p \{ color: red }\n")
    write_file("s2/css/v2.css", "p \{ color: blue }\n")
    write_file("p1/index.html", "<link rel=stylesheet href=css/v1.css>\n")
    write_file("p1/sale.html", "<link rel=stylesheet href=css/v1.css>\nSale\n")
    write_file("p2/index.html", "<link rel=stylesheet href=css/v2.css>\n")
    expect lines_of("publish site styles s1") == ["add css/v1.css"]
    expect lines_of("publish site pages p1") == ["add index.html", "add sale.html"]
    expect lines_of("publish site styles s2 --grace 3600") == ["add css/v2.css"]
    main_host().run_function(() => io.sync_tree("."))
    set_time("12:00:00")
    scene()
  })
}

const with_grace = "publish site pages p2 --grace 3600"
const pages_moved_on: List<Text> = ["replace index.html", "remove sale.html"]

fn expect_held_until(time_of_day: Str) {
  expect lines_of("owners site css/v1.css")[0]
    == "css/v1.css: left by styles, held until 2027-01-09T{time_of_day}Z"
}

test "an old stylesheet is held until a page takes it back" with scenarios {
  with_old_stylesheet(() => {
    expect lines_of(with_grace) == pages_moved_on + ["hold css/v1.css"]
    expect lines_of("publish site styles s2").is_empty()
    expect lines_of("publish site pages p1") == ["add sale.html", "replace index.html"]
    expect lines_of("publish site pages p2 --grace 0") == pages_moved_on + ["remove css/v1.css"]
  })
}

test "an old stylesheet is held until its hold runs out by the clock, which owners shows"
    with scenarios {
  with_old_stylesheet(() => {
    _ = lines_of(with_grace)
    for time_of_day in ["12:59:59", "01:00:00"] {
      set_time(time_of_day)
      expect lines_of("withdraw site blog --grace 5").is_empty()
      expect_held_until("13:00:00")
    }

    set_time("13:00:01")
    expect lines_of("owners site css/v1.css") == ["css/v1.css: left by styles"]
    expect lines_of("{with_grace} --dry-run") == ["remove css/v1.css"]
    expect lines_of(with_grace) == ["remove css/v1.css"]
  })
}

test "a withdrawal gives holds unless it's a dry run, and owners shows each on its file's line"
    with scenarios {
  with_styles(() => {
    set_time("12:00:00.7")
    before = all_files()
    expect lines_of("withdraw site styles --grace 31536000 -n") == ["hold font", "hold v1.css"]
    expect all_files() == before
    expect lines_of("withdraw site styles --grace 31536000") == ["hold font", "hold v1.css"]
    write_file("site/font", "edited")
    expect lines_of("owners site") == [
      "font: left by styles, but edited by hand, held until 2028-01-09T12:00:00Z",
      "  used by v1.css, left by styles",
      "v1.css: left by styles, held until 2028-01-09T12:00:00Z",
    ]
  })
}

test "a grace is a whole number of seconds, up to a year" with scenarios {
  with_old_stylesheet(() => {
    before = all_files()
    for command in ["publish site pages p2", "withdraw site pages"] {
      for seconds in [
        "1h",
        "-1",
        "31536001",
        "1.5",
        "1e3",
        "0x10",
        "' 1'",
        "''",
        "",
        "9".repeat(30),
      ] {
        result = run_command("{command} --grace {seconds}")
        expect (result.exit_code, result.stdout) == (2, "") and result.stderr.contains("grace")
      }
    }

    expect all_files() == before
  })
}

test "a file that a person's page keeps isn't held until that page lets go" with scenarios {
  with_styles(() => {
    write_file("site/a/promo.html", "<img src=/font>")
    expect lines_of("withdraw site styles --grace 60") == ["hold v1.css"]
    remove_file("site/v1.css")
    remove_file("site/a/promo.html")
    expect lines_of("withdraw site blog --grace 60") == ["hold font"]
  })
}

test "a hold doesn't make other publications search the site" with scenarios {
  with_styles(() => {
    write_file("site/unreadable.html", "")
    make_unreadable("unreadable.html")
    expect searches("withdraw site styles --grace 60", "hold font\nhold v1.css\n")
    expect not searches("withdraw site blog {each("", "--grace 60")}", "")
  })
}

test "a publication that can't read a held file stops" with scenarios {
  with_styles(() => {
    _ = lines_of("withdraw site styles --grace 60")
    make_unreadable("font")
    expect_failure("withdraw site blog", 2, "site/font: access is denied")
  })
}

test "waiting for the lock takes nothing from a hold" with scenarios {
  with_old_stylesheet(() => {
    var lock: io.Lock? = main_host().run_function(() => io.lock("site/"))
    process = start_command(with_grace)
    sim.sleep(10s)
    _ = lock.take()
    expect process.wait_for_exit(1s) == 0
    expect_held_until("13:00:10")
  })
}

test "a slow publication takes nothing from a hold" with scenarios {
  with_old_stylesheet(() => {
    process = start_command(with_grace)
    while read_file("site/index.html") != read_file("p2/index.html") { sim.sleep(10us) }
    set_time("12:10:00")
    expect process.wait_for_exit(1s) == 0
    expect_held_until("13:10:00")
  })
}

test "whatever fails, the old stylesheet is held once its page is replaced" with scenarios {
  set_time_limit(120s)
  with_old_stylesheet(() => {
    _ = simulate(() => run_command(with_grace))
    power_loss()
    for command in ["publish site styles s2", with_grace, "withdraw site blog"] {
      _ = lines_of(command)
      expect read_file("site/css/v1.css") is not none
    }

    set_time("14:00:00")
    expect lines_of(with_grace) == ["remove css/v1.css"]
  })
}

test "only an interrupted builder gives its hold afresh, and never a shorter one" with scenarios {
  with_old_stylesheet(() => {
    kill_when_changed(with_grace, "sale.html")
    set_time("12:30:00")
    expect lines_of("publish site styles s2 --grace 7200").is_empty()
    expect_held_until("13:00:00")

    (grace, until) = each((0, "13:00:00"), (60, "13:00:00"), (3600, "13:30:00"))
    printed = lines_of("publish site pages p2 --grace {grace}")
    expect printed.join("") == if grace == 0 { "" } else { "hold css/v1.css" }
    expect lines_of("publish site pages p2 --grace 7200").is_empty()
    expect_held_until(until)
  })
}

test "a publication that's finished hours later still gives a full hold" with scenarios {
  with_old_stylesheet(() => {
    write_file("p2/new.png", "1")
    kill_when_changed(with_grace, "new.png")
    set_time("15:00:00")
    if each(false, true) { expect lines_of("publish site styles s2").is_empty() }
    expect lines_of(with_grace) == pages_moved_on + ["hold css/v1.css"]
    expect_held_until("16:00:00")
  })
}

test "a publication gives a full hold after an interrupted return to the old stylesheet"
    with scenarios {
  with_old_stylesheet(() => {
    _ = lines_of(with_grace)
    kill_when_changed("publish site pages p1", "index.html")
    set_time("12:59:00")
    expect lines_of(with_grace) == pages_moved_on + ["hold css/v1.css"]
    expect_held_until("13:59:00")
  })
}

test "a held file that arrived in an interrupted publication has no hold" with scenarios {
  with_old_stylesheet(() => {
    _ = lines_of(with_grace)
    write_file("s1/new.png", "1")
    kill_when_changed("publish site blog s1", "new.png")
    expect run_command("owners site css/v1.css").stdout == "css/v1.css: owned by blog\n"
    expect lines_of("withdraw site blog") == ["remove css/v1.css", "remove new.png"]
  })
}

fn expect_no_broken_refs() {
  files = site_files()
  for _, contents in files {
    expect not contents.is_empty()
    for ref in refs_in(contents) { expect files.has(ref) }
  }
}

// The page builder's next publication, from p2, takes every kind of step.
fn with_busy_site(scene: fn()) {
  with_site([], () => {
    write_build("s1", [("css/v1", "1 font"), ("font", "1")])
    write_build("s2", [("css/v2", "2")])
    write_build("p1", [("index", "1 css/v1 js/v1"), ("js/v1", "1"), ("about", "1")])
    write_build("p2", [("index", "2 css/v2 lib/v2"), ("lib/v2", "2"), ("about/index", "2 lib/v2")])
    write_file("site/robots", "mine")
    for (builder, build) in [("styles", "s1"), ("pages", "p1"), ("styles", "s2")] {
      _ = lines_of(publish_command(builder, build))
    }

    main_host().run_function(() => io.sync_tree("."))
    scene()
  })
}

// Takes the result of the page builder's publication, which may have been cut short.
fn expect_to_finish(result: CommandResult) {
  expect_no_broken_refs()
  if result.exit_code != 0 { _ = lines_of(publish_command("pages", "p2")) }

  power_loss()
  expect site_files() == Map.of_pairs([
    ("robots", "mine"),
    ("css/v2", "2"),
    ("index", "2 css/v2 lib/v2"),
    ("lib/v2", "2"),
    ("about/index", "2 lib/v2"),
  ])
}

// Every file and folder still has its owner, so it goes once both builders have withdrawn.
fn expect_to_clear() {
  _ = lines_of("withdraw site styles")
  power_loss()
  expect_no_broken_refs()

  _ = lines_of("withdraw site pages")
  expect main_host().run_function(() => io.list_names("site")) == [".sitepub", "robots"]
}

test "whatever fails, the site works, and running the command again finishes it" with scenarios {
  set_time_limit(120s)
  with_busy_site(() => {
    before = site_tree()
    result = simulate(() => run_command(publish_command("pages", "p2")))
    if result.exit_code == 2 { expect site_tree() == before }
    expect_to_finish(result)
  })
}

test "whatever fails in the run that follows a kill, the site works, and a third finishes it"
    with scenarios {
  set_time_limit(120s)
  with_busy_site(() => {
    kill_when_changed(publish_command("pages", "p2"), each("about/index", "index", "css/v1"))
    expect_to_finish(simulate(() => run_command(publish_command("pages", "p2"))))
  })
}

test "a builder who takes over from a killed one can fail too, and harm nobody" with scenarios {
  set_time_limit(120s)
  with_busy_site(() => {
    kill_when_changed(publish_command("pages", "p2"), each("about/index", "index"))
    _ = simulate(() => run_command("withdraw site styles"))
    expect_no_broken_refs()
    expect_to_clear()
  })
}

test "whatever fails in a site's first publication, no file loses its owner" with scenarios {
  set_time_limit(120s)
  with_site([("site/css/mine", "mine")], () => {
    write_build("s", [("css/v1", "1 css/font"), ("css/font", "1")])
    main_host().run_function(() => io.sync_tree("."))
    _ = simulate(() => run_command(publish_command("styles", "s")))
    expect_no_broken_refs()

    _ = lines_of("withdraw site styles")
    expect site_files().keys() == ["css/mine"]
  })
}

test "a folder that the publisher can't read doesn't stop it from recovering" with scenarios {
  with_busy_site(() => {
    main_host()
      .run_function(() => file_details.make_folder("site/lost+found", mode: 0, durable: false))
    kill_when_changed(publish_command("pages", "p2"), "index")
    result = run_command(publish_command("pages", "p2"))
    expect (result.exit_code, result.stderr)
      == (0, "sitepub: warning: can't read site/lost+found: access is denied\n")
  })
}

test "whatever fails, others can carry on, and no file or folder loses its owner" with scenarios {
  set_time_limit(120s)
  with_busy_site(() => {
    _ = simulate(() => run_command(publish_command("pages", "p2")))
    expect_to_clear()
  })
}

test "whatever fails, a page never lacks what it loads, whoever wrote it" with scenarios {
  set_time_limit(120s)
  with_styles(() => {
    write_file("p/a.html", "<link rel=stylesheet href=z.css>")
    write_file("p/z.css", "url(font)")
    main_host().run_function(() => io.sync_tree("."))
    _ = simulate(() => run_command("publish site pages p"))
    expect read_file("site/a.html") is none or read_file("site/z.css") is not none

    // Someone copies the page that has arrived, and then everyone withdraws.
    copied = read_file("site/a.html") else return
    write_file("site/copy.html", copied)
    for builder in ["styles", "pages"] { _ = lines_of("withdraw site {builder}") }
    expect site_files().keys() == ["copy.html", "font", "z.css"]
  })
}

const more_than_enough = 400

// Runs the page builder's publication once for each of its file operations, and makes this change
// just before that one.
fn publish_during(change: concurrent fn()) {
  operation = each(1..=more_than_enough)
  (_, changed) = sim.pause_at_file_operation(
    operation,
    1m,
    () => run_command(publish_command("pages", "p2")),
    _ => change(),
  )

  if operation == more_than_enough { expect changed is none }
  if changed is none { change() }
}

// These are the paths that it adds, replaces and removes, and one in a folder that it empties.
test "a file that's written by hand at any moment of a publication is kept" with scenarios {
  set_time_limit(120s)
  with_busy_site(() => {
    path = each("site/lib/v2", "site/index", "site/js/v1", "site/js/new")
    publish_during(() => write_file(path, "mine"))
    expect read_file(path) == "mine"
    expect_no_broken_refs()

    _ = lines_of("withdraw site pages")
    expect read_file(path) == "mine"
  })
}

type Entry = file | folder | link

// The new entry is made elsewhere and moved in, as an editor or mv would do it.
fn prepare_by_hand(entry: Entry) {
  match entry {
    :file => write_file("mine", "mine")
    :folder => write_file("mine/notes", "mine")
    :link => main_host().run_function(() => file_details.make_symlink("/here/nowhere", "mine"))
  }
}

fn move_in_by_hand(path: Str) {
  place = system.any_path("site/{path}")
  main_host().run_function(() => {
    io.make_folders(system.any_path("site/{path}".cut_last('/').0), durable: false)
    io.remove(place, durable: false)
    io.rename("mine", place, durable: false)
  })
}

test "any kind of entry that a person puts in a file's place during a publication is kept"
    with scenarios {
  set_time_limit(120s)
  with_busy_site(() => {
    (entry, path) = (each(Entry.all), each("lib/v2", "index", "js/v1"))
    prepare_by_hand(entry)
    publish_during(() => move_in_by_hand(path))
    _ = lines_of("withdraw site pages")
    match entry {
      :file => expect read_file("site/{path}") == "mine"
      :folder => expect read_file("site/{path}/notes") == "mine"
      :link => expect site_tree().links.has(path)
    }
  })
}

test "an edit is rescued if the run is killed just as it's replaced or removed" with scenarios {
  with_site([("old/a.html", "old"), ("new/a.html", "new"), ("other/b.css", "b")], () => {
    _ = lines_of("publish site pages old")
    process = run_until_displaced(
      each("publish site pages new", "withdraw site pages"),
      at: each(1..=more_than_enough),
      () => write_file("site/a.html", "my edit"),
      () => read_file("site/a.html") == "my edit",
    ) else return
    kill_now(process)

    result = run_command("publish site styles other")
    expect (result.exit_code, result.stdout) == (0, "add b.css\n")
    expect read_file("site/.sitepub/rescued/1/a.html") == "my edit"
    expect result.stderr.contains("site/.sitepub/rescued/1/a.html")
  })
}

// Whether the entry that `prepare_by_hand` made is at this path.
fn is_there(entry: Entry, path: Str) -> Bool {
  match entry {
    :file => read_file(path) == "mine"
    :folder => read_file("{path}/notes") == "mine"
    :link => main_host().run_function(() => {
      file_details.metadata(system.any_path(path), follow: false)?.kind is some(:link)
    })
  }
}

fn rescued_numbers() -> List<Text> {
  main_host().run_function(() => {
    io.list_names("site/.sitepub/rescued") catch io.Error { reason: :missing, .. } { [] }
  })
}

// Returns where this entry was rescued to, and checks that nothing else was. That can be two
// places, since a power cut can leave what was moved under both of its names.
fn rescued_places(entry: Entry, path: Str) -> List<Text> {
  places = List.filled_by(rescued_numbers().size, at => "site/.sitepub/rescued/{at + 1}/{path}")
  for place in places { expect is_there(entry, place) }
  places
}

// The person's entry is in the site, or it's kept and they're told where.
fn expect_kept(entry: Entry, path: Str, told: CommandResult) {
  expect told.exit_code == 0
  power_loss()
  places = rescued_places(entry, path)
  for place in places { expect told.stderr.contains(place) }
  if places.is_empty() {
    expect is_there(entry, "site/{path}") and told.stderr.is_empty()
  }
}

// Finds, in rehearsals, the file operation at which the page builder's publication moves this file.
fn operation_that_moves(path: Str) -> Int {
  var before = 1, after = more_than_enough
  while after - before > 1 {
    middle = (before + after) / 2
    moved = sim.in_own_run(() => {
      var answer = List<u8>()
      with_busy_site(() => {
        published = read_file("site/{path}")
        run_and_kill(publish_command("pages", "p2"), at: middle)
        if read_file("site/{path}") != published { answer.push(1) }
      })

      answer
    })

    if moved.is_empty() { before = middle } else { after = middle }
  }

  before
}

fn move_in_and_sync(path: Str) {
  move_in_by_hand(path)
  main_host().run_function(() => io.sync_tree("."))
}

test "whatever fails once a person's entry is moved aside, it's put back or rescued"
    with scenarios {
  set_time_limit(120s)
  path = each("index", "js/v1")
  operation = operation_that_moves(path)
  with_busy_site(() => {
    entry = each(Entry.file, Entry.folder)
    prepare_by_hand(entry)
    process = run_until_displaced(
      publish_command("pages", "p2"),
      at: operation,
      () => move_in_and_sync(path),
      () => is_there(entry, "site/{path}"),
    ) else panic("the entry came after the last check")
    _ = simulate(() => process.wait_for_exit(1m))
    expect_kept(entry, path, run_command("withdraw site styles"))
  })
}

// A link is put back in no simulated time, so a simulated fault would miss it. Here the disk lets
// one more change through, which moves the link aside, and then fails.
test "a person's link that's moved aside as the disk fails is put back or rescued" with scenarios {
  path = each("index", "js/v1")
  operation = operation_that_moves(path)
  with_busy_site(() => {
    (loses_power, seed) = (each(false, true), each(0..10))
    prepare_by_hand(:link)
    _ = sim.pause_at_file_operation(
      operation,
      1m,
      () => run_command(publish_command("pages", "p2")),
      _ => {
        move_in_and_sync(path)
        main_host().edit_disk(disk => {
          if loses_power { disk.power_loss_after = 1 } else { disk.failing_changes = [1] }
        })
      },
    )

    if loses_power {
      main_host().edit_disk(disk => disk.restart(seed))
    } else {
      expect not is_there(:link, "site/{path}")
    }

    expect_kept(:link, path, run_command("withdraw site styles"))
  })
}

// Kills a publication when it has just swapped out this file, and then edits the
// file where it is, as someone who had opened it would.
fn strand_edit(command: Str, path: Str) {
  published = read_file_bytes("site/{path}")
  kill_when_changed(command, path)
  [place] = all_files().keys().filter(name => {
    name.starts_with("site/.sitepub/") and read_file_bytes(name) == published
  }) else panic("it was moved aside")

  write_file(place, "mine")
  main_host().run_function(() => io.sync_tree("."))
}

fn with_stranded_edit(scene: fn()) {
  with_site([], () => {
    write_build("p1", [("a/b/page", "1")])
    write_build("p2", [("a/b/page", "2"), ("new", "2 a/b/page")])
    _ = lines_of(publish_command("pages", "p1"))
    strand_edit(publish_command("pages", "p2"), "a/b/page")
    scene()
  })
}

fn expect_rescue_to_finish() {
  expect run_command(publish_command("pages", "p2")).exit_code == 0
  power_loss()
  expect not rescued_places(:file, "a/b/page").is_empty()
  expect site_files() == Map.of_pairs([("a/b/page", "2"), ("new", "2 a/b/page")])
}

test "whatever fails during a rescue, the next publication finishes it" with scenarios {
  set_time_limit(120s)
  with_stranded_edit(() => {
    _ = simulate(() => run_command("withdraw site styles"))
    expect_rescue_to_finish()
  })
}

test "a rescue is finished though it's killed again and again, and loses power" (_run: u64)
    with scenarios {
  set_time_limit(120s)
  with_stranded_edit(() => {
    for _ in 0..6 {
      run_and_kill("withdraw site styles", at: 1 + Sim.below(250))
      if Sim.below(3) == 0 { cut_power() }
    }

    expect_rescue_to_finish()
  })
}

test "a rescue takes the lowest free number, and leaves earlier ones alone" with scenarios {
  with_stranded_edit(() => {
    write_file("site/.sitepub/rescued/1/other", "first")
    write_file("site/.sitepub/rescued/3/a/b/page", "third")
    expect run_command("withdraw site pages").stdout == "remove a/b/page\n"
    expect rescued_numbers() == ["1", "2", "3"]
    for (path, contents) in [
      ("1/other", "first"),
      ("2/a/b/page", "mine"),
      ("3/a/b/page", "third"),
    ] {
      expect read_file("site/.sitepub/rescued/{path}") == contents
    }
  })
}

test "a rescue makes room for itself on a full disk" with scenarios {
  with_site([("old/a", "old"), ("new/a", "new"), ("new/b", "b".repeat(100_000))], () => {
    write_file("refs", `{"b": ["a"]}`)
    _ = lines_of("publish site pages old")
    strand_edit("publish site pages new --refs refs", "a")
    main_host().edit_disk(disk => disk.free_bytes = 0)
    expect run_command("withdraw site pages").stdout == "remove a\n"
    expect rescued_places(:file, "a").size == 1
  })
}

test "a file that's as it was published is rescued only if it's being written or can't be read"
    with scenarios {
  with_site([("old/a", "old"), ("new/a", "new")], () => {
    _ = lines_of("publish site pages old")
    kill_when_changed("publish site pages new", "a")
    (is_open, is_unreadable) = each((false, false), (true, false), (false, true))
    place: Path = "site/.sitepub/staging/draft-0"
    _writer: io.File? = main_host().run_function(() => {
      if is_unreadable { file_details.chmod(place, 0) }
      if is_open { io.open_to_write(place) } else { none }
    })

    expect run_command("withdraw site styles").exit_code == 0
    expect (read_file("site/.sitepub/rescued/1/a") == "old") == (is_open or is_unreadable)
  })
}

test "a dry run, a refusal and owners rescue nothing" with scenarios {
  with_stranded_edit(() => {
    before = all_files()
    expect run_command("withdraw site pages --dry-run").exit_code == 0
    expect run_command("owners site").exit_code == 0
    expect run_command(publish_command("blog", "p1")).exit_code == 1
    expect all_files() == before and rescued_numbers().is_empty()
  })
}

const reminder =
  "sitepub: site/.sitepub/rescued holds edits that were rescued. Please look at them\n"

fn expect_reminder(command: Str, stdout: Str, input: Str = "") {
  expect run_command(command, input) == CommandResult { stdout, stderr: reminder }
}

test "a rescued file is out of the site, and each success names its folder" with scenarios {
  files: [(Str, [u8])] = [
    ("site/.sitepub/rescued/1/about.html", "my edit\n"),
    ("styles/css/v1.css", "p \{}\n"),
    ("pages/index.html", "<p>Home</p>\n"),
    ("same/css/v1.css", "p \{}\n"),
    ("other/css/v1.css", "p \{ color: red }\n"),
    ("bad.refs", `{"index.html": ["css/v1.css", "about.html"]}`),
  ]
  with_site(files, () => {
    expect_reminder("publish site styles styles", "add css/v1.css\n")
    expect_failure(
      "publish site pages pages --refs bad.refs",
      1,
      "index.html refers to about.html, which isn't a file in the site or the build",
    )

    refs = `{"index.html": ["css/v1.css"]}`
    expect_reminder("publish site pages pages --refs -", "add index.html\n", input: refs)
    expect_reminder("withdraw site styles", "")
    refused = run_command("publish site blog other")
    expect (refused.exit_code, refused.stdout) == (1, "") and refused.stderr.contains("css/v1.css")
    expect_reminder("publish site blog same", "")
    expect_reminder("publish site blog other --dry-run", "replace css/v1.css\n")
    expect_reminder(
      "owners site",
      "css/v1.css: owned by blog\n  used by index.html, owned by pages\nindex.html: owned by pages\n",
    )

    expect read_file("site/.sitepub/rescued/1/about.html") == "my edit\n"
    main_host().run_function(() => io.remove_tree("site/.sitepub/rescued/1"))
    _ = lines_of("owners site")
  })
}

test "a rescued folder that can't be listed is named, and stops nothing" with scenarios {
  with_site([("site/.sitepub/rescued/1/a", "mine"), ("s/a", "1")], () => {
    make_unreadable(".sitepub/rescued")
    result = run_command("publish site styles s")
    expect (result.exit_code, result.stdout) == (0, "add a\n")
    expect result.stderr.lines().size == 1 and result.stderr.contains("site/.sitepub/rescued")
  })
}

// Leaves the site as an older version did, with these files in its staging folder. It was killed
// when it had replaced a, and had moved b aside to remove it.
fn with_older_crash(staged: [(Str, Str)], scene: fn()) {
  with_site([("old/a", "a1"), ("old/b", "b1"), ("new/a", "a2"), ("new/c", "c2")], () => {
    _ = lines_of("publish site pages old")
    kill_when_changed("publish site pages new", "b")
    main_host().run_function(() => {
      io.sync_tree(".")
      io.remove_tree("site/.sitepub/staging")
    })

    for (name, contents) in staged { write_file("site/.sitepub/staging/{name}", contents) }
    main_host().run_function(() => io.sync_tree("."))
    scene()
  })
}

test "whatever fails, an edit that an older version left is rescued" with scenarios {
  set_time_limit(120s)
  (edited, own, path) = each(("0", ("removed", "b1"), "a"), ("removed", ("0", "a1"), "b"))
  with_older_crash([(edited, "mine"), own, ("1", "c2")], () => {
    _ = simulate(() => run_command("withdraw site styles"))
    expect run_command("withdraw site styles").exit_code == 0
    expect not rescued_places(:file, path).is_empty()
  })
}

test "whatever fails, several edits that an older version left are all rescued" with scenarios {
  set_time_limit(120s)
  with_older_crash([("0", "mine 0"), ("1", "mine 1"), ("removed", "mine 2")], () => {
    _ = simulate(() => run_command("withdraw site styles"))
    expect run_command("withdraw site styles").exit_code == 0
    power_loss()
    rescued = all_files().filter((name, _) => name.starts_with("site/.sitepub/rescued/"))
    for edit_number in 0..3 { expect rescued.values().has(copy "mine {edit_number}".bytes) }
  })
}

test "an older version's edit is rescued though its path is unknown, or it matches another page"
    with scenarios {
  with_older_crash([("removed", "c2")], () => {
    write_file("site/a", "edited")
    expect run_command("withdraw site styles").stderr.contains("rescued/1/unknown")
    expect read_file("site/.sitepub/rescued/1/unknown") == "c2"
  })
}

test "an older version's partial draft is cleared" with scenarios {
  with_site([("site/.sitepub/staging/0", "half of a dr")], () => {
    expect lines_of("withdraw site pages").is_empty()
    expect all_files().keys() == ["site/.sitepub/ledger.json"]
  })
}

test "a damaged journal loses no edit" with scenarios {
  with_stranded_edit(() => {
    write_file("site/.sitepub/staging/journal.json", "")
    expect_rescue_to_finish()
  })
}

const journal_path = "site/.sitepub/staging/journal.json"

test "recovery from a damaged journal doesn't take far more room than the site does"
    with scenarios {
  with_site([], () => {
    for page in 0..100 { write_file("p/{page}.html", "<img src=a.png>{page}") }
    write_file("p/a.png", "a")
    kill_when_changed("publish site pages p", "a.png")
    write_file(journal_path, (read_file(journal_path) else "").first_bytes(100))
    main_host().edit_disk(disk => disk.free_bytes = 100_000)
    expect lines_of("withdraw site styles").is_empty()
  })
}

type Work = adding | replacing | removing
type Damage = cut_journal | older_version

// Leaves a site of this many pages as a crash might, with each page's file in the staging folder.
fn crash_large_site(site: Str, pages: Int, work: Work, damage: Damage, are_edited: Bool) {
  staging = "{site}/.sitepub/staging"
  for page in 0..pages {
    write_file("{site}.old/{page}", "old {page}")
    write_file("{site}.new/{page}", "new {page}")
  }

  write_file("{site}/robots", "mine")
  if work is not :adding { _ = lines_of("publish {site} pages {site}.old") }
  kill_when(
    if work is :removing { "withdraw {site} pages" } else { "publish {site} pages {site}.new" },
    () => (read_file("{site}/.sitepub/ledger.json") else "").contains("unfinished"),
  )

  main_host().run_function(() => io.remove_tree(system.any_path(staging)))
  if damage is :cut_journal { write_file("{staging}/journal.json", `{"slots": [`) }
  for page in 0..pages {
    (name, version) = match (work, damage) {
      (:removing, :cut_journal) => ("removed-{page}", "old")
      (:removing, :older_version) => if page == 0 { ("removed", "old") } else { break }
      (_, :cut_journal) => ("draft-{page}", "new")
      (_, :older_version) => ("{page}", "new")
    }

    if work is :removing { remove_file("{site}/{page}") }
    write_file("{staging}/{name}", if are_edited { "mine" } else { "{version} {page}" })
  }
}

test "whatever was interrupted, recovery grows in step with the site, and rescues just the edits"
    with scenarios {
  set_time_limit(120s)
  with_site([], () => {
    (work, damage, are_edited) = (each(Work.all), each(Damage.all), each(false, true))
    operations = [20, 60].map(pages => {
      site = "site{pages}"
      main_host().edit_disk(disk => disk.free_bytes = 1_000_000_000)
      crash_large_site(site, pages, work, damage, are_edited)
      edits = all_files().count((_, contents) => contents == "mine".bytes)

      main_host().edit_disk(disk => disk.free_bytes = 1000 * pages)
      before = sim.file_operations()
      result = run_command("withdraw {site} styles")
      taken = sim.file_operations() - before
      expect result.exit_code == 0 and result.stderr.is_empty() != are_edited
      expect all_files().count((_, contents) => contents == "mine".bytes) == edits
      taken
    })

    expect operations[1] <= 3 * operations[0]
  })
}

const www_data = 33

// Only the web server's group can enter site/private, and new files there get that group.
fn with_private_folder(scene: fn()) {
  with_site([("p/private/a.html", "a"), ("p/private/sub/b.html", "b"), ("p/index", "i")], () => {
    main_host().edit_disk(disk => disk.default_umask = 0o027)
    main_host().run_function(() => {
      io.make_folders("site/private")
      file_details.chown("site/private", none, www_data)
      file_details.chmod("site/private", 0o2750)
      io.sync_tree(".")
    })

    scene()
  })
}

fn group_and_mode(path: Str) -> (Int, Int) {
  found = main_host().run_function(() => {
    file_details.metadata(system.any_path("site/{path}"), follow: false)
  }) else panic("it was published")

  (found.group, found.mode)
}

test "the web server can read a new page in its setgid folder" with scenarios {
  with_private_folder(() => {
    _ = lines_of("publish site pages p")
    expect group_and_mode("private/a.html") == (www_data, 0o640)
    expect group_and_mode("private/sub/b.html") == (www_data, 0o640)
    expect group_and_mode("index") == (0, 0o640)
  })
}

fn warning_for(folder: Str) -> Text {
  "sitepub: warning: can't give files in {folder} the right group and permissions\n"
}

test "a disk that can't pass a group on gets the files, and a warning for each folder"
    with scenarios {
  with_private_folder(() => {
    write_file("p/private/c.html", "c")
    main_host().edit_disk(disk => disk.fixed_mode = 0o750)
    preview = run_command("publish site pages p --dry-run")
    warnings = warning_for("site/private") + warning_for("site/private/sub")
    expect preview.stderr.is_empty()
    expect run_command("publish site pages p") == CommandResult { ..preview, stderr: warnings }
    expect site_files().size == 4 and site_tree().folders == Set.of(["private", "private/sub"])
  })
}

test "a user outside a group gets it from a setgid folder, and is warned of losing it elsewhere"
    with scenarios {
  with_private_folder(() => {
    _ = lines_of("publish site pages p")
    main_host().run_function(() => {
      for entry in io.walk("site", _ => true) {
        file_details.chown(system.any_path("site/{entry.name}"), 1000, none)
      }

      file_details.chown("site/index", none, www_data)
    })

    main_host().edit_disk(disk => (disk.user, disk.group) = (1000, 0))
    for path in ["index", "private/a.html", "private/new.html"] { write_file("p/{path}", "2") }
    result = run_command("publish site pages p")
    expect (result.exit_code, result.stderr) == (0, warning_for("site"))
    expect group_and_mode("private/a.html") == (www_data, 0o640)
    expect group_and_mode("private/new.html") == (www_data, 0o640)
  })
}

test "whatever fails, a page has its group once it's visible, and nothing stray stays"
    with scenarios {
  set_time_limit(120s)
  with_private_folder(() => {
    _ = simulate(() => run_command("publish site pages p"))
    for path, _ in site_files() {
      expect group_and_mode(path) == (if path == "index" { 0 } else { www_data }, 0o640)
    }

    _ = lines_of("withdraw site styles")
    power_loss()
    expect site_tree().paths().all(path => not path.contains(".sitepub"))
  })
}

test "what a killed run leaves in a folder doesn't keep it from becoming a file" with scenarios {
  set_time_limit(120s)
  with_site([("p1/d/a", "a"), ("p2/d/a", "a"), ("p2/d/b", "b"), ("p3/d", "d")], () => {
    _ = lines_of("publish site pages p1")
    set_mode("d", 0o2755)
    operation = each(1..=more_than_enough)
    was_killed = run_and_kill("publish site pages p2", at: operation)
    if operation == more_than_enough { expect not was_killed }

    preview = lines_of("publish site pages p3 --dry-run")
    expect lines_of("publish site pages p3") == preview
    expect site_tree().paths() == ["d"]
  })
}

test "any path can be traced to its owners" with scenarios {
  with_busy_site(() => {
    write_build("b", [("js/v1", "1"), ("robots", "mine")])
    _ = lines_of(publish_command("blog", "b"))
    write_file("site/about", "edited")
    write_file("site/css/mine", "mine")
    remove_file("site/css/v2")

    expect lines_of("owners site") == [
      "about: owned by pages, but edited by hand",
      "css/v1: left by styles",
      "  used by index, owned by pages",
      "css/v2: owned by styles, but missing",
      "font: left by styles",
      "  used by css/v1, left by styles",
      "index: owned by pages",
      "js/v1: owned by blog, pages",
      "  used by index, owned by pages",
      "robots: owned by blog, and added by hand",
    ]
    expect lines_of("owners site css").filter(line => line.starts_with("css/")) == [
      "css/mine: added by hand",
      "css/v1: left by styles",
      "css/v2: owned by styles, but missing",
    ]
    expect run_command("owners site index typo") == CommandResult {
      exit_code: 1,
      stdout: "index: owned by pages\n",
      stderr: "sitepub: not in the site: typo\n",
    }
  })
}

test "a leftover is traced to a page that's waiting to be restored" with scenarios {
  with_busy_site(() => {
    remove_file("site/index")
    expect lines_of(publish_command("styles", "s2")).is_empty()
    expect lines_of("owners site css/v1")
      == ["css/v1: left by styles", "  used by index, owned by pages, but missing"]
  })
}

table Concurrent | command: Str {
  new_pages      | "publish site pages p2 --refs p2.refs"
  rival_pages    | "publish site blog p1 --refs p1.refs"
  no_styles      | "withdraw site styles"
  preview        | "withdraw site pages --dry-run"
  owners         | "owners site"
}

test "two commands at once act as if one ran after the other" (
  first: Concurrent,
  second: Concurrent,
) with scenarios {
  set_time_limit(120s)
  with_busy_site(() => check_concurrent(first.command, second.command))
}

// The ledger has a hold's end to the microsecond, so only what the commands print is compared.
test "two commands at once act as if in turn, when one holds a file that the other would clear"
    with scenarios {
  set_time_limit(120s)
  with_old_stylesheet(() => {
    other = each("withdraw site styles", "withdraw site pages --grace 60", "owners site")
    check_concurrent(with_grace, other, reads: ["withdraw site styles --dry-run"])
  })
}

test "a run that waited for the lock doesn't take down a page that's newer than its build"
    with scenarios {
  with_site([("p/a.html", "1")], () => {
    var lock: io.Lock? = main_host().run_function(() => io.lock("site/"))
    earlier = start_command("publish site pages p")
    sim.sleep(1s)
    write_file("p/b.html", "2")
    later = start_command("publish site pages p")
    sim.sleep(1s)
    _ = lock.take()
    expect (earlier.wait_for_exit(1m), later.wait_for_exit(1m)) == (2, 0)
    expect earlier.stderr().contains("build changed")
    expect site_files().keys() == ["a.html", "b.html"]
  })
}

type BuildChange =
  | write(BuildFile, BuildFile)
  | write_and_backdate(BuildFile, BuildFile)  // as cp -p or a reproducible build does
  | delete(BuildFile)
  | link(BuildFile)
  | make_empty_folder
  | swap_in_spare  // another folder takes the build's name
  | move_away

// These are files' names, and serve as contents of one size too.
type BuildFile = a | b | c
type BuildChanges = List<BuildChange> where it.size <= 4

fn change_build(change: BuildChange) {
  main_host().run_function(() => {
    io.make_folders("p/d")
    build = io.Folder.open_to_edit("p/d")
    match change {
      :write(file, contents) => {
        build.remove(file.name)
        build.save(file.name, contents.name)
      }
      :write_and_backdate(file, contents) => if build.stat(file.name) is some(before)
          and before.kind is :file {
        build.open_to_write(file.name).write_at(0, contents.name)
        file_details.set_metadata(build, file.name, modified: before.modified)
      }
      :delete(file) => build.remove(file.name)
      :link(file) => {
        build.remove(file.name)
        file_details.make_symlink("/here/nowhere", "p/d/{file.name}")
      }
      :make_empty_folder => build.make_folders("empty")
      :swap_in_spare => _ = io.Folder.open_to_edit(".").swap("p", "spare")
      :move_away => {
        io.remove_tree("away")
        io.rename("p", "away")
      }
    }
  })
}

// The files in the build, or none if it can't be published.
fn build_files() -> Map<Text, Text>? {
  if not main_host().run_function(() => io.exists("p")) { return none }
  entries = main_host().run_function(() => io.walk("p", _ => true))
  var files = Map<Text, Text>()
  for entry in entries.filter(entry => entry.stat.kind is not :folder) {
    if entry.stat.kind is not :file { return none }
    files[entry.name] = try read_file("p/{entry.name}")
  }

  files
}

// A run that has read its build is held up by the lock, or else by its own input.
test "a run publishes what its build holds when it gets the lock, or else changes nothing" (
  changes: BuildChanges,
  spare: (BuildFile, BuildFile),
) with scenarios {
  set_time_limit(120s)
  with_site([("p/d/a", "a"), ("p/d/b", "b")], () => {
    (is_locked, is_dry_run) = (each(true, false), each(false, true))
    _ = lines_of("publish site pages p")
    write_file("p/d/b", "c")
    write_file("spare/d/a", spare.0.name)
    write_file("spare/d/b", spare.1.name)
    as_read = build_files()
    sim.sleep(10s)

    var lock: io.Lock? =
      main_host().run_function(() => if is_locked { io.lock("site/") } else { none })
    process = start_command("publish site pages p --refs - {if is_dry_run { "-n" } else { "" }}")
    process.type_text("\{}")
    if is_locked { process.close_input() }
    sim.sleep(10s)
    for change in changes { change_build(change) }
    sim.sleep(10s)
    before = all_files()
    _ = lock.take()
    if not is_locked { process.close_input() }

    exit_code = process.wait_for_exit(1m)
    if build_files() == as_read {
      expect (exit_code, process.stdout()) == (0, "replace d/b\n")
      expect if is_dry_run { all_files() == before } else { site_files() == as_read }
    } else {
      expect (exit_code, process.stdout()) == (2, "") and process.stderr().contains("build changed")
      expect all_files() == before
    }
  })
}

test "a disk that can't swap files is published to all the same" with scenarios {
  with_busy_site(() => {
    main_host().edit_disk(disk => disk.supports_swaps = false)
    _ = lines_of(publish_command("pages", "p2"))
    expect read_file("site/index") == "2 css/v2 lib/v2"
  })
}

test "a long history of builders and people agrees with a plain model" (_run: u64) with scenarios {
  set_time_limit(120s)
  with_site([], () => history.play(has_crashes: false))
}

test "a history with kills and power cuts, even during recovery, agrees with a plain model" (
  _run: u64,
) with scenarios {
  set_time_limit(120s)
  with_site([], () => history.play(has_crashes: true))
}
