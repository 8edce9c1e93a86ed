// Publications that are killed, lose power, or have a disk that lets them down.
import file_details
import io
import server/scenarios { CommandResult, main_host, power_loss, read_file, run_command, write_file }
import ../machine {
  kill_when_changed, lines_of, publish_command, site_files, site_tree, write_build,
}
import ../main { with_site }
import ./fixtures { expect_no_broken_refs, with_busy_site, with_styles }

// Takes the result of the page builder's publication, which may have been cut short.
fn expect_to_finish(result: CommandResult) {
  expect_no_broken_refs()
  if result.exit_code != 0 { _ = lines_of(publish_command("pages", "p2")) }

  power_loss()
  expect site_files() == Map.of_pairs([
    ("robots", "mine"),
    ("css/v2", "2"),
    ("index", "2 css/v2 lib/v2"),
    ("lib/v2", "2"),
    ("about/index", "2 lib/v2"),
  ])
}

// Every file and folder still has its owner, so it goes once both builders have withdrawn.
fn expect_to_clear() {
  _ = lines_of("withdraw site styles")
  power_loss()
  expect_no_broken_refs()

  _ = lines_of("withdraw site pages")
  expect main_host().run_function(() => io.list_names("site")) == [".sitepub", "robots"]
}

test "whatever fails, the site works, and running the command again finishes it" with scenarios {
  set_time_limit(120s)
  with_busy_site(() => {
    before = site_tree()
    result = simulate(() => run_command(publish_command("pages", "p2")))
    if result.exit_code == 2 { expect site_tree() == before }
    expect_to_finish(result)
  })
}

test "whatever fails in the run that follows a kill, the site works, and a third finishes it"
    with scenarios {
  set_time_limit(120s)
  with_busy_site(() => {
    kill_when_changed(publish_command("pages", "p2"), each("about/index", "index", "css/v1"))
    expect_to_finish(simulate(() => run_command(publish_command("pages", "p2"))))
  })
}

test "a builder who takes over from a killed one can fail too, and harm nobody" with scenarios {
  set_time_limit(120s)
  with_busy_site(() => {
    kill_when_changed(publish_command("pages", "p2"), each("about/index", "index"))
    _ = simulate(() => run_command("withdraw site styles"))
    expect_no_broken_refs()
    expect_to_clear()
  })
}

test "whatever fails in a site's first publication, no file loses its owner" with scenarios {
  set_time_limit(120s)
  with_site([("site/css/mine", "mine")], () => {
    write_build("s", [("css/v1", "1 css/font"), ("css/font", "1")])
    main_host().run_function(() => io.sync_tree("."))
    _ = simulate(() => run_command(publish_command("styles", "s")))
    expect_no_broken_refs()

    _ = lines_of("withdraw site styles")
    expect site_files().keys() == ["css/mine"]
  })
}

test "a folder that the publisher can't read doesn't stop it from recovering" with scenarios {
  with_busy_site(() => {
    main_host()
      .run_function(() => file_details.make_folder("site/lost+found", mode: 0, durable: false))
    kill_when_changed(publish_command("pages", "p2"), "index")
    result = run_command(publish_command("pages", "p2"))
    expect (result.exit_code, result.stderr)
      == (0, "sitepub: warning: can't read site/lost+found: access is denied\n")
  })
}

test "whatever fails, others can carry on, and no file or folder loses its owner" with scenarios {
  set_time_limit(120s)
  with_busy_site(() => {
    _ = simulate(() => run_command(publish_command("pages", "p2")))
    expect_to_clear()
  })
}

test "whatever fails, a page never lacks what it loads, whoever wrote it" with scenarios {
  set_time_limit(120s)
  with_styles(() => {
    write_file("p/a.html", "<link rel=stylesheet href=z.css>")
    write_file("p/z.css", "url(font)")
    main_host().run_function(() => io.sync_tree("."))
    _ = simulate(() => run_command("publish site pages p"))
    expect read_file("site/a.html") is none or read_file("site/z.css") is not none

    // Someone copies the page that has arrived, and then everyone withdraws.
    copied = read_file("site/a.html") else return
    write_file("site/copy.html", copied)
    for builder in ["styles", "pages"] { _ = lines_of("withdraw site {builder}") }
    expect site_files().keys() == ["copy.html", "font", "z.css"]
  })
}

test "a disk that can't swap files is published to all the same" with scenarios {
  with_busy_site(() => {
    main_host().edit_disk(disk => disk.supports_swaps = false)
    _ = lines_of(publish_command("pages", "p2"))
    expect read_file("site/index") == "2 css/v2 lib/v2"
  })
}
