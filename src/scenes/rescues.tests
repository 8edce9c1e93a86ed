// The next publication rescues an edit that a crash has left in the staging folder.
import file_details
import io
import sim
import system
import server/scenarios {
  CommandResult, main_host, power_loss, read_file, read_file_bytes, remove_file, run_command,
  write_file,
}
import ../machine {
  all_files, cut_power, expect_failure, kill_when, kill_when_changed, lines_of, make_unreadable,
  publish_command, run_and_kill, site_files, write_build,
}
import ../main { with_site }
import ./entries { rescued_numbers, rescued_places }

// Kills a publication when it has just swapped out this file, and then edits the
// file where it is, as someone who had opened it would.
fn strand_edit(command: Str, path: Str) {
  published = read_file_bytes("site/{path}")
  kill_when_changed(command, path)
  [place] = all_files().keys().filter(name => {
    name.starts_with("site/.sitepub/") and read_file_bytes(name) == published
  }) else panic("it was moved aside")

  write_file(place, "mine")
  main_host().run_function(() => io.sync_tree("."))
}

fn with_stranded_edit(scene: fn()) {
  with_site([], () => {
    write_build("p1", [("a/b/page", "1")])
    write_build("p2", [("a/b/page", "2"), ("new", "2 a/b/page")])
    _ = lines_of(publish_command("pages", "p1"))
    strand_edit(publish_command("pages", "p2"), "a/b/page")
    scene()
  })
}

fn expect_rescue_to_finish() {
  expect run_command(publish_command("pages", "p2")).exit_code == 0
  power_loss()
  expect not rescued_places(:file, "a/b/page").is_empty()
  expect site_files() == Map.of_pairs([("a/b/page", "2"), ("new", "2 a/b/page")])
}

const reminder =
  "sitepub: site/.sitepub/rescued holds edits that were rescued. Please look at them\n"

fn expect_reminder(command: Str, stdout: Str, input: Str = "") {
  expect run_command(command, input) == CommandResult { stdout, stderr: reminder }
}

// Leaves the site as an older version did, with these files in its staging folder. It was killed
// when it had replaced a, and had moved b aside to remove it.
fn with_older_crash(staged: [(Str, Str)], scene: fn()) {
  with_site([("old/a", "a1"), ("old/b", "b1"), ("new/a", "a2"), ("new/c", "c2")], () => {
    _ = lines_of("publish site pages old")
    kill_when_changed("publish site pages new", "b")
    main_host().run_function(() => {
      io.sync_tree(".")
      io.remove_tree("site/.sitepub/staging")
    })

    for (name, contents) in staged { write_file("site/.sitepub/staging/{name}", contents) }
    main_host().run_function(() => io.sync_tree("."))
    scene()
  })
}

const journal_path = "site/.sitepub/staging/journal.json"

type Work = adding | replacing | removing

type Damage = cut_journal | older_version

// Leaves a site of this many pages as a crash might, with each page's file in the staging folder.
fn crash_large_site(site: Str, pages: Int, work: Work, damage: Damage, are_edited: Bool) {
  staging = "{site}/.sitepub/staging"
  for page in 0..pages {
    write_file("{site}.old/{page}", "old {page}")
    write_file("{site}.new/{page}", "new {page}")
  }

  write_file("{site}/robots", "mine")
  if work is not :adding { _ = lines_of("publish {site} pages {site}.old") }
  kill_when(
    if work is :removing { "withdraw {site} pages" } else { "publish {site} pages {site}.new" },
    () => (read_file("{site}/.sitepub/ledger.json") else "").contains("unfinished"),
  )

  main_host().run_function(() => io.remove_tree(system.any_path(staging)))
  if damage is :cut_journal { write_file("{staging}/journal.json", `{"slots": [`) }
  for page in 0..pages {
    (name, version) = match (work, damage) {
      (:removing, :cut_journal) => ("removed-{page}", "old")
      (:removing, :older_version) => if page == 0 { ("removed", "old") } else { break }
      (_, :cut_journal) => ("draft-{page}", "new")
      (_, :older_version) => ("{page}", "new")
    }

    if work is :removing { remove_file("{site}/{page}") }
    write_file("{staging}/{name}", if are_edited { "mine" } else { "{version} {page}" })
  }
}

test "whatever fails during a rescue, the next publication finishes it" with scenarios {
  set_time_limit(120s)
  with_stranded_edit(() => {
    _ = simulate(() => run_command("withdraw site styles"))
    expect_rescue_to_finish()
  })
}

test "a rescue is finished though it's killed again and again, and loses power" (_run: u64)
    with scenarios {
  set_time_limit(120s)
  with_stranded_edit(() => {
    for _ in 0..6 {
      run_and_kill("withdraw site styles", at: 1 + Sim.below(250))
      if Sim.below(3) == 0 { cut_power() }
    }

    expect_rescue_to_finish()
  })
}

test "a rescue takes the lowest free number, and leaves earlier ones alone" with scenarios {
  with_stranded_edit(() => {
    write_file("site/.sitepub/rescued/1/other", "first")
    write_file("site/.sitepub/rescued/3/a/b/page", "third")
    expect run_command("withdraw site pages").stdout == "remove a/b/page\n"
    expect rescued_numbers() == ["1", "2", "3"]
    for (path, contents) in [
      ("1/other", "first"),
      ("2/a/b/page", "mine"),
      ("3/a/b/page", "third"),
    ] {
      expect read_file("site/.sitepub/rescued/{path}") == contents
    }
  })
}

test "a rescue makes room for itself on a full disk" with scenarios {
  with_site([("old/a", "old"), ("new/a", "new"), ("new/b", "b".repeat(100_000))], () => {
    write_file("refs", `{"b": ["a"]}`)
    _ = lines_of("publish site pages old")
    strand_edit("publish site pages new --refs refs", "a")
    main_host().edit_disk(disk => disk.free_bytes = 0)
    expect run_command("withdraw site pages").stdout == "remove a\n"
    expect rescued_places(:file, "a").size == 1
  })
}

test "a file that's as it was published is rescued only if it's being written or can't be read"
    with scenarios {
  with_site([("old/a", "old"), ("new/a", "new")], () => {
    _ = lines_of("publish site pages old")
    kill_when_changed("publish site pages new", "a")
    (is_open, is_unreadable) = each((false, false), (true, false), (false, true))
    place: Path = "site/.sitepub/staging/draft-0"
    _writer: io.File? = main_host().run_function(() => {
      if is_unreadable { file_details.chmod(place, 0) }
      if is_open { io.open_to_write(place) } else { none }
    })

    expect run_command("withdraw site styles").exit_code == 0
    expect (read_file("site/.sitepub/rescued/1/a") == "old") == (is_open or is_unreadable)
  })
}

test "a dry run, a refusal and owners rescue nothing" with scenarios {
  with_stranded_edit(() => {
    before = all_files()
    expect run_command("withdraw site pages --dry-run").exit_code == 0
    expect run_command("owners site").exit_code == 0
    expect run_command(publish_command("blog", "p1")).exit_code == 1
    expect all_files() == before and rescued_numbers().is_empty()
  })
}

test "a rescued file is out of the site, and each success names its folder" with scenarios {
  files: [(Str, [u8])] = [
    ("site/.sitepub/rescued/1/about.html", "my edit\n"),
    ("styles/css/v1.css", "p \{}\n"),
    ("pages/index.html", "<p>Home</p>\n"),
    ("same/css/v1.css", "p \{}\n"),
    ("other/css/v1.css", "p \{ color: red }\n"),
    ("bad.refs", `{"index.html": ["css/v1.css", "about.html"]}`),
  ]
  with_site(files, () => {
    expect_reminder("publish site styles styles", "add css/v1.css\n")
    expect_failure(
      "publish site pages pages --refs bad.refs",
      1,
      "index.html refers to about.html, which isn't a file in the site or the build",
    )

    refs = `{"index.html": ["css/v1.css"]}`
    expect_reminder("publish site pages pages --refs -", "add index.html\n", input: refs)
    expect_reminder("withdraw site styles", "")
    refused = run_command("publish site blog other")
    expect (refused.exit_code, refused.stdout) == (1, "") and refused.stderr.contains("css/v1.css")
    expect_reminder("publish site blog same", "")
    expect_reminder("publish site blog other --dry-run", "replace css/v1.css\n")
    expect_reminder(
      "owners site",
      "css/v1.css: owned by blog\n  used by index.html, owned by pages\nindex.html: owned by pages\n",
    )

    expect read_file("site/.sitepub/rescued/1/about.html") == "my edit\n"
    main_host().run_function(() => io.remove_tree("site/.sitepub/rescued/1"))
    _ = lines_of("owners site")
  })
}

test "a rescued folder that can't be listed is named, and stops nothing" with scenarios {
  with_site([("site/.sitepub/rescued/1/a", "mine"), ("s/a", "1")], () => {
    make_unreadable(".sitepub/rescued")
    result = run_command("publish site styles s")
    expect (result.exit_code, result.stdout) == (0, "add a\n")
    expect result.stderr.lines().size == 1 and result.stderr.contains("site/.sitepub/rescued")
  })
}

test "whatever fails, an edit that an older version left is rescued" with scenarios {
  set_time_limit(120s)
  (edited, own, path) = each(("0", ("removed", "b1"), "a"), ("removed", ("0", "a1"), "b"))
  with_older_crash([(edited, "mine"), own, ("1", "c2")], () => {
    _ = simulate(() => run_command("withdraw site styles"))
    expect run_command("withdraw site styles").exit_code == 0
    expect not rescued_places(:file, path).is_empty()
  })
}

test "whatever fails, several edits that an older version left are all rescued" with scenarios {
  set_time_limit(120s)
  with_older_crash([("0", "mine 0"), ("1", "mine 1"), ("removed", "mine 2")], () => {
    _ = simulate(() => run_command("withdraw site styles"))
    expect run_command("withdraw site styles").exit_code == 0
    power_loss()
    rescued = all_files().filter((name, _) => name.starts_with("site/.sitepub/rescued/"))
    for edit_number in 0..3 { expect rescued.values().has(copy "mine {edit_number}".bytes) }
  })
}

test "an older version's edit is rescued though its path is unknown, or it matches another page"
    with scenarios {
  with_older_crash([("removed", "c2")], () => {
    write_file("site/a", "edited")
    expect run_command("withdraw site styles").stderr.contains("rescued/1/unknown")
    expect read_file("site/.sitepub/rescued/1/unknown") == "c2"
  })
}

test "an older version's partial draft is cleared" with scenarios {
  with_site([("site/.sitepub/staging/0", "half of a dr")], () => {
    expect lines_of("withdraw site pages").is_empty()
    expect all_files().keys() == ["site/.sitepub/ledger.json"]
  })
}

test "a damaged journal loses no edit" with scenarios {
  with_stranded_edit(() => {
    write_file("site/.sitepub/staging/journal.json", "")
    expect_rescue_to_finish()
  })
}

test "recovery from a damaged journal doesn't take far more room than the site does"
    with scenarios {
  with_site([], () => {
    for page in 0..100 { write_file("p/{page}.html", "<img src=a.png>{page}") }
    write_file("p/a.png", "a")
    kill_when_changed("publish site pages p", "a.png")
    write_file(journal_path, (read_file(journal_path) else "").first_bytes(100))
    main_host().edit_disk(disk => disk.free_bytes = 100_000)
    expect lines_of("withdraw site styles").is_empty()
  })
}

test "whatever was interrupted, recovery grows in step with the site, and rescues just the edits"
    with scenarios {
  set_time_limit(120s)
  with_site([], () => {
    (work, damage, are_edited) = (each(Work.all), each(Damage.all), each(false, true))
    operations = [20, 60].map(pages => {
      site = "site{pages}"
      main_host().edit_disk(disk => disk.free_bytes = 1_000_000_000)
      crash_large_site(site, pages, work, damage, are_edited)
      edits = all_files().count((_, contents) => contents == "mine".bytes)

      main_host().edit_disk(disk => disk.free_bytes = 1000 * pages)
      before = sim.file_operations()
      result = run_command("withdraw {site} styles")
      taken = sim.file_operations() - before
      expect result.exit_code == 0 and result.stderr.is_empty() != are_edited
      expect all_files().count((_, contents) => contents == "mine".bytes) == edits
      taken
    })

    expect operations[1] <= 3 * operations[0]
  })
}
