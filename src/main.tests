// These tests run the real main on a simulated machine.
import json
import sim
import server/scenarios {
  CommandResult, check_concurrent, power_loss, main_host, read_file, remove_file, run_command,
  write_file,
}
import ./model { Files, Model, by_hand, closure, refs_in }

// Starts a machine with an empty site, and these other files.
fn with_site(files: [(Str, [u8])], scene: fn()) {
  scenarios.run(main, autostart: false, files: files, () => {
    main_host().edit_disk(disk => disk.folders["site"] = true)
    scene()
  })
}

// Runs a command that has to succeed, and returns the lines that it printed.
fn lines_of(command: Str) -> List<Text> {
  result = run_command(command)
  expect (result.exit_code, result.stderr) == (0, "")
  result.stdout.lines().map(line => "{line}")
}

fn all_files() -> Map<Text, List<u8>> { main_host().edit_disk(disk => copy disk.files) }

// Runs a command that has to fail with this exit code and this first line, and change no file.
fn expect_failure(command: Str, exit_code: Int, message: Str) {
  before = all_files()
  result = run_command(command)
  expect (result.exit_code, result.stdout) == (exit_code, "")
  expect result.stderr.cut('\n').0 == "sitepub: {message}"
  expect all_files() == before
}

test "two builders publish side by side, and share an identical file" with scenarios {
  with_site([("s/css/a.css", "1"), ("s/logo", "L"), ("p/index.html", "i"), ("p/logo", "L")], () => {
    expect lines_of("publish site styles s") == ["add css/a.css", "add logo"]
    expect lines_of("publish site pages p") == ["add index.html"]

    write_file("s/css/a.css", "2")
    expect lines_of("publish site styles s") == ["replace css/a.css"]
    expect lines_of("publish site styles s").is_empty()
    expect read_file("site/css/a.css") == "2" and read_file("site/index.html") == "i"
  })
}

test "a collision stops the whole publication" with scenarios {
  with_site([("s/logo", "1"), ("p/index.html", "i"), ("p/logo", "2")], () => {
    _ = lines_of("publish site styles s")
    expect_failure("publish site pages p", 1, "logo has different contents, published by styles")
  })
}

test "a dry run says what would change, and changes nothing" with scenarios {
  with_site([("s/a.css", "1")], () => {
    expect lines_of("publish site styles s --dry-run") == ["add a.css"]
    expect all_files().keys() == ["s/a.css"]
  })
}

test "bad input changes nothing" with scenarios {
  with_site([("s/a.css", "1"), ("site/own/a.css", "1")], () => {
    expect_failure("publish typo styles s", 2, "typo: no such file or folder")
    expect_failure("publish site styles typo", 2, "typo: no such file or folder")
    for build in ["site", "site/own", "."] {
      expect_failure(
        "publish site styles {build}",
        2,
        "the build and the site must be separate folders",
      )
    }

    expect run_command("publish site '' s").exit_code == 2
  })
}

test "a damaged ledger isn't taken for an empty one" with scenarios {
  with_site([("s/a.css", "1"), ("site/.sitepub/ledger.json", "")], () => {
    result = run_command("publish site styles s")
    expect result.exit_code == 2 and result.stderr.contains("ledger.json is damaged")
    expect read_file("site/a.css") is none
  })
}

test "a full disk stops a publication before the site changes" with scenarios {
  with_site([("s/a.css", "1"), ("s/b.css", "b".repeat(100_000))], () => {
    main_host().edit_disk(disk => disk.free_bytes = 50_000)
    expect run_command("publish site styles s").exit_code == 2
    expect all_files().size == 2
  })
}

test "a builder's cleanup takes only its own files and folders" with scenarios {
  with_site([("s/css/old/a.css", "1"), ("s/css/b.css", "1"), ("p/index.html", "i")], () => {
    _ = lines_of("publish site styles s")
    _ = lines_of("publish site pages p")
    write_file("site/css/mine.css", "by hand")

    remove_file("s/css/old/a.css")
    expect lines_of("publish site styles s") == ["remove css/old/a.css"]
    expect not main_host().edit_disk(disk => disk.is_folder("site/css/old"))

    expect lines_of("withdraw site styles -n") == ["remove css/b.css"]
    expect lines_of("withdraw site styles") == ["remove css/b.css"]
    expect read_file("site/css/b.css") is none
    expect read_file("site/css/mine.css") == "by hand" and read_file("site/index.html") == "i"
  })
}

test "an old stylesheet stays until the pages have moved on" with scenarios {
  with_site([("s1/v1.css", "1"), ("s2/v2.css", "2"), ("p/index.html", "i")], () => {
    write_file("refs", `{"index.html": ["v1.css"]}`)
    expect_failure(
      "publish site pages p --refs refs",
      1,
      "index.html refers to v1.css, which isn't a file in the site or the build",
    )

    _ = lines_of("publish site styles s1")
    _ = lines_of("publish site pages p --refs refs")
    expect lines_of("publish site styles s2") == ["add v2.css"]
    expect read_file("site/v1.css") == "1"

    expect run_command("publish site pages p --refs -", input: `{"index.html": ["v2.css"]}`)
      == CommandResult { stdout: "remove v1.css\n" }
  })
}

// Writes a build and its references. The words after a file's first are the paths that it refers
// to.
fn write_build(name: Str, files: [(Str, Str)]) {
  for (path, contents) in files { write_file("{name}/{path}", contents) }
  refs = Map.of(files, ((path, contents)) => ("{path}", refs_in(contents)))
  write_file("{name}.refs", json.encode(refs))
}

fn publish_command(builder: Str, build: Str) -> Text {
  "publish site {builder} {build} --refs {build}.refs"
}

// What a visitor can fetch.
fn site_files() -> Map<Text, Text> {
  var files = Map<Text, Text>()
  for name, contents in all_files() {
    if name.strip_prefix("site/") is some(path) and not path.starts_with(".sitepub/") {
      files[path] = contents.utf8_lossy()
    }
  }

  files
}

fn expect_no_broken_refs() {
  files = site_files()
  for _, contents in files {
    expect not contents.is_empty()
    for ref in refs_in(contents) { expect files.has(ref) }
  }
}

// The page builder's next publication, from p2, takes every kind of step.
fn with_busy_site(scene: fn()) {
  with_site([], () => {
    write_build("s1", [("css/v1", "1 font"), ("font", "1")])
    write_build("s2", [("css/v2", "2")])
    write_build("p1", [("index", "1 css/v1 js/v1"), ("js/v1", "1"), ("about", "1")])
    write_build("p2", [("index", "2 css/v2 lib/v2"), ("lib/v2", "2"), ("about/index", "2 lib/v2")])
    write_file("site/robots", "mine")
    for (builder, build) in [("styles", "s1"), ("pages", "p1"), ("styles", "s2")] {
      _ = lines_of(publish_command(builder, build))
    }

    main_host().run_function(() => io.sync_tree("."))
    scene()
  })
}

test "whatever fails, the site works, and running the command again finishes it" with scenarios {
  set_time_limit(120s)
  with_busy_site(() => {
    result = simulate(() => run_command(publish_command("pages", "p2")))
    expect_no_broken_refs()
    if result.exit_code != 0 { _ = lines_of(publish_command("pages", "p2")) }

    power_loss()
    expect site_files() == Map.of_pairs([
      ("robots", "mine"),
      ("css/v2", "2"),
      ("index", "2 css/v2 lib/v2"),
      ("lib/v2", "2"),
      ("about/index", "2 lib/v2"),
    ])
  })
}

test "whatever fails, others can carry on, and no file or folder loses its owner" with scenarios {
  set_time_limit(120s)
  with_busy_site(() => {
    _ = simulate(() => run_command(publish_command("pages", "p2")))
    _ = lines_of("withdraw site styles")
    power_loss()
    expect_no_broken_refs()

    _ = lines_of("withdraw site pages")
    expect main_host().run_function(() => io.list_names("site")) == [".sitepub", "robots"]
  })
}

const more_than_enough = 400

// Runs the page builder's publication once for each of its file operations, and writes this file
// just before that one. Returns the exit code.
fn publish_while_writing(path: Str, contents: Str) -> Int {
  operation = each(1..=more_than_enough)
  (result, write) = sim.pause_at_file_operation(
    operation,
    1m,
    () => run_command(publish_command("pages", "p2")),
    _ => write_file(path, contents),
  )

  if operation == more_than_enough { expect write is none }
  if write is none { write_file(path, contents) }
  result.exit_code
}

// These are the paths that it adds, replaces and removes, and one in a folder that it empties.
test "a file that's written by hand at any moment of a publication is kept" with scenarios {
  set_time_limit(120s)
  with_busy_site(() => {
    path = each("site/lib/v2", "site/index", "site/js/v1", "site/js/new")
    _ = publish_while_writing(path, "mine")
    expect read_file(path) == "mine"
    expect_no_broken_refs()

    _ = lines_of("withdraw site pages")
    expect read_file(path) == "mine"
  })
}

test "any path can be traced to its owners" with scenarios {
  with_busy_site(() => {
    write_build("b", [("js/v1", "1"), ("robots", "mine")])
    _ = lines_of(publish_command("blog", "b"))
    write_file("site/about", "edited")
    write_file("site/css/mine", "mine")
    remove_file("site/css/v2")

    expect lines_of("owners site") == [
      "about: owned by pages, but edited by hand",
      "css/v1: left by styles",
      "  used by index, owned by pages",
      "css/v2: owned by styles, but missing",
      "font: left by styles",
      "  used by css/v1, left by styles",
      "index: owned by pages",
      "js/v1: owned by blog, pages",
      "  used by index, owned by pages",
      "robots: owned by blog, and added by hand",
    ]
    expect lines_of("owners site css").filter(line => line.starts_with("css/")) == [
      "css/mine: added by hand",
      "css/v1: left by styles",
      "css/v2: owned by styles, but missing",
    ]
    expect run_command("owners site index typo") == CommandResult {
      exit_code: 1,
      stdout: "index: owned by pages\n",
      stderr: "sitepub: not in the site: typo\n",
    }
  })
}

table Concurrent | command: Str {
  new_pages      | "publish site pages p2 --refs p2.refs"
  rival_pages    | "publish site blog p1 --refs p1.refs"
  no_styles      | "withdraw site styles"
  preview        | "withdraw site pages --dry-run"
  owners         | "owners site"
}

test "two commands at once act as if one ran after the other" (
  first: Concurrent,
  second: Concurrent,
) with scenarios {
  set_time_limit(120s)
  with_busy_site(() => check_concurrent(first.command, second.command))
}

test "a disk that can't swap files is published to all the same" with scenarios {
  with_busy_site(() => {
    main_host().edit_disk(disk => disk.supports_swaps = false)
    _ = lines_of(publish_command("pages", "p2"))
    expect read_file("site/index") == "2 css/v2 lib/v2"
  })
}

const model_paths: List<Text> = ["a", "b", "c", "d", "d/x", "d/y"]

fn random_outputs(site: Files) -> Files {
  has_folder = Sim.below(2) == 0
  names = model_paths.filter(path => {
    (path == "d" and not has_folder or path.starts_with("d/") and has_folder or path < "d")
      and Sim.below(3) == 0
  })

  var outputs = Files()
  for path in names {
    // Outputs often match the site, and references mostly lead somewhere, or few would get through.
    if site.get(path) is some(there) and Sim.below(3) == 0 {
      outputs[path] = there
    } else {
      targets = if Sim.below(10) == 0 { model_paths } else { names + site.keys() }
      refs = List.filled_by(Sim.below(3), _ => " {sim.one_of(targets)}")
      outputs[path] = "{Sim.below(2)}{refs.join("")}"
    }
  }

  outputs
}

// Only in a circle of references may a file arrive before one that it uses, or go after it.
fn expect_safe_order(steps: [Text], before: Files, after: Files) {
  for at, step in steps {
    (action, some(path)) = step.cut(' ') else panic("a step names its path")
    for later in steps[at + 1..] {
      (later_action, some(other)) = later.cut(' ') else panic("a step names its path")
      if action == "remove" {
        files = if later_action == "remove" { before } else { Files() }
        expect not refs_in(before.get(other) else "").has(path)
          or closure(files, ["{path}"]).has(other)
      } else if later_action != "remove" {
        expect not refs_in(after[path]).has(other) or closure(after, ["{other}"]).has(path)
      }
    }
  }
}

fn publish_to_both(edit expected: Model, builder: Str, build: Str) {
  before = expected.as_published()
  outputs = random_outputs(expected.files)
  write_build(build, outputs.map((path, contents) => (path[..], contents[..])))
  main_host().edit_disk(disk => disk.folders[build] = true)

  result = run_command(publish_command(builder, build))
  expect result.exit_code == if expected.publish(builder, outputs) { 0 } else { 1 }
  expect_safe_order(result.stdout.lines().map(line => "{line}"), before, expected.as_published())
}

test "a long history of builders and people agrees with a plain model" (_run: u64) with scenarios {
  set_time_limit(120s)
  with_site([], () => {
    var expected = Model.new()
    for turn in 0..30 {
      path = sim.one_of(model_paths)
      match Sim.below(12) {
        0 => if expected.write_by_hand(path) { write_file("site/{path}", by_hand) }
        1 | 2 => if expected.delete_by_hand(path) { remove_file("site/{path}") }
        else =>
          publish_to_both(edit expected, sim.one_of(["styles", "scripts", "pages"]), "build{turn}")
      }

      expect site_files() == expected.files
      expect main_host().edit_disk(disk => disk.is_folder("site/d")) == expected.has_folder()
    }

    lines = lines_of("owners site")
    for path in model_paths {
      owned = lines.first_where(line => line.starts_with("{path}: owned by ")) else ""
      expect ["pages", "scripts", "styles"]
          .filter(name => owned.contains(name))
          .map(name => "{name}")
        == expected.owners(path)
    }
  })
}
