// Commands that run at once, and builds that change while a run waits.
import file_details
import io
import sim
import server/scenarios { check_concurrent, main_host, read_file, start_command, write_file }
import ../machine { all_files, lines_of, site_files }
import ../main { with_site }
import ./fixtures { with_busy_site, with_grace, with_old_stylesheet }

table Concurrent | command: Str {
  new_pages      | "publish site pages p2 --refs p2.refs"
  rival_pages    | "publish site blog p1 --refs p1.refs"
  no_styles      | "withdraw site styles"
  preview        | "withdraw site pages --dry-run"
  owners         | "owners site"
}

type BuildChange =
  | write(BuildFile, BuildFile)
  | write_and_backdate(BuildFile, BuildFile)  // as cp -p or a reproducible build does
  | delete(BuildFile)
  | link(BuildFile)
  | make_empty_folder
  | swap_in_spare  // another folder takes the build's name
  | move_away

// These are files' names, and serve as contents of one size too.
type BuildFile = a | b | c

type BuildChanges = List<BuildChange> where it.size <= 4

fn change_build(change: BuildChange) {
  main_host().run_function(() => {
    io.make_folders("p/d")
    build = io.Folder.open_to_edit("p/d")
    match change {
      :write(file, contents) => {
        build.remove(file.name)
        build.save(file.name, contents.name)
      }
      :write_and_backdate(file, contents) => if build.stat(file.name) is some(before)
          and before.kind is :file {
        build.open_to_write(file.name).write_at(0, contents.name)
        file_details.set_metadata(build, file.name, modified: before.modified)
      }
      :delete(file) => build.remove(file.name)
      :link(file) => {
        build.remove(file.name)
        file_details.make_symlink("/here/nowhere", "p/d/{file.name}")
      }
      :make_empty_folder => build.make_folders("empty")
      :swap_in_spare => _ = io.Folder.open_to_edit(".").swap("p", "spare")
      :move_away => {
        io.remove_tree("away")
        io.rename("p", "away")
      }
    }
  })
}

// The files in the build, or none if it can't be published.
fn build_files() -> Map<Text, Text>? {
  if not main_host().run_function(() => io.exists("p")) { return none }
  entries = main_host().run_function(() => io.walk("p", _ => true))
  var files = Map<Text, Text>()
  for entry in entries.filter(entry => entry.stat.kind is not :folder) {
    if entry.stat.kind is not :file { return none }
    files[entry.name] = try read_file("p/{entry.name}")
  }

  files
}

test "two commands at once act as if one ran after the other" (
  first: Concurrent,
  second: Concurrent,
) with scenarios {
  set_time_limit(120s)
  with_busy_site(() => check_concurrent(first.command, second.command))
}

// The ledger has a hold's end to the microsecond, so only what the commands print is compared.
test "two commands at once act as if in turn, when one holds a file that the other would clear"
    with scenarios {
  set_time_limit(120s)
  with_old_stylesheet(() => {
    other = each("withdraw site styles", "withdraw site pages --grace 60", "owners site")
    check_concurrent(with_grace, other, reads: ["withdraw site styles --dry-run"])
  })
}

test "a run that waited for the lock doesn't take down a page that's newer than its build"
    with scenarios {
  with_site([("p/a.html", "1")], () => {
    var lock: io.Lock? = main_host().run_function(() => io.lock("site/"))
    earlier = start_command("publish site pages p")
    sim.sleep(1s)
    write_file("p/b.html", "2")
    later = start_command("publish site pages p")
    sim.sleep(1s)
    _ = lock.take()
    expect (earlier.wait_for_exit(1m), later.wait_for_exit(1m)) == (2, 0)
    expect earlier.stderr().contains("build changed")
    expect site_files().keys() == ["a.html", "b.html"]
  })
}

// A run that has read its build is held up by the lock, or else by its own input.
test "a run publishes what its build holds when it gets the lock, or else changes nothing" (
  changes: BuildChanges,
  spare: (BuildFile, BuildFile),
) with scenarios {
  set_time_limit(120s)
  with_site([("p/d/a", "a"), ("p/d/b", "b")], () => {
    (is_locked, is_dry_run) = (each(true, false), each(false, true))
    _ = lines_of("publish site pages p")
    write_file("p/d/b", "c")
    write_file("spare/d/a", spare.0.name)
    write_file("spare/d/b", spare.1.name)
    as_read = build_files()
    sim.sleep(10s)

    var lock: io.Lock? =
      main_host().run_function(() => if is_locked { io.lock("site/") } else { none })
    process = start_command("publish site pages p --refs - {if is_dry_run { "-n" } else { "" }}")
    process.type_text("\{}")
    if is_locked { process.close_input() }
    sim.sleep(10s)
    for change in changes { change_build(change) }
    sim.sleep(10s)
    before = all_files()
    _ = lock.take()
    if not is_locked { process.close_input() }

    exit_code = process.wait_for_exit(1m)
    if build_files() == as_read {
      expect (exit_code, process.stdout()) == (0, "replace d/b\n")
      expect if is_dry_run { all_files() == before } else { site_files() == as_read }
    } else {
      expect (exit_code, process.stdout()) == (2, "") and process.stderr().contains("build changed")
      expect all_files() == before
    }
  })
}
