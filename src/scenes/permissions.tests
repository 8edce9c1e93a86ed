// New files get the group and the mode that their folder passes on.
import file_details
import io
import system
import server/scenarios { CommandResult, main_host, power_loss, run_command, write_file }
import ../machine { lines_of, more_than_enough, run_and_kill, set_mode, site_files, site_tree }
import ../main { with_site }

const www_data = 33

// Only the web server's group can enter site/private, and new files there get that group.
fn with_private_folder(scene: fn()) {
  with_site([("p/private/a.html", "a"), ("p/private/sub/b.html", "b"), ("p/index", "i")], () => {
    main_host().edit_disk(disk => disk.default_umask = 0o027)
    main_host().run_function(() => {
      io.make_folders("site/private")
      file_details.chown("site/private", none, www_data)
      file_details.chmod("site/private", 0o2750)
      io.sync_tree(".")
    })

    scene()
  })
}

fn group_and_mode(path: Str) -> (Int, Int) {
  found = main_host().run_function(() => {
    file_details.metadata(system.any_path("site/{path}"), follow: false)
  }) else panic("it was published")

  (found.group, found.mode)
}

fn warning_for(folder: Str) -> Text {
  "sitepub: warning: can't give files in {folder} the right group and permissions\n"
}

test "the web server can read a new page in its setgid folder" with scenarios {
  with_private_folder(() => {
    _ = lines_of("publish site pages p")
    expect group_and_mode("private/a.html") == (www_data, 0o640)
    expect group_and_mode("private/sub/b.html") == (www_data, 0o640)
    expect group_and_mode("index") == (0, 0o640)
  })
}

test "a disk that can't pass a group on gets the files, and a warning for each folder"
    with scenarios {
  with_private_folder(() => {
    write_file("p/private/c.html", "c")
    main_host().edit_disk(disk => disk.fixed_mode = 0o750)
    preview = run_command("publish site pages p --dry-run")
    warnings = warning_for("site/private") + warning_for("site/private/sub")
    expect preview.stderr.is_empty()
    expect run_command("publish site pages p") == CommandResult { ..preview, stderr: warnings }
    expect site_files().size == 4 and site_tree().folders == Set.of(["private", "private/sub"])
  })
}

test "a user outside a group gets it from a setgid folder, and is warned of losing it elsewhere"
    with scenarios {
  with_private_folder(() => {
    _ = lines_of("publish site pages p")
    main_host().run_function(() => {
      for entry in io.walk("site", _ => true) {
        file_details.chown(system.any_path("site/{entry.name}"), 1000, none)
      }

      file_details.chown("site/index", none, www_data)
    })

    main_host().edit_disk(disk => (disk.user, disk.group) = (1000, 0))
    for path in ["index", "private/a.html", "private/new.html"] { write_file("p/{path}", "2") }
    result = run_command("publish site pages p")
    expect (result.exit_code, result.stderr) == (0, warning_for("site"))
    expect group_and_mode("private/a.html") == (www_data, 0o640)
    expect group_and_mode("private/new.html") == (www_data, 0o640)
  })
}

test "whatever fails, a page has its group once it's visible, and nothing stray stays"
    with scenarios {
  set_time_limit(120s)
  with_private_folder(() => {
    _ = simulate(() => run_command("publish site pages p"))
    for path, _ in site_files() {
      expect group_and_mode(path) == (if path == "index" { 0 } else { www_data }, 0o640)
    }

    _ = lines_of("withdraw site styles")
    power_loss()
    expect site_tree().paths().all(path => not path.contains(".sitepub"))
  })
}

test "what a killed run leaves in a folder doesn't keep it from becoming a file" with scenarios {
  set_time_limit(120s)
  with_site([("p1/d/a", "a"), ("p2/d/a", "a"), ("p2/d/b", "b"), ("p3/d", "d")], () => {
    _ = lines_of("publish site pages p1")
    set_mode("d", 0o2755)
    operation = each(1..=more_than_enough)
    was_killed = run_and_kill("publish site pages p2", at: operation)
    if operation == more_than_enough { expect not was_killed }

    preview = lines_of("publish site pages p3 --dry-run")
    expect lines_of("publish site pages p3") == preview
    expect site_tree().paths() == ["d"]
  })
}
