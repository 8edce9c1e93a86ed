// Which files and folders stop a command if they can't be read, and which don't.
import file_details
import io
import sim
import system
import server/scenarios {
  CommandResult, main_host, remove_file, run_command, start_command, write_file,
}
import ../machine { kill_when_changed, lines_of, make_unreadable, set_mode, site_tree }
import ../main { with_site }
import ./fixtures { stylesheet_link, with_styles }

// How a builder came to share a person's file no longer.
type Parting = withdrew | withdrew_and_another_was_killed | was_killed_and_file_was_edited

type Trouble =
  | unreadable
  | being_written
  | folder_unreadable
  | folder_unlisted
  | folder_unsearchable
  | gone_from_unlisted_folder
  | replaced_by_unreadable_folder

// Takes a site that has a person's file in d/, and a build that may share it.
fn part_and_trouble(site: Str, file: Str, build: Str, parting: Parting, trouble: Trouble) {
  write_file("{site}/d/{file}", "mine")
  _ = lines_of("publish {site} styles s")
  if parting is :was_killed_and_file_was_edited {
    kill_when_changed("publish {site} old {build}", "new", site)
    write_file("{site}/d/{file}", "edited")
  } else {
    _ = lines_of("publish {site} old {build}")
    _ = lines_of("withdraw {site} old")
  }

  if parting is :withdrew_and_another_was_killed {
    kill_when_changed("publish {site} other unshared", "new", site)
  }

  main_host().run_function(() => {
    folder = io.Folder.open_to_edit(system.any_path("{site}/d"))
    if trouble is :gone_from_unlisted_folder | :replaced_by_unreadable_folder {
      folder.remove(file)
    }

    match trouble {
      :unreadable => file_details.set_metadata(folder, file, mode: 0)
      :being_written => {}
      :folder_unreadable => file_details.set_metadata(folder, mode: 0)
      :folder_unlisted | :gone_from_unlisted_folder =>
        file_details.set_metadata(folder, mode: 0o111)
      :folder_unsearchable => file_details.set_metadata(folder, mode: 0o444)
      :replaced_by_unreadable_folder => folder.make_folders(file, mode: 0)
    }
  })
}

// Meanwhile, a person appends to a file all the time, if one is given.
fn run_while_appending(command: Str, path: Str?) -> (Int?, Text, Text) {
  process = start_command(command)
  while path is some(name) and process.exit_code() is none {
    main_host().edit_disk(disk => disk.write_file(name, disk.files[name] + [u8('x')]))
    sim.sleep(50us)
  }

  (process.wait_for_exit(1m), process.stdout(), process.stderr())
}

test "what can't be searched is named, and the references that are known still count"
    with scenarios {
  with_styles(() => {
    write_file("p/index.html", "<img src=font>")
    _ = lines_of("publish site pages p")
    write_file("site/private/promo.html", stylesheet_link)
    hidden = each("private", "private/promo.html")
    for path in ["index.html", hidden] { make_unreadable(path) }

    // With nothing to clear, nothing has to be searched.
    expect lines_of("publish site styles s").is_empty()

    warnings = ["index.html", hidden].map(path => {
      "sitepub: warning: can't read site/{path}: access is denied"
    })

    for (command, stdout) in [
      ("withdraw site styles", "remove v1.css\n"),
      (
        "owners site",
        "font: left by styles\n  used by index.html, owned by pages\nindex.html: owned by pages\n",
      ),
    ] {
      result = run_command(command)
      expect (result.exit_code, result.stdout) == (0, stdout)
      expect result.stderr.lines().map(line => "{line}").sorted() == warnings
    }
  })
}

test "another builder's unreadable folder is named, and stops only a publication that needs it"
    with scenarios {
  with_styles(() => {
    write_file("p/blog/2027/a.html", "<img src=/font>")
    _ = lines_of("publish site pages p")
    set_mode("blog", each(0, 0o111, 0o444))
    stderr = "sitepub: warning: can't read site/blog: access is denied\n"
    expect run_command("withdraw site styles")
      == CommandResult { stdout: "remove v1.css\n", stderr }
    expect run_command("owners site") == CommandResult {
      stdout: "blog/2027/a.html: owned by pages\nfont: left by styles\n"
        + "  used by blog/2027/a.html, owned by pages\n",
      stderr,
    }

    write_file("inside/blog/b", "b")
    write_file("user/b.html", "<embed src=blog/2027/a.html>")
    for command in ["withdraw site pages", "publish site x inside", "publish site x user"] {
      expect run_command(command)
        == CommandResult { exit_code: 2, stderr: "sitepub: site/blog: access is denied\n" }
    }

    set_mode("blog", 0o755)
    expect lines_of("withdraw site pages") == ["remove blog/2027/a.html", "remove font"]
    expect site_tree().paths().is_empty()
  })
}

test "a person's file that was once shared stops nobody, and keeps what was declared for it"
    with scenarios {
  with_site([("site/visits.csv", "1"), ("old/visits.csv", "1"), ("old/data.json", "[]")], () => {
    write_file("refs", `{"visits.csv": ["data.json"]}`)
    expect lines_of("publish site old old --refs refs") == ["add data.json"]
    expect lines_of("withdraw site old").is_empty()
    if each(false, true) { make_unreadable("visits.csv") }

    write_file("scripts/app.js", "1")
    expect lines_of("publish site scripts scripts") == ["add app.js"]
    expect lines_of("owners site") == [
      "app.js: owned by scripts",
      "data.json: left by old",
      "  used by visits.csv, added by hand",
      "visits.csv: added by hand",
    ]
  })
}

test "whatever befalls a person's file that's no longer shared, it's as if it never was"
    with scenarios {
  set_time_limit(120s)
  with_site(
    [("s/a.css", "1"), ("app/app.js", "1"), ("unshared/new", "1"), ("shared/new", "1")],
    () => {
      (file, parting, trouble) = (each("a.csv", "a.html"), each(Parting.all), each(Trouble.all))
      write_file("shared/d/{file}", "mine")
      write_file("loads/b.html", "<embed src=d/{file}>")
      write_file("refs", "\{\"app.js\": [\"d/{file}\"]}")
      part_and_trouble("site", file, "shared", parting, trouble)
      part_and_trouble("twin", file, "unshared", parting, trouble)
      for command in [
        "owners site",
        "owners site d/{file}",
        "publish site pages loads -n",
        "publish site pages loads -n --allow-missing",
        "publish site pages app -n --refs refs",
        "publish site pages shared -n",
        "withdraw site styles -n",
        "publish site scripts app",
        "withdraw site styles",
      ] {
        [once, ever] = ["site", "twin"].map(site => {
          appended: Text? = if trouble is :being_written { "{site}/d/{file}" } else { none }
          (code, stdout, stderr) = run_while_appending(command.replace("site", site), appended)

          // The ledger remembers the file, so owners lists it.
          listed = stdout.lines().filter(line => not line.starts_with("d/")).join("\n")
          (command, code, listed, stderr.replace("twin", "site"))
        }) else panic("there are two sites")

        expect once == ever
      }
    },
  )
}

test "an unshared file keeps its declared references while its folder is hidden" with scenarios {
  with_site([("site/d/app.js", "1"), ("old/d/app.js", "1"), ("old/data.json", "[]")], () => {
    write_file("refs", `{"d/app.js": ["data.json"]}`)
    _ = lines_of("publish site old old --refs refs")
    _ = lines_of("withdraw site old")
    make_unreadable("d")
    expect lines_of("withdraw site blog").is_empty()

    set_mode("d", 0o111)
    expect lines_of("withdraw site blog").is_empty()
    set_mode("d", 0o755)
    remove_file("site/d/app.js")
    expect lines_of("withdraw site blog") == ["remove data.json"]
  })
}

test "a file that's being written where a killed run was to put one is a person's" with scenarios {
  with_site([("p/a.png", "1"), ("p/b.html", "<img src=a.png>"), ("app/app.js", "1")], () => {
    kill_when_changed("publish site pages p", "a.png")
    write_file("site/b.html", "mine")
    expect run_while_appending("publish site scripts app", "site/b.html") == (0, "add app.js\n", "")
    expect lines_of("owners site b.html") == ["b.html: added by hand, but edited by hand"]
  })
}
