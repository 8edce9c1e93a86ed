// What a person writes during a publication is kept.
import io
import sim
import system
import server/scenarios { CommandResult, main_host, power_loss, read_file, run_command, write_file }
import ../machine {
  kill_now, lines_of, more_than_enough, publish_command, run_and_kill, run_until_displaced,
  site_tree,
}
import ../main { with_site }
import ./entries { Entry, is_there, prepare_by_hand, rescued_places }
import ./fixtures { expect_no_broken_refs, with_busy_site }

// Runs the page builder's publication once for each of its file operations, and makes this change
// just before that one.
fn publish_during(change: concurrent fn()) {
  operation = each(1..=more_than_enough)
  (_, changed) = sim.pause_at_file_operation(
    operation,
    1m,
    () => run_command(publish_command("pages", "p2")),
    _ => change(),
  )

  if operation == more_than_enough { expect changed is none }
  if changed is none { change() }
}

fn move_in_by_hand(path: Str) {
  place = system.any_path("site/{path}")
  main_host().run_function(() => {
    io.make_folders(system.any_path("site/{path}".cut_last('/').0), durable: false)
    io.remove(place, durable: false)
    io.rename("mine", place, durable: false)
  })
}

// The person's entry is in the site, or it's kept and they're told where.
fn expect_kept(entry: Entry, path: Str, told: CommandResult) {
  expect told.exit_code == 0
  power_loss()
  places = rescued_places(entry, path)
  for place in places { expect told.stderr.contains(place) }
  if places.is_empty() {
    expect is_there(entry, "site/{path}") and told.stderr.is_empty()
  }
}

// Finds, in rehearsals, the file operation at which the page builder's publication moves this file.
fn operation_that_moves(path: Str) -> Int {
  var before = 1, after = more_than_enough
  while after - before > 1 {
    middle = (before + after) / 2
    moved = sim.in_own_run(() => {
      var answer = List<u8>()
      with_busy_site(() => {
        published = read_file("site/{path}")
        run_and_kill(publish_command("pages", "p2"), at: middle)
        if read_file("site/{path}") != published { answer.push(1) }
      })

      answer
    })

    if moved.is_empty() { before = middle } else { after = middle }
  }

  before
}

fn move_in_and_sync(path: Str) {
  move_in_by_hand(path)
  main_host().run_function(() => io.sync_tree("."))
}

// These are the paths that it adds, replaces and removes, and one in a folder that it empties.
test "a file that's written by hand at any moment of a publication is kept" with scenarios {
  set_time_limit(120s)
  with_busy_site(() => {
    path = each("site/lib/v2", "site/index", "site/js/v1", "site/js/new")
    publish_during(() => write_file(path, "mine"))
    expect read_file(path) == "mine"
    expect_no_broken_refs()

    _ = lines_of("withdraw site pages")
    expect read_file(path) == "mine"
  })
}

test "any kind of entry that a person puts in a file's place during a publication is kept"
    with scenarios {
  set_time_limit(120s)
  with_busy_site(() => {
    (entry, path) = (each(Entry.all), each("lib/v2", "index", "js/v1"))
    prepare_by_hand(entry)
    publish_during(() => move_in_by_hand(path))
    _ = lines_of("withdraw site pages")
    match entry {
      :file => expect read_file("site/{path}") == "mine"
      :folder => expect read_file("site/{path}/notes") == "mine"
      :link => expect site_tree().links.has(path)
    }
  })
}

test "an edit is rescued if the run is killed just as it's replaced or removed" with scenarios {
  with_site([("old/a.html", "old"), ("new/a.html", "new"), ("other/b.css", "b")], () => {
    _ = lines_of("publish site pages old")
    process = run_until_displaced(
      each("publish site pages new", "withdraw site pages"),
      at: each(1..=more_than_enough),
      () => write_file("site/a.html", "my edit"),
      () => read_file("site/a.html") == "my edit",
    ) else return
    kill_now(process)

    result = run_command("publish site styles other")
    expect (result.exit_code, result.stdout) == (0, "add b.css\n")
    expect read_file("site/.sitepub/rescued/1/a.html") == "my edit"
    expect result.stderr.contains("site/.sitepub/rescued/1/a.html")
  })
}

test "whatever fails once a person's entry is moved aside, it's put back or rescued"
    with scenarios {
  set_time_limit(120s)
  path = each("index", "js/v1")
  operation = operation_that_moves(path)
  with_busy_site(() => {
    entry = each(Entry.file, Entry.folder)
    prepare_by_hand(entry)
    process = run_until_displaced(
      publish_command("pages", "p2"),
      at: operation,
      () => move_in_and_sync(path),
      () => is_there(entry, "site/{path}"),
    ) else panic("the entry came after the last check")
    _ = simulate(() => process.wait_for_exit(1m))
    expect_kept(entry, path, run_command("withdraw site styles"))
  })
}

// A link is put back in no simulated time, so a simulated fault would miss it. Here the disk lets
// one more change through, which moves the link aside, and then fails.
test "a person's link that's moved aside as the disk fails is put back or rescued" with scenarios {
  path = each("index", "js/v1")
  operation = operation_that_moves(path)
  with_busy_site(() => {
    (loses_power, seed) = (each(false, true), each(0..10))
    prepare_by_hand(:link)
    _ = sim.pause_at_file_operation(
      operation,
      1m,
      () => run_command(publish_command("pages", "p2")),
      _ => {
        move_in_and_sync(path)
        main_host().edit_disk(disk => {
          if loses_power { disk.power_loss_after = 1 } else { disk.failing_changes = [1] }
        })
      },
    )

    if loses_power {
      main_host().edit_disk(disk => disk.restart(seed))
    } else {
      expect not is_there(:link, "site/{path}")
    }

    expect_kept(:link, path, run_command("withdraw site styles"))
  })
}
