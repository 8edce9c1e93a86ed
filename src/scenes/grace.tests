// Holds, by the machine's clock and through crashes.
import io
import sim
import server/scenarios {
  main_host, power_loss, read_file, remove_file, run_command, start_command, write_file,
}
import ../machine { all_files, expect_failure, kill_when_changed, lines_of, make_unreadable }
import ./fixtures { searches, set_time, with_grace, with_old_stylesheet, with_styles }

const pages_moved_on: List<Text> = ["replace index.html", "remove sale.html"]

fn expect_held_until(time_of_day: Str) {
  expect lines_of("owners site css/v1.css")[0]
    == "css/v1.css: left by styles, held until 2027-01-09T{time_of_day}Z"
}

test "an old stylesheet is held until a page takes it back" with scenarios {
  with_old_stylesheet(() => {
    expect lines_of(with_grace) == pages_moved_on + ["hold css/v1.css"]
    expect lines_of("publish site styles s2").is_empty()
    expect lines_of("publish site pages p1") == ["add sale.html", "replace index.html"]
    expect lines_of("publish site pages p2 --grace 0") == pages_moved_on + ["remove css/v1.css"]
  })
}

test "an old stylesheet is held until its hold runs out by the clock, which owners shows"
    with scenarios {
  with_old_stylesheet(() => {
    _ = lines_of(with_grace)
    for time_of_day in ["12:59:59", "01:00:00"] {
      set_time(time_of_day)
      expect lines_of("withdraw site blog --grace 5").is_empty()
      expect_held_until("13:00:00")
    }

    set_time("13:00:01")
    expect lines_of("owners site css/v1.css") == ["css/v1.css: left by styles"]
    expect lines_of("{with_grace} --dry-run") == ["remove css/v1.css"]
    expect lines_of(with_grace) == ["remove css/v1.css"]
  })
}

test "a withdrawal gives holds unless it's a dry run, and owners shows each on its file's line"
    with scenarios {
  with_styles(() => {
    set_time("12:00:00.7")
    before = all_files()
    expect lines_of("withdraw site styles --grace 31536000 -n") == ["hold font", "hold v1.css"]
    expect all_files() == before
    expect lines_of("withdraw site styles --grace 31536000") == ["hold font", "hold v1.css"]
    write_file("site/font", "edited")
    expect lines_of("owners site") == [
      "font: left by styles, but edited by hand, held until 2028-01-09T12:00:00Z",
      "  used by v1.css, left by styles",
      "v1.css: left by styles, held until 2028-01-09T12:00:00Z",
    ]
  })
}

test "a grace is a whole number of seconds, up to a year" with scenarios {
  with_old_stylesheet(() => {
    before = all_files()
    for command in ["publish site pages p2", "withdraw site pages"] {
      for seconds in [
        "1h",
        "-1",
        "31536001",
        "1.5",
        "1e3",
        "0x10",
        "' 1'",
        "''",
        "",
        "9".repeat(30),
      ] {
        result = run_command("{command} --grace {seconds}")
        expect (result.exit_code, result.stdout) == (2, "") and result.stderr.contains("grace")
      }
    }

    expect all_files() == before
  })
}

test "a file that a person's page keeps isn't held until that page lets go" with scenarios {
  with_styles(() => {
    write_file("site/a/promo.html", "<img src=/font>")
    expect lines_of("withdraw site styles --grace 60") == ["hold v1.css"]
    remove_file("site/v1.css")
    remove_file("site/a/promo.html")
    expect lines_of("withdraw site blog --grace 60") == ["hold font"]
  })
}

test "a hold doesn't make other publications search the site" with scenarios {
  with_styles(() => {
    write_file("site/unreadable.html", "")
    make_unreadable("unreadable.html")
    expect searches("withdraw site styles --grace 60", "hold font\nhold v1.css\n")
    expect not searches("withdraw site blog {each("", "--grace 60")}", "")
  })
}

test "a publication that can't read a held file stops" with scenarios {
  with_styles(() => {
    _ = lines_of("withdraw site styles --grace 60")
    make_unreadable("font")
    expect_failure("withdraw site blog", 2, "site/font: access is denied")
  })
}

test "waiting for the lock takes nothing from a hold" with scenarios {
  with_old_stylesheet(() => {
    var lock: io.Lock? = main_host().run_function(() => io.lock("site/"))
    process = start_command(with_grace)
    sim.sleep(10s)
    _ = lock.take()
    expect process.wait_for_exit(1s) == 0
    expect_held_until("13:00:10")
  })
}

test "a slow publication takes nothing from a hold" with scenarios {
  with_old_stylesheet(() => {
    process = start_command(with_grace)
    while read_file("site/index.html") != read_file("p2/index.html") { sim.sleep(10us) }
    set_time("12:10:00")
    expect process.wait_for_exit(1s) == 0
    expect_held_until("13:10:00")
  })
}

test "whatever fails, the old stylesheet is held once its page is replaced" with scenarios {
  set_time_limit(120s)
  with_old_stylesheet(() => {
    _ = simulate(() => run_command(with_grace))
    power_loss()
    for command in ["publish site styles s2", with_grace, "withdraw site blog"] {
      _ = lines_of(command)
      expect read_file("site/css/v1.css") is not none
    }

    set_time("14:00:00")
    expect lines_of(with_grace) == ["remove css/v1.css"]
  })
}

test "only an interrupted builder gives its hold afresh, and never a shorter one" with scenarios {
  with_old_stylesheet(() => {
    kill_when_changed(with_grace, "sale.html")
    set_time("12:30:00")
    expect lines_of("publish site styles s2 --grace 7200").is_empty()
    expect_held_until("13:00:00")

    (grace, until) = each((0, "13:00:00"), (60, "13:00:00"), (3600, "13:30:00"))
    printed = lines_of("publish site pages p2 --grace {grace}")
    expect printed.join("") == if grace == 0 { "" } else { "hold css/v1.css" }
    expect lines_of("publish site pages p2 --grace 7200").is_empty()
    expect_held_until(until)
  })
}

test "a publication that's finished hours later still gives a full hold" with scenarios {
  with_old_stylesheet(() => {
    write_file("p2/new.png", "1")
    kill_when_changed(with_grace, "new.png")
    set_time("15:00:00")
    if each(false, true) { expect lines_of("publish site styles s2").is_empty() }
    expect lines_of(with_grace) == pages_moved_on + ["hold css/v1.css"]
    expect_held_until("16:00:00")
  })
}

test "a publication gives a full hold after an interrupted return to the old stylesheet"
    with scenarios {
  with_old_stylesheet(() => {
    _ = lines_of(with_grace)
    kill_when_changed("publish site pages p1", "index.html")
    set_time("12:59:00")
    expect lines_of(with_grace) == pages_moved_on + ["hold css/v1.css"]
    expect_held_until("13:59:00")
  })
}

test "a held file that arrived in an interrupted publication has no hold" with scenarios {
  with_old_stylesheet(() => {
    _ = lines_of(with_grace)
    write_file("s1/new.png", "1")
    kill_when_changed("publish site blog s1", "new.png")
    expect run_command("owners site css/v1.css").stdout == "css/v1.css: owned by blog\n"
    expect lines_of("withdraw site blog") == ["remove css/v1.css", "remove new.png"]
  })
}
