// The sites that scenes on several subjects start from, and the helpers that go with them.
import io
import time
import server/scenarios { main_host, read_file_bytes, run_command, write_file }
import ../ledger
import ../machine { lines_of, publish_command, set_clock, site_files, write_build }
import ../main { with_site }
import ../model { refs_in }

pub const stylesheet_link = "<link rel=stylesheet href=/v1.css>"

// The style builder has published v1.css, which uses a font.
pub fn with_styles(scene: fn()) {
  with_site([("s/v1.css", "url(font)"), ("s/font", "1")], () => {
    _ = lines_of("publish site styles s")
    scene()
  })
}

// An older version recorded no references unless they were declared.
pub fn forget_refs() {
  path = "site/.sitepub/ledger.json"
  var saved = ledger.decode(read_file_bytes(path) else panic("something was published"))
  for _, edit record in saved.files { record.refs = [] }
  write_file(path, saved.encode())
}

// The unreadable page is named whenever the whole site is searched.
pub fn searches(command: Str, stdout: Str) -> Bool {
  result = run_command(command)
  expect (result.exit_code, result.stdout) == (0, stdout)
  result.stderr.contains("unreadable.html")
}

pub fn set_time(time_of_day: Str) {
  set_clock(time.Timestamp.parse("2027-01-09T{time_of_day}Z").moment())
}

// It's noon. The style builder has left css/v1.css, and the page builder's p2 stops using it.
pub fn with_old_stylesheet(scene: fn()) {
  with_site([("site/robots.txt", "User-agent: *\n")], () => {
    write_file("s1/css/v1.css", "p \{ color: red }\n")
    write_file("s2/css/v2.css", "p \{ color: blue }\n")
    write_file("p1/index.html", "<link rel=stylesheet href=css/v1.css>\n")
    write_file("p1/sale.html", "<link rel=stylesheet href=css/v1.css>\nSale\n")
    write_file("p2/index.html", "<link rel=stylesheet href=css/v2.css>\n")
    expect lines_of("publish site styles s1") == ["add css/v1.css"]
    expect lines_of("publish site pages p1") == ["add index.html", "add sale.html"]
    expect lines_of("publish site styles s2 --grace 3600") == ["add css/v2.css"]
    main_host().run_function(() => io.sync_tree("."))
    set_time("12:00:00")
    scene()
  })
}

// Publishes that p2, and so holds the old stylesheet for an hour.
pub const with_grace = "publish site pages p2 --grace 3600"

pub fn expect_no_broken_refs() {
  files = site_files()
  for _, contents in files {
    expect not contents.is_empty()
    for ref in refs_in(contents) { expect files.has(ref) }
  }
}

// The page builder's next publication, from p2, takes every kind of step.
pub fn with_busy_site(scene: fn()) {
  with_site([], () => {
    write_build("s1", [("css/v1", "1 font"), ("font", "1")])
    write_build("s2", [("css/v2", "2")])
    write_build("p1", [("index", "1 css/v1 js/v1"), ("js/v1", "1"), ("about", "1")])
    write_build("p2", [("index", "2 css/v2 lib/v2"), ("lib/v2", "2"), ("about/index", "2 lib/v2")])
    write_file("site/robots", "mine")
    for (builder, build) in [("styles", "s1"), ("pages", "p1"), ("styles", "s2")] {
      _ = lines_of(publish_command(builder, build))
    }

    main_host().run_function(() => io.sync_tree("."))
    scene()
  })
}
