// What `owners` prints.
import server/scenarios { CommandResult, remove_file, run_command, write_file }
import ../machine { lines_of, publish_command, write_build }
import ./fixtures { with_busy_site }

test "any path can be traced to its owners" with scenarios {
  with_busy_site(() => {
    write_build("b", [("js/v1", "1"), ("robots", "mine")])
    _ = lines_of(publish_command("blog", "b"))
    write_file("site/about", "edited")
    write_file("site/css/mine", "mine")
    remove_file("site/css/v2")

    expect lines_of("owners site") == [
      "about: owned by pages, but edited by hand",
      "css/v1: left by styles",
      "  used by index, owned by pages",
      "css/v2: owned by styles, but missing",
      "font: left by styles",
      "  used by css/v1, left by styles",
      "index: owned by pages",
      "js/v1: owned by blog, pages",
      "  used by index, owned by pages",
      "robots: owned by blog, and added by hand",
    ]
    expect lines_of("owners site css").filter(line => line.starts_with("css/")) == [
      "css/mine: added by hand",
      "css/v1: left by styles",
      "css/v2: owned by styles, but missing",
    ]
    expect run_command("owners site index typo") == CommandResult {
      exit_code: 1,
      stdout: "index: owned by pages\n",
      stderr: "sitepub: not in the site: typo\n",
    }
  })
}

test "a leftover is traced to a page that's waiting to be restored" with scenarios {
  with_busy_site(() => {
    remove_file("site/index")
    expect lines_of(publish_command("styles", "s2")).is_empty()
    expect lines_of("owners site css/v1")
      == ["css/v1: left by styles", "  used by index, owned by pages, but missing"]
  })
}
