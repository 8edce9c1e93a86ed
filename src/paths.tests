test "a path can't leave the site, have a second spelling or reach the publisher's own folder" {
  text = each("", "/a", "a/", "a//b", ".", "./a", "a/../b", "..", ".sitepub", ".sitepub/a", "a\0")
  expect SitePath.of(text) is none
}

test "a path may have any odd name that stays in the site" {
  text = each("a", ".htaccess", "a/.sitepub", ".sitepub2", "a b/ü...", "-")
  expect SitePath.of(text) is not none
}

expect parent("a/b/c") == "a/b"
expect parent("a") is none
expect folders_above("a/b/c") == ["a", "a/b"]
expect folders_above("a").is_empty()
