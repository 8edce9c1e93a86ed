import file_details
import system { FakeDisk }

with Fs, Disk, FileInfo, FileControl = FakeDisk.new()

test "a survey goes only where it's asked to, and follows no link" {
  for name in [".sitepub/ledger.json", "css/a", "css/b", "docs/old/c", "uploads/d"] {
    Fs.files["site/{name}"] = []
  }

  file_details.make_symlink("css", "site/link")
  site = io.Folder.open_to_read("site")

  survey = look(site, Scope {
    files: Map.of_pairs([("css/a", :list), ("docs", :list), ("link/a", :list)]),
    contents: Map.of_pairs([("css/a", :required)]),
  })

  expect survey.entries.keys()
    == ["css", "css/a", "css/b", "docs", "docs/old", "docs/old/c", "link", "uploads"]
  expect survey.at("css") == :folder
  expect survey.at("css/a") == :file(contents.digest(site, "css/a"))
  expect survey.at("css/b") == :file(none)
  expect survey.at("link") == :special
  expect survey.at("link/a") == :nothing
}
