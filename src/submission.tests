import file_details
import system { FakeDisk }

with Fs, Disk, FileInfo, FileControl = FakeDisk.new()

fn read_build() -> Submission { read("styles", Build.open("build")) }

test "every file is an output, and an empty folder isn't" {
  Fs.files["build/css/a.css"] = copy "abc".bytes
  Fs.files["build/.htaccess"] = []
  io.make_folders("build/empty")

  outputs = read_build().outputs
  expect outputs.keys() == [".htaccess", "css/a.css"]
  expect outputs["css/a.css"].digest
    == "ba7816bf8f01cfea414140de5dae2223b00361a396177a9cb410ff61f20015ad"
}

test "a link is refused" {
  Fs.files["build/a.css"] = []
  file_details.make_symlink("a.css", "build/b.css")
  expect read_build() fails Invalid { message: "build/b.css isn't a regular file" }
}

test "a builder can't supply the ledger" {
  Fs.files["build/.sitepub/ledger.json"] = []
  expect read_build() fails Invalid { .. }
}

test "references are taken exactly or not at all" {
  Fs.files["build/page"] = []
  var submission = read_build()
  wrong = each(
    "",
    `{"typo": ["a.css"]}`,
    `{"page": ["/a.css"]}`,
    `{"page": ["../a.css"]}`,
    `{"page": "a.css"}`,
    `{"page": ["a.css"], "page": []}`,
  )
  expect submission.declare_refs(wrong) fails Invalid { .. }

  submission.declare_refs(`{"page": ["a.css", "img/b.png"]}`)
  expect submission.outputs["page"].declared == ["a.css", "img/b.png"]
}
