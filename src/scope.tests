import ./ledger { Builder, Record, Unfinished }
import ./references { References }
import ./submission { Output }

fn record(owners: [Builder], is_by_hand: Bool = false) -> Record {
  Record { digest: "00", owners, is_by_hand }
}

// It has a file of each kind, and blog's publication was interrupted.
fn mixed_ledger() -> Ledger {
  incoming = Map.of_pairs<SitePath, Record>([
    ("arriving", record(["blog"])),
    ("being_shared", record(["blog"], is_by_hand: true)),
  ])

  files = Map.of_pairs<SitePath, Record>([
    ("own", record(["pages"])),
    ("shared", record(["pages", "styles"])),
    ("theirs", record(["styles"])),
    ("leftover", record([])),
    ("unshared", record([], is_by_hand: true)),
  ])

  Ledger { files, unfinished: Unfinished { builder: "blog", incoming } }
}

fn Scope.describe(self, path: SitePath) -> Text {
  "{@files.get(path)?.name else "unlisted"}, {@contents.get(path)?.name else "unread"}"
}

test "a publication reads what it may change, and what an interrupted one was writing" {
  scope = to_publish(mixed_ledger(), Submission { builder: "pages" })
  expect scope.files.keys().map(path => "{path}: {scope.describe(path)}") == [
    "own: list, required",
    "shared: list_if_allowed, unread",
    "theirs: list_if_allowed, unread",
    "leftover: list, required",
    "unshared: glance, unread",
    "arriving: list, unless_changing",
    "being_shared: glance, optional",
  ]
}

test "an output needs what it declares, and what it loads only if that's published" {
  output = Output {
    digest: "00",
    declared: ["declared"],
    found: References { paths: ["theirs", "unshared", "by_hand"] },
  }

  submission = Submission { builder: "pages", outputs: Map.of_pairs([("new", output)]) }
  scope = to_publish(mixed_ledger(), submission)
  expect scope.describe("new") == "list, required"
  expect scope.describe(each("declared", "theirs")) == "list, unread"
  expect scope.describe("unshared") == "glance, unread"
  expect scope.describe("by_hand") == "unlisted, unread"
  expect scope.loaded == Set.of(output.found.paths)
}

test "owners reads the files that it shows, but for those that it has warned of" {
  scope = to_trace(mixed_ledger(), asked: Set(), unreadable: Set.of<SitePath>(["theirs"]))
  expect scope.describe(each("own", "shared", "leftover")) == "list, required"
  expect scope.describe("theirs") == "list_if_allowed, unread"
  expect scope.describe("unshared") == "glance, optional"
}
