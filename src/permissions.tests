import system { FakeDisk }
import unix { FileControl }

test "a folder whose ACL can't be read isn't taken to be like another"
    with Fs, Disk, FileInfo, FileControl = FakeDisk.new() {
  for name in ["a", "b"] { io.make_folders("./{name}") }
  (a, b) = (io.Folder.open_to_read("a"), io.Folder.open_to_read("b"))
  expect defaults_of(a) == defaults_of(b)

  FileInfo.get_attribute.answer_next(:failed(:denied))
  first = defaults_of(a)
  FileInfo.get_attribute.answer_next(:failed(:denied))
  expect first != defaults_of(b)
}
