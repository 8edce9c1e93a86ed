// A file, a folder or a link that a person has made, and where it ends up.
import file_details
import io
import system
import server/scenarios { main_host, read_file, write_file }

pub type Entry = file | folder | link

// The new entry is made elsewhere and moved in, as an editor or mv would do it.
pub fn prepare_by_hand(entry: Entry) {
  match entry {
    :file => write_file("mine", "mine")
    :folder => write_file("mine/notes", "mine")
    :link => main_host().run_function(() => file_details.make_symlink("/here/nowhere", "mine"))
  }
}

// Whether the entry that `prepare_by_hand` made is at this path.
pub fn is_there(entry: Entry, path: Str) -> Bool {
  match entry {
    :file => read_file(path) == "mine"
    :folder => read_file("{path}/notes") == "mine"
    :link => main_host().run_function(() => {
      file_details.metadata(system.any_path(path), follow: false)?.kind is some(:link)
    })
  }
}

pub fn rescued_numbers() -> List<Text> {
  main_host().run_function(() => {
    io.list_names("site/.sitepub/rescued") catch io.Error { reason: :missing, .. } { [] }
  })
}

// Returns where this entry was rescued to, and checks that nothing else was. That can be two
// places, since a power cut can leave what was moved under both of its names.
pub fn rescued_places(entry: Entry, path: Str) -> List<Text> {
  places = List.filled_by(rescued_numbers().size, at => "site/.sitepub/rescued/{at + 1}/{path}")
  for place in places { expect is_there(entry, place) }
  places
}
