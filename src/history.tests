// Plays a random history on the simulated machine and on the model, and compares them.
import file_details
import io
import sim
import system
import server/scenarios { main_host, read_file, run_command, write_file }
import ./machine { all_files, lines_of, publish_command, site_tree, write_build }
import ./model { Files, Model, clash, closure, refs_in }

// The paths are few, so that builders often meet. "dd" begins like the folder "d", but isn't in it.
const paths: List<Text> = ["a", "b", "d", "dd", "d/x", "d/e", "d/e/y", "d/e/z", "f/g/h"]
const builders: List<Text> = ["pages", "scripts", "styles"]

fn one_in(n: Int) -> Bool { Sim.below(n) == 0 }

// Outputs often match the site or the builder's last ones, and references mostly lead somewhere, or
// few would get through.
fn random_outputs(site: Files, last: Files) -> Files {
  var names = List<Text>()
  for _ in 0..Sim.below(6) {
    path =
      sim.one_of(if one_in(3) { paths + last.keys().flat_map(path => [path; 5]) } else { paths })
    if not names.any(name => clash(name, path)) { names.push_unique(path) }
  }

  var outputs = Files()
  for path in names {
    if site.get(path) is some(there) and not last.has(path) and not one_in(3) {
      outputs[path] = there
    } else if last.get(path) is some(before) and one_in(2) {
      outputs[path] = before
    } else {
      targets = if one_in(20) { paths } else { names + site.keys() }
      refs = List.filled_by(Sim.below(3), _ => " {sim.one_of(targets)}")
      outputs[path] = "{Sim.below(2)}{refs.join("")}"
    }
  }

  outputs
}

// Only in a circle of references may a file arrive before one that it uses, or go after it.
fn expect_safe_order(steps: [Text], before: Files, after: Files) {
  for at, step in steps {
    (action, some(path)) = step.cut(' ') else panic("a step names its path")
    for later in steps[at + 1..] {
      (later_action, some(other)) = later.cut(' ') else panic("a step names its path")
      if action == "remove" {
        files = if later_action == "remove" { before } else { Files() }
        expect not refs_in(before.get(other) else "").has(path)
          or closure(files, ["{path}"]).has(other)
      } else if later_action != "remove" {
        expect not refs_in(after[path]).has(other) or closure(after, ["{other}"]).has(path)
      }
    }
  }
}

// The steps that turn one set of files into another, in no useful order.
fn changes(before: Files, after: Files) -> List<Text> {
  var steps = before.keys().filter(path => not after.has(path)).map(path => "remove {path}")
  for path, contents in after {
    if not before.has(path) {
      steps.push("add {path}")
    } else if before[path] != contents {
      steps.push("replace {path}")
    }
  }

  steps.sorted()
}

// Writes a random build, and returns its outputs and the command that publishes them.
fn random_publication(site: Model, builder: Str, build: Str) -> (Files, Text) {
  outputs = random_outputs(site.tree.files, site.outputs.get(builder) else Files())
  if outputs.is_empty() and one_in(2) { return (outputs, "withdraw site {builder}") }
  write_build(build, outputs.map((path, contents) => (path[..], contents[..])))
  main_host().edit_disk(disk => disk.folders[build] = true)
  (outputs, publish_command(builder, build))
}

fn publish_to_both(edit expected: Model, builder: Str, build: Str) {
  before = copy expected
  (outputs, command) = random_publication(expected, builder, build)

  files = all_files()
  preview = run_command("{command} --dry-run")
  expect all_files() == files and site_tree() == before.tree

  result = run_command(command)
  expect result == preview
  expect result.exit_code == if expected.publish(builder, outputs) { 0 } else { 1 }
  if result.exit_code == 1 { expect all_files() == files }

  steps = result.stdout.lines().map(line => "{line}")
  expect steps.sorted() == changes(before.tree.files, expected.tree.files)
  expect_safe_order(steps, before.as_published(), expected.as_published())
}

// What a person writes may happen to be what a builder has published there, or will.
fn change_by_hand(edit expected: Model) {
  choice = Sim.below(10)
  path = sim.one_of(if choice < 5 { paths } else { expected.tree.paths() + ["a"] })
  place = system.any_path("site/{path}")
  match choice {
    0 => if expected.make_folder_by_hand(path) {
      main_host().run_function(() => io.make_folders(place))
    }
    1 => if expected.link_by_hand(path) {
      target: Path = if one_in(2) { "/here/elsewhere" } else { "/here/elsewhere/x" }
      main_host().run_function(() => {
        io.make_folders(system.any_path("site/{path}".cut_last('/').0))
        file_details.make_symlink(target, place)
      })
    }
    2..=4 => {
      contents = sim.one_of(["hand", "0", "1"])
      if expected.write_by_hand(path, contents) { write_file("site/{path}", contents) }
    }
    else => if expected.delete_by_hand(path) {
      main_host().run_function(() => io.remove_tree(place))
    }
  }
}

pub fn play() {
  write_file("elsewhere/x", "0")  // Links lead here.
  var expected = Model.new()
  for turn in 0..40 {
    if one_in(3) {
      change_by_hand(edit expected)
    } else {
      publish_to_both(edit expected, sim.one_of(builders), "build{turn}")
    }

    expect site_tree() == expected.tree
  }

  expect read_file("elsewhere/x") == "0"
  expect main_host().run_function(() => io.list_names("elsewhere")) == ["x"]

  lines = lines_of("owners site")
  for path in paths {
    owned = lines.first_where(line => line.starts_with("{path}: owned by ")) else ""
    expect builders.filter(name => owned.contains(name)) == expected.owners(path)
  }
}
