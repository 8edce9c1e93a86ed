// Plays a random history on the simulated machine and on the model, and compares them.
import sim
import server/scenarios { main_host, remove_file, run_command, write_file }
import ./machine { lines_of, publish_command, site_files, write_build }
import ./model { Files, Model, by_hand, closure, refs_in }

const model_paths: List<Text> = ["a", "b", "c", "d", "d/x", "d/y"]

fn random_outputs(site: Files) -> Files {
  has_folder = Sim.below(2) == 0
  names = model_paths.filter(path => {
    (path == "d" and not has_folder or path.starts_with("d/") and has_folder or path < "d")
      and Sim.below(3) == 0
  })

  var outputs = Files()
  for path in names {
    // Outputs often match the site, and references mostly lead somewhere, or few would get through.
    if site.get(path) is some(there) and Sim.below(3) == 0 {
      outputs[path] = there
    } else {
      targets = if Sim.below(10) == 0 { model_paths } else { names + site.keys() }
      refs = List.filled_by(Sim.below(3), _ => " {sim.one_of(targets)}")
      outputs[path] = "{Sim.below(2)}{refs.join("")}"
    }
  }

  outputs
}

// Only in a circle of references may a file arrive before one that it uses, or go after it.
fn expect_safe_order(steps: [Text], before: Files, after: Files) {
  for at, step in steps {
    (action, some(path)) = step.cut(' ') else panic("a step names its path")
    for later in steps[at + 1..] {
      (later_action, some(other)) = later.cut(' ') else panic("a step names its path")
      if action == "remove" {
        files = if later_action == "remove" { before } else { Files() }
        expect not refs_in(before.get(other) else "").has(path)
          or closure(files, ["{path}"]).has(other)
      } else if later_action != "remove" {
        expect not refs_in(after[path]).has(other) or closure(after, ["{other}"]).has(path)
      }
    }
  }
}

fn publish_to_both(edit expected: Model, builder: Str, build: Str) {
  before = expected.as_published()
  outputs = random_outputs(expected.files)
  write_build(build, outputs.map((path, contents) => (path[..], contents[..])))
  main_host().edit_disk(disk => disk.folders[build] = true)

  result = run_command(publish_command(builder, build))
  expect result.exit_code == if expected.publish(builder, outputs) { 0 } else { 1 }
  expect_safe_order(result.stdout.lines().map(line => "{line}"), before, expected.as_published())
}

pub fn play() {
  var expected = Model.new()
  for turn in 0..30 {
    path = sim.one_of(model_paths)
    match Sim.below(12) {
      0 => if expected.write_by_hand(path) { write_file("site/{path}", by_hand) }
      1 | 2 => if expected.delete_by_hand(path) { remove_file("site/{path}") }
      else =>
        publish_to_both(edit expected, sim.one_of(["styles", "scripts", "pages"]), "build{turn}")
    }

    expect site_files() == expected.files
    expect main_host().edit_disk(disk => disk.is_folder("site/d")) == expected.has_folder()
  }

  lines = lines_of("owners site")
  for path in model_paths {
    owned = lines.first_where(line => line.starts_with("{path}: owned by ")) else ""
    expect ["pages", "scripts", "styles"].filter(name => owned.contains(name)).map(name => "{name}")
      == expected.owners(path)
  }
}
