// Plays a random history on the simulated machine and on the model, and compares them.
import file_details
import io
import sim
import system
import server/scenarios { main_host, read_file, run_command, write_file }
import ./machine {
  all_files, cut_power, lines_of, publish_command, run_and_kill, set_clock, site_tree, write_build,
}
import ./main { with_site }
import ./model { Files, Model, clash, closure, loading, refs_in }

// The paths are few, so that builders often meet. "dd" begins like the folder "d", but isn't in it.
const pages: List<Text> = ["p.html", "s.css", "d/t.css", "f/q.html"]
const paths: List<Text> = ["a", "b", "d", "dd", "d/x", "d/e", "d/e/y", "d/e/z", "f/g/h"] + pages
const builders: List<Text> = ["pages", "scripts", "styles"]

fn one_in(n: Int) -> Bool { Sim.below(n) == 0 }

fn random_loads(path: Str, targets: [Text]) -> Text {
  if not pages.has(path) { return "" }
  List.filled_by(Sim.below(4), _ => " {loading(sim.one_of(targets))}").join("")
}

// Outputs often match the site or the builder's last ones, and references mostly lead somewhere, or
// few would get through.
fn random_outputs(site: Files, last: Files) -> Files {
  var names = List<Text>()
  for _ in 0..Sim.below(6) {
    path =
      sim.one_of(if one_in(3) { paths + last.keys().flat_map(path => [path; 5]) } else { paths })
    if not names.any(name => clash(name, path)) { names.push_unique(path) }
  }

  var outputs = Files()
  for path in names {
    if site.get(path) is some(there) and not last.has(path) and not one_in(3) {
      outputs[path] = there
    } else if last.get(path) is some(before) and one_in(2) {
      outputs[path] = before
    } else {
      targets = if one_in(20) { paths } else { names + site.keys() }
      refs = List.filled_by(Sim.below(3), _ => " {sim.one_of(targets)}")
      loads = random_loads(path, if one_in(5) { paths } else { targets })
      outputs[path] = "{Sim.below(2)}{refs.join("")}{loads}"
    }
  }

  outputs
}

// Only in a circle of files that all take the same step may one arrive before one that it uses, or
// go after it. In another circle, a new file may come before one that's replaced.
// Outside a circle, a file also waits for those that it uses by way of others.
fn expect_safe_order(steps: [Text], before: Files, after: Files) {
  for at, step in steps {
    (action, some(path)) = step.cut(' ') else panic("a step names its path")
    for later in steps[at + 1..] {
      (later_action, some(other)) = later.cut(' ') else panic("a step names its path")
      if action == "remove" {
        files = before.filter((file, _) => later_action == "remove" and steps.has("remove {file}"))
        expect not refs_in(before.get(other) else "").has(path)
          or closure(files, ["{path}"]).has(other)
      } else if later_action != "remove" {
        expect not closure(after, ["{path}"]).has(other) or closure(after, ["{other}"]).has(path)
        if not refs_in(after[path]).has(other) { continue }
        expect action == later_action or action == "add"
        files = after.filter((file, _) => action != later_action or steps.has("{action} {file}"))
        expect closure(files, ["{other}"]).has(path)
      }
    }
  }
}

// The steps that turn one set of files into another, in no useful order.
fn changes(before: Files, after: Files) -> List<Text> {
  var steps = before.keys().filter(path => not after.has(path)).map(path => "remove {path}")
  for path, contents in after {
    if not before.has(path) {
      steps.push("add {path}")
    } else if before[path] != contents {
      steps.push("replace {path}")
    }
  }

  steps.sorted()
}

// A leftover that a publication has kept is shown with its hold, or with something that uses it.
fn expect_reasons_for_leftovers() {
  lines = lines_of("owners site")
  for at, line in lines {
    if line.contains(": left by ") and not line.ends_with(", but edited by hand") {
      expect line.contains(", held until ") or (lines.get(at + 1) else "").starts_with("  used by ")
    }
  }
}

// The machine's clock runs on during each command, but the model's doesn't.
fn reset_clock(expected: Model) { set_clock(Moment.from_seconds(expected.now)) }

fn expect_same_trace(expected: Model) {
  reset_clock(expected)
  asked = List.filled_by(Sim.below(3), _ => sim.one_of(paths))
  result = run_command("owners site {asked.join(" ")}")
  expect result.stdout.lines().map(line => "{line}") == expected.trace(asked)
  expect result.stderr.contains("didn't finish") == expected.is_unfinished()
  expect result.exit_code == if asked.all(path => expected.knows(path)) { 0 } else { 1 }
}

data Publication {
  builder: Text,
  outputs: Files,
  command: Text,
  allows_missing: Bool = false,
  grace: Int,
}

// Writes a random build. It's synced, but the site isn't.
fn random_publication(site: Model, build: Str) -> Publication {
  builder = sim.one_of(builders)
  outputs = random_outputs(site.tree.files, site.outputs.get(builder) else Files())

  // Time passes in whole minutes, so no hold runs out during a command.
  grace = if one_in(2) { 0 } else { sim.one_of([0, 30, 90, 270]) }
  grace_option = if grace == 0 and one_in(2) { "" } else { " --grace {grace}" }
  if outputs.is_empty() and one_in(2) {
    return Publication { builder, outputs, command: "withdraw site {builder}{grace_option}", grace }
  }

  write_build("builds/{build}", outputs.map((path, contents) => (path[..], contents[..])))
  main_host().run_function(() => {
    io.make_folders("builds/{build}")
    io.sync_tree("builds/{build}")
    io.sync_all(["builds/{build}.refs", "builds", "."])
  })

  allows_missing = one_in(2)
  option = if allows_missing { " --allow-missing" } else { "" }
  command = publish_command(builder, "builds/{build}") + option + grace_option
  Publication { builder, outputs, command, allows_missing, grace }
}

fn publish_to_both(edit expected: Model, publication: Publication) {
  Publication { builder, outputs, command, allows_missing, grace } = publication
  before = copy expected
  files = all_files()
  reset_clock(expected)
  preview = run_command("{command} --dry-run")
  expect all_files() == files and site_tree() == before.tree

  result = run_command(command)
  expect result == preview
  expect result.exit_code
    == if expected.publish(builder, outputs, allows_missing, grace) { 0 } else { 1 }
  if result.exit_code == 1 { expect all_files() == files }

  lines = result.stdout.lines().map(line => "{line}")
  steps = lines.filter(line => not line.starts_with("hold "))
  expect steps.sorted() == changes(before.tree.files, expected.tree.files)
  expect_safe_order(steps, before.live(), expected.live())
  if result.exit_code != 0 { return }
  expect lines == steps + expected.just_held.map(path => "hold {path}")
  expect result.stderr.lines().size == before.missing_loads(outputs).size
  expect_reasons_for_leftovers()

  // People only write between runs here, so whatever a crash has left is cleared, and not rescued.
  expect main_host().run_function(() => io.list_names("site/.sitepub")) == ["ledger.json"]
}

fn saved_ledger() -> Text { read_file("site/.sitepub/ledger.json") else "" }

// Kills a publication at about any point after it has read the site.
fn kill_partway(command: Str) {
  operations_before = sim.file_operations()
  steps =
    run_command("{command} --dry-run").stdout.lines().count(line => not line.starts_with("hold "))
  reading = sim.file_operations() - operations_before
  run_and_kill(command, at: reading + Sim.below(100 + 40 * steps))
}

// The site since it was last synced, as it began and as each publication meant to leave it. A power
// cut may bring back any ledger of that time, so each is kept with the model of what it knows.
data Unsynced {
  start: Model,
  goals: List<Model> = [],
  ledgers: Map<Text, Model>,
  allowed_missing: Set<(Text, Text)> = Set(),
  unseen: Model? = none,  // for the interim ledger of a run that went on to save its final one
}

// Each file is whole, is of a version that it has had or was to have, and has what it refers to.
fn expect_working_site(now: Model, unsynced: Unsynced) {
  versions = [unsynced.start] + unsynced.goals
  for path in paths {
    expect versions.any(version => version.tree.files.get(path) == now.tree.files.get(path))
  }

  // Nothing of a person's has gone, and nothing of a builder's is taken for a person's.
  expect now.persons_paths() == unsynced.start.persons_paths()
  expect now.tree.links == unsynced.start.tree.links

  at_start = unsynced.start.tree.files
  for path, contents in now.live() {
    for ref in refs_in(contents) {
      was_broken = at_start.get(path) == now.tree.files[path] and not at_start.has(ref)
      is_circle = versions.any(version => closure(version.live(), [ref]).has(path))
      expect now.tree.files.has(ref)
        or was_broken
        or is_circle
        or unsynced.allowed_missing.has((path, ref))
    }
  }
}

// The model can't tell how far a publication got. So it's shown the files, and whether the ledger
// was saved, and has to work out the rest.
fn crash_in_both(edit expected: Model, edit unsynced: Unsynced, publication: Publication) {
  var goal = copy expected
  is_accepted = goal.publish(
    publication.builder, publication.outputs, publication.allows_missing, publication.grace,
  )
  if is_accepted {
    unsynced.goals.push(goal)
    unsynced.allowed_missing.add_all(expected.missing_loads(publication.outputs))
  }

  reset_clock(expected)
  kill_partway(publication.command)

  ledger = saved_ledger()
  is_new = not unsynced.ledgers.has(ledger)
  is_finished = run_command("owners site").stderr.is_empty()
  expect is_accepted or not is_new
  if is_finished and site_tree() != expected.tree {
    unsynced.unseen = expected.begun(publication.builder, goal)
  }

  if is_new {
    unsynced.ledgers[ledger] = if is_finished {
      goal
    } else {
      expected.begun(publication.builder, goal)
    }
  }

  if one_in(2) { cut_power() }
  if is_new and is_finished and saved_ledger() == ledger { expect site_tree() == goal.tree }

  known = unsynced.ledgers.get_or_insert_by(saved_ledger(), () => {
    unsynced.unseen else panic("nobody saved this ledger")
  })

  expected = known.with_tree(site_tree())
  expect_working_site(expected, unsynced)
  expect_same_trace(expected)
}

// Interrupts a publication, and then perhaps the runs that come next, with nothing synced between
// them. Those are its own, or other builders'.
fn crash_repeatedly(edit expected: Model, build: Str) {
  main_host().run_function(() => io.sync_tree("site"))
  var unsynced = Unsynced { start: expected, ledgers: Map.of_pairs([(saved_ledger(), expected)]) }
  first = random_publication(expected, build)
  crash_in_both(edit expected, edit unsynced, first)
  goal = unsynced.goals.first() else return

  is_retried = one_in(2)
  for crash in 0..Sim.below(3) {
    next = if is_retried { first } else { random_publication(expected, "{build}.{crash}") }
    crash_in_both(edit expected, edit unsynced, next)
  }

  if is_retried {
    publish_to_both(edit expected, first)
    cut_power()
    expect site_tree() == goal.tree and not expected.is_unfinished()
  }
}

// What a person writes may happen to be what a builder has published there, or will.
fn change_by_hand(edit expected: Model) {
  choice = Sim.below(13)
  path = sim.one_of(match choice {
    0..5 => paths
    10.. => pages
    else => expected.tree.paths() + ["a"]
  })

  place = system.any_path("site/{path}")
  match choice {
    0 => if expected.make_folder_by_hand(path) {
      main_host().run_function(() => io.make_folders(place))
    }
    1 => if expected.link_by_hand(path) {
      target: Path = if one_in(2) { "/here/elsewhere" } else { "/here/elsewhere/x" }
      main_host().run_function(() => {
        io.make_folders(system.any_path("site/{path}".cut_last('/').0))
        file_details.make_symlink(target, place)
      })
    }
    2..=4 | 10.. => {
      contents = sim.one_of(["hand", "0", "1"]) + random_loads(path, expected.tree.paths() + paths)
      if expected.write_by_hand(path, contents) { write_file("site/{path}", contents) }
    }
    else => if expected.delete_by_hand(path) {
      main_host().run_function(() => io.remove_tree(place))
    }
  }
}

fn play(has_crashes: Bool) {
  write_file("elsewhere/x", "0")  // Links lead here.
  main_host().run_function(() => io.sync_tree("."))
  var expected = Model.new()
  for turn in 0..40 {
    if one_in(3) { expected.wait(60) }
    if one_in(3) {
      change_by_hand(edit expected)
    } else if has_crashes and one_in(2) {
      crash_repeatedly(edit expected, "{turn}")
    } else {
      publish_to_both(edit expected, random_publication(expected, "{turn}"))
    }

    expect site_tree() == expected.tree
    expect_same_trace(expected)
  }

  expect read_file("elsewhere/x") == "0"
  expect main_host().run_function(() => io.list_names("elsewhere")) == ["x"]
}

test "a long history of builders and people agrees with a plain model" (_run: u64) with scenarios {
  set_time_limit(120s)
  with_site([], () => play(has_crashes: false))
}

test "a history with kills and power cuts, even during recovery, agrees with a plain model" (
  _run: u64,
) with scenarios {
  set_time_limit(120s)
  with_site([], () => play(has_crashes: true))
}
