// Runs commands on the simulated machine, and looks at its site.
import file_details
import io
import json
import sim
import system
import server/scenarios {
  HostProcess, main_host, move_clock, read_file, run_command, start_command, write_file,
}
import ./model { Files, Tree, declared_in }

// Runs a command that has to succeed, and returns the lines that it printed.
pub fn lines_of(command: Str) -> List<Text> {
  result = run_command(command)
  expect (result.exit_code, result.stderr) == (0, "")
  result.stdout.lines().map(line => "{line}")
}

pub fn all_files() -> Map<Text, List<u8>> { main_host().edit_disk(disk => copy disk.files) }

// Runs a command that has to fail with this exit code and this first line, and change no file.
pub fn expect_failure(command: Str, exit_code: Int, message: Str) {
  before = all_files()
  result = run_command(command)
  expect (result.exit_code, result.stdout) == (exit_code, "")
  expect result.stderr.cut('\n').0 == "sitepub: {message}"
  expect all_files() == before
}

// Writes a build and its declared references, which are the plain words after a file's first.
pub fn write_build(name: Str, files: [(Str, Str)]) {
  for (path, contents) in files { write_file("{name}/{path}", contents) }
  refs = Map.of(files, ((path, contents)) => ("{path}", declared_in(contents)))
  write_file("{name}.refs", json.encode(refs))
}

pub fn publish_command(builder: Str, build: Str) -> Text {
  "publish site {builder} {build} --refs {build}.refs"
}

// All that's in the site, but for the publisher's own folder.
pub fn site_tree() -> Tree {
  var tree = Tree {}
  entries = main_host().run_function(() => {
    io.Folder.open_to_read("site").walk(enter: name => name != ".sitepub")
  })

  for entry in entries {
    match entry.stat.kind {
      :file => tree.files[entry.name] = read_file("site/{entry.name}") else panic("it was listed")
      :folder => if entry.name != ".sitepub" { tree.folders.add(entry.name) }
      else => tree.links.add(entry.name)
    }
  }

  tree
}

// What a visitor can fetch.
pub fn site_files() -> Files { site_tree().files }

// Sets the mode of a file or a folder in the site.
pub fn set_mode(path: Str, mode: Int) {
  main_host().run_function(() => file_details.chmod(system.any_path("site/{path}"), mode))
}

pub fn make_unreadable(path: Str) { set_mode(path, 0) }

// Sets the machine's clock, which then runs on.
pub fn set_clock(to: Moment) { move_clock(to - main_host().run_function(() => Clock.now())) }

// No command in these tests has this many file operations.
pub const more_than_enough = 400

// Kills a command just before this one of its file operations, unless it has ended by then.
pub fn run_and_kill(command: Str, at: Int) -> ignorable Bool {
  (_, kill) =
    sim.pause_at_file_operation(at, 1m, () => run_command(command), task => sim.kill(task))
  kill is not none
}

// Loses some or all of what wasn't synced.
pub fn cut_power() {
  seed = Sim.below(20)
  main_host().edit_disk(disk => disk.restart(seed))
}

// Kills a command as soon as this is true, which has to be before it ends.
pub fn kill_when(command: Str, is_time: fn() -> Bool) {
  process = start_command(command)
  while not is_time() {
    expect process.exit_code() is none
    sim.sleep(10us)
  }

  kill_now(process)
}

// Kills a command as soon as it has changed this file in the site, so before that's been synced.
pub fn kill_when_changed(command: Str, path: Str, site: Str = "site") {
  before = read_file("{site}/{path}")
  kill_when(command, () => read_file("{site}/{path}") != before)
}

// Starts a command, and makes a person's change just before this one of its file operations. If the
// command then takes that change out of the site, this returns the process at that very moment.
pub fn run_until_displaced(
  command: Str,
  at: Int,
  change: concurrent fn(),
  is_in_site: concurrent fn() -> Bool,
) -> HostProcess? {
  (process, _) = sim.pause_at_file_operation(
    at,
    1m,
    () => {
      started = start_command(command)
      while started.exit_code() is none and (read_file("changed") is none or is_in_site()) {
        sim.sleep(10us)
      }

      started
    },
    _ => {
      change()
      write_file("changed", "")
    },
  )

  if process.exit_code() is none { process } else { none }
}

pub fn kill_now(process: HostProcess) {
  process.signal(:kill)
  expect process.wait_for_exit(1s) != 0
}
