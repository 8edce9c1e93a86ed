// The command line, the messages and the exit codes.
import cli
import io
import printf
import ./build_folder { Build, BuildChanged }
import ./conflicts { Refused }
import ./ledger { Builder }
import ./messages { complain }
import ./paths { SitePath }
import ./publisher { Interrupted, Outcome }
import ./rescue
import ./site { DamagedLedger }
import ./submission { Grace, Invalid, Submission }
import ./trace

// Lets several builders publish into one folder.
type Command =
  // make the files in BUILD this builder's whole part of SITE
  | publish(site: cli.File, builder: Builder, build: cli.File, PublishOptions)
  // give up all of this builder's files
  | withdraw(site: cli.File, builder: Builder, WithdrawOptions)
  // say who owns and uses the files at or below these paths, or all that were published
  | owners(site: cli.File, paths: List<SitePath>)

data PublishOptions {
  refs: cli.FileOrDash?,  // JSON that lists more paths that each file refers to
  allow_missing: Bool,    // only warn if a page or a stylesheet loads a file that isn't there
  grace: Grace = 0,       // hold old assets for this long, in place of removing them
  dry_run: Bool,          // say what would change, and change nothing
}

data WithdrawOptions {
  grace: Grace = 0,  // hold old assets for this long, in place of removing them
  dry_run: Bool,     // say what would change, and change nothing
}

Command is cli.Cli
WithdrawOptions is cli.Cli { grace as "--grace SECONDS", dry_run as "-n --dry-run" }

PublishOptions is cli.Cli {
  refs as "-r --refs FILE", grace as "--grace SECONDS", dry_run as "-n --dry-run"
}

claim never uses files except [files.read, site.open_to_read, publisher.publish]

const exit_refused = 1
const exit_not_found = 1
const exit_not_started = 2
const exit_interrupted = 3

// A file's name may hold anything, so it mustn't be able to add a line or drive the terminal.
fn print(line: Str) { Console.print(printf.replace_control_chars(line)) }

fn stop(exit_code: u8, message: Str) -> u8 {
  complain(message)
  exit_code
}

fn print_outcome(outcome: Outcome) {
  for step in outcome.steps {
    match step.action {
      :add | :replace | :remove => print("{step.action.name} {step.path}")
      :make_folder | :remove_folder => {}
    }
  }

  for path in outcome.held { print("hold {path}") }
}

fn submit(site_path: Path, submitted: Submission, build: read Build?, dry_run: Bool) {
  claim if dry_run { publisher.publish never called }

  outcome = if dry_run {
    publisher.preview(site_path, submitted, build)
  } else {
    publisher.publish(site_path, submitted, build)
  }

  print_outcome(outcome)
}

fn publish(site_path: Path, builder: Builder, build_path: Path, options: PublishOptions) {
  if io.is_within(build_path, site_path) or io.is_within(site_path, build_path) {
    fail Invalid { message: "the build and the site must be separate folders" }
  }

  build = Build.open(build_path)
  var submitted = submission.read(builder, build)
  submitted.allows_missing = options.allow_missing
  submitted.grace = options.grace
  if options.refs is some(refs) {
    submitted.declare_refs(io.reader_or_stdin(refs.path()).read_all())
  }

  submit(site_path, submitted, build, options.dry_run)
}

data NotFound { paths: List<SitePath> }

fn print_owners(site_path: Path, asked: [SitePath]) {
  state = site.open_to_read(site_path).state_to_trace(Set.of(asked))
  for line in trace.report(state, Set.of(asked)) { print(line) }
  if state.ledger.unfinished is some(unfinished) {
    complain("the latest publication, by {unfinished.builder}, didn't finish")
  }

  unknown = asked.filter(path => not trace.is_known(state, path))
  if not unknown.is_empty() { fail NotFound { paths: unknown } }
}

fn run(command: Command) {
  match command {
    :publish(site_folder, builder, build, options) =>
      publish(site_folder.path(), builder, build.path(), options)
    :withdraw(site_folder, builder, options) => submit(
      site_folder.path(),
      Submission { builder, grace: options.grace },
      none,
      options.dry_run,
    )
    :owners(site_folder, asked) => print_owners(site_folder.path(), asked)
  }

  match command {
    :publish(site_folder, _, _, _) | :withdraw(site_folder, _, _) | :owners(site_folder, _) =>
      rescue.remind(site_folder.path())
  }
}

fn main() -> u8 {
  command = cli.read<Command>("sitepub") catch e { return cli.report(e) }
  run(command) catch failure {
    return match failure {
      Refused(refused) => {
        for conflict in refused.conflicts { complain(conflict.text()) }
        stop(exit_refused, "refused, so nothing was changed")
      }
      NotFound(e) => stop(exit_not_found, "not in the site: {e.paths.join(", ")}")
      Invalid(invalid) => stop(exit_not_started, invalid.message)
      BuildChanged(build) => stop(
        exit_not_started,
        "{build.name}: the build changed after it was read, so nothing was done",
      )
      DamagedLedger(damaged) => stop(exit_not_started, damaged.message)
      io.Error(e) => stop(exit_not_started, e.unquoted())
      Interrupted(e) =>
        stop(exit_interrupted, "{e.cause.unquoted()}. Run the command again to finish")
    }
  }

  0
}
