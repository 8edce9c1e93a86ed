// Puts a plan's changes in an order that keeps the site working all the way through.
import ./ledger { Ledger }
import ./paths { SitePath }
import ./plan { Plan }
import ./ranks { ranks_of }
import ./state { State }

pub type Action = make_folder | add | replace | remove | remove_folder

pub data Step { action: Action, path: SitePath }

// Steps that may reach the disk in any order. Each wave is synced before the next begins.
pub type Wave = List<Step>

// Only these two actions can destroy a file.
spec fn is_planned(state: State, plan: Plan, step: Step) -> Bool {
  match step.action {
    :replace => plan.writes.has(step.path) and state.disk.has_file(step.path)
    :remove => plan.removals.has(step.path)
    :make_folder | :add | :remove_folder => true
  }
}

fn wave_of(action: Action, paths: [SitePath]) -> Wave {
  claim every step in result { step.action == action and paths.has(step.path) }

  paths.map(path => Step { action, path })
}

// Assets come before the pages that use them. Within a rank, new files come first, so that even in
// a circle of links, a page that's already live never points at one that's missing.
fn write_waves(state: State, writes: [SitePath], after: Ledger) -> List<Wave> {
  claim every wave in result {
    every step in wave {
      writes.has(step.path)
        and (step.action is :add or step.action is :replace and state.disk.has_file(step.path))
    }
  }

  // A file that was deleted by hand leads nowhere, and mustn't seem to close a circle.
  written = Set.of(writes)
  present = after.files.filter((path, _) => written.has(path) or state.disk.has_file(path))
  ranks = ranks_of(written, Ledger { files: present })
  writes
    .sorted_by(path => (ranks[path], state.disk.has_file(path)))
    .chunks_by(path => (ranks[path], state.disk.has_file(path)))
    .map(paths => wave_of(if state.disk.has_file(paths[0]) { :replace } else { :add }, paths))
}

// Pages go before the assets that they use.
fn removal_waves(state: State, removals: [SitePath]) -> List<Wave> {
  claim every wave in result {
    every step in wave { step.action is :remove and removals.has(step.path) }
  }

  // No file that stays refers to these any longer, so only their own references count.
  removed = Set.of(removals)
  ranks =
    ranks_of(removed, Ledger { files: state.ledger.files.filter((path, _) => removed.has(path)) })
  removals
    .sorted_by(path => -ranks[path])
    .chunks_by(path => ranks[path])
    .map(paths => wave_of(:remove, paths))
}

// Returns the removals that come before the writes, or those that come after.
fn clearing_waves(state: State, plan: Plan, is_early: Bool) -> List<Wave> {
  claim every wave in result {
    every step in wave { is_planned(state, plan, step) }
  }

  files = plan.removals.keys().filter(path => plan.early.has(path) == is_early)
  folders = plan.emptied_folders.filter(path => plan.early.has(path) == is_early)
  removal_waves(state, files) + [wave_of(:remove_folder, folders.reversed())]
}

pub fn waves(state: State, plan: Plan) -> List<Wave> {
  claim every wave in result {
    every step in wave { is_planned(state, plan, step) }
  }

  clearing_waves(state, plan, is_early: true)
    + [wave_of(:make_folder, plan.new_folders)]
    + write_waves(state, plan.writes, plan.ledger)
    + clearing_waves(state, plan, is_early: false)
}
