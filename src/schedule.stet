// Puts a plan's changes in an order that keeps the site working all the way through.
import ./paths { SitePath }
import ./plan { Plan }
import ./state { State }

pub type Action = make_folder | add | replace | remove | remove_folder

pub data Step { action: Action, path: SitePath }

// Steps that may reach the disk in any order. Each wave is synced before the next begins.
pub type Wave = List<Step>

fn wave_of(action: Action, paths: [SitePath]) -> Wave { paths.map(path => Step { action, path }) }

fn write_step(state: State, path: SitePath) -> Step {
  Step { action: if state.disk.has_file(path) { :replace } else { :add }, path }
}

pub fn waves(state: State, plan: Plan) -> List<Wave> {
  [
    wave_of(:make_folder, plan.new_folders),
    plan.writes.map(path => write_step(state, path)),
    wave_of(:remove, plan.removals),
    wave_of(:remove_folder, plan.emptied_folders.reversed()),
  ]
}
