// Puts a plan's changes in an order that keeps the site working all the way through.
import ./paths { SitePath, folders_above }
import ./plan { Plan }
import ./state { State }

pub type Action = make_folder | add | replace

pub data Step { action: Action, path: SitePath }

// Steps that may reach the disk in any order. Each wave is synced before the next begins.
pub type Wave = List<Step>

fn new_folders(state: State, plan: Plan) -> Wave {
  Set.of(plan.writes.flat_map(path => folders_above(path)))
    .filter(folder => state.disk.at(folder) is not :folder)
    .map(path => Step { action: :make_folder, path })
}

fn write_step(state: State, path: SitePath) -> Step {
  Step { action: if state.disk.at(path) is :file(_) { :replace } else { :add }, path }
}

pub fn waves(state: State, plan: Plan) -> List<Wave> {
  [new_folders(state, plan), plan.writes.map(path => write_step(state, path))]
}
