// Puts a plan's changes in an order that keeps the site working all the way through.
import ./ledger { graph_of }
import ./outlook
import ./paths { SitePath }
import ./plan { Plan }
import ./ranks { leads_to, ranks_of }
import ./ref_graph { RefGraph }
import ./rules { is_file }
import ./state { State }

pub type Action = make_folder | add | replace | remove | remove_folder

pub data Step { action: Action, path: SitePath }

// Steps that may reach the disk in any order. Each wave is synced before the next begins.
pub type Wave = List<Step>

// A step that can destroy something is one that the plan asks for.
spec fn is_planned(state: State, plan: Plan, step: Step) -> Bool {
  match step.action {
    :replace => plan.writes.has(step.path) and state.disk.has_file(step.path)
    :remove => plan.removals.has(step.path)
    :remove_folder => plan.emptied_folders.has(step.path)
    :make_folder | :add => true
  }
}

// The files that a plan adds, or those that it replaces.
fn written(state: State, plan: Plan, is_new: Bool) -> RefGraph {
  claim every path, refs in result.refs {
    plan.ledger.refs_of(path) == refs and plan.writes.has(path) and is_file(state, path) != is_new
  }

  claim every path in plan.writes {
    if is_file(state, path) != is_new { result.refs_of(path) == plan.ledger.refs_of(path) }
  }

  graph_of(
    plan.ledger.files,
    Set.of(plan.writes).filter(path => state.disk.has_file(path) != is_new),
  )
}

// The files that a plan removes. No file that stays refers to them any longer, so only their own
// references count.
fn going(state: State, plan: Plan) -> RefGraph {
  claim every path, refs in result.refs { state.refs_of(path) == refs and plan.removals.has(path) }

  claim every path in plan.removals { result.refs_of(path) == state.refs_of(path) }

  RefGraph { refs: Map.of(plan.removals.keys(), path => (path, state.refs_of(path))) }
}

// Whether `first` may reach the disk before `second` does. A page isn't installed before its asset,
// and an asset doesn't go before its page has gone or changed, unless they're in a circle of files
// that are all added, all replaced or all removed. In any other circle, a new page may start out
// with its asset's old contents, but not without it.
pub spec fn may_precede(state: State, plan: Plan, first: Step, second: Step) -> Bool {
  opaque
  if first.action is :add | :replace
      and second.action is :add | :replace
      and plan.ledger.refs_of(first.path).has(second.path) {
    if first.action == second.action {
      leads_to(written(state, plan, is_new: first.action is :add), second.path, first.path)
    } else {
      first.action is :add and leads_to(outlook.live(state, plan), second.path, first.path)
    }
  } else if first.action is :remove
      and second.action is :remove | :replace
      and state.refs_of(second.path).has(first.path) {
    second.action is :remove and leads_to(going(state, plan), first.path, second.path)
  } else {
    true
  }
}

// The steps of one wave come in either order, so each may have to precede the others.
pub spec fn is_safe_order(state: State, plan: Plan, waves: [Wave]) -> Bool {
  every j, later in waves {
    every i in 0..=j {
      every first in waves[i] {
        every second in later { may_precede(state, plan, first, second) }
      }
    }
  }
}

spec fn has_step(waves: [Wave], action: Action, path: SitePath) -> Bool {
  any wave in waves {
    any step in wave { step.action == action and step.path == path }
  }
}

// No write or removal is left out.
pub spec fn is_complete(plan: Plan, waves: [Wave]) -> Bool {
  (every path in plan.writes {
    has_step(waves, :add, path) or has_step(waves, :replace, path)
  }) and every path in plan.removals { has_step(waves, :remove, path) }
}

fn wave_of(action: Action, paths: [SitePath]) -> Wave {
  claim every step in result { step.action == action and paths.has(step.path) }

  paths.map(path => Step { action, path })
}

// When a step is taken. The second number only orders the steps that tie on the first.
type Turn = (Int, Int)

spec fn is_by_turn(turns: Map<Step, Turn>, waves: [Wave]) -> Bool {
  every j, later in waves {
    every i in 0..=j {
      every first in waves[i] {
        every second in later {
          turns.get(first) is some(a) and turns.get(second) is some(b) and a <= b
        }
      }
    }
  }
}

// Returns a wave for each turn, lowest first.
fn in_turns(turns: Map<Step, Turn>) -> List<Wave> {
  claim every wave in result {
    every step in wave { turns.has(step) }
  }

  claim every step, _ in turns {
    any wave in result { wave.has(step) }
  }

  claim is_by_turn(turns, result)

  var by_turn = Map<Turn, Wave>()
  for step, turn in turns {
    invariant every number, wave in by_turn {
      every done in wave { turns.get(done) == number }
    }

    invariant every done, number in turns {
      _rest.has(done) or (by_turn.get(number) is some(wave) and wave.has(done))
    }

    by_turn.get_or_insert(turn, []).push(step)
  }

  numbers = by_turn.keys().sorted()
  found = numbers.map(number => by_turn[number])
  prove every at, wave in found {
    every step in wave { turns.get(step) == numbers[at] }
  }

  found
}

// Assets come before the pages that use them. Within a rank, new files come first, so that even in
// a circle of links, a page that's already live never points at one that's missing.
// That breaks many circles, so the new files are then ranked among themselves, as are the replaced.
fn write_waves(state: State, plan: Plan) -> List<Wave> {
  claim every wave in result {
    every step in wave {
      plan.writes.has(step.path)
        and (step.action is :add or step.action is :replace and state.disk.has_file(step.path))
    }
  }

  claim every path in plan.writes {
    has_step(result, :add, path) or has_step(result, :replace, path)
  }

  claim is_safe_order(state, plan, result)

  ranks = ranks_of(Set.of(plan.writes), outlook.live(state, plan))
  (added, replaced) = (written(state, plan, is_new: true), written(state, plan, is_new: false))
  added_ranks = ranks_of(Set.of(added.refs.keys()), added)
  replaced_ranks = ranks_of(Set.of(replaced.refs.keys()), replaced)
  var turns = Map<Step, Turn>()
  for at, path in plan.writes {
    invariant every step, turn in turns {
      plan.writes.has(step.path)
        and ranks.get(step.path) is some(rank)
        and if state.disk.has_file(step.path) {
          step.action is :replace
            and turn.0 == 2 * rank + 1
            and replaced_ranks.get(step.path) == turn.1
        } else {
          step.action is :add and turn.0 == 2 * rank and added_ranks.get(step.path) == turn.1
        }
    }

    invariant every done in plan.writes[..at] {
      turns.has(Step { action: :add, path: done })
        or turns.has(Step { action: :replace, path: done })
    }

    if state.disk.has_file(path) {
      turns[Step { action: :replace, path }] = (2 * ranks[path] + 1, replaced_ranks[path])
    } else {
      turns[Step { action: :add, path }] = (2 * ranks[path], added_ranks[path])
    }
  }

  prove every first, a in turns {
    every second, b in turns {
      if a <= b { may_precede(state, plan, first, second) }
    }
  }

  ordered = in_turns(turns)
  proof safe_by_turns(state, plan, turns, ordered)
  ordered
}

// Returns the removals that come before the writes, or those that come after. Pages go before the
// assets that they use.
fn removal_waves(state: State, plan: Plan, is_early: Bool) -> List<Wave> {
  claim every wave in result {
    every step in wave {
      step.action is :remove
        and plan.removals.has(step.path)
        and plan.early.has(step.path) == is_early
    }
  }

  claim every path in plan.removals {
    if plan.early.has(path) == is_early { has_step(result, :remove, path) }
  }

  claim is_safe_order(state, plan, result)

  files = plan.removals.filter(path => plan.early.has(path) == is_early)
  prove every path in files { plan.removals.has(path) and plan.early.has(path) == is_early }
  ranks = ranks_of(files, going(state, plan))
  var turns = Map<Step, Turn>()
  for path in files {
    invariant every step, turn in turns {
      step.action is :remove
        and files.has(step.path)
        and ranks.get(step.path) is some(rank)
        and turn == (-rank, 0)
    }

    invariant every done in files {
      _rest.has(done) or turns.has(Step { action: :remove, path: done })
    }

    turns[Step { action: :remove, path }] = (-ranks[path], 0)
  }

  prove every first, a in turns {
    every second, b in turns {
      if a <= b { may_precede(state, plan, first, second) }
    }
  }

  ordered = in_turns(turns)
  proof safe_by_turns(state, plan, turns, ordered)
  ordered
}

fn emptying_wave(plan: Plan, is_early: Bool) -> Wave {
  wave_of(
    :remove_folder,
    plan.emptied_folders.filter(path => plan.early.has(path) == is_early).reversed(),
  )
}

// What the order takes from `decide`.
pub spec fn can_be_ordered(state: State, plan: Plan) -> Bool {
  (every path in plan.removals { is_file(state, path) and not plan.writes.has(path) })
    and (every user, record in state.ledger.files {
      if is_file(state, user) and any ref in record.refs { plan.goes_early(ref) } {
        plan.goes_early(user)
      }
    })
    and every user, refs in state.loads().refs {
      if any ref in refs { plan.goes_early(ref) } { plan.goes_early(user) }
    }
}

proof fn safe_by_turns(state: State, plan: Plan, turns: Map<Step, Turn>, waves: [Wave]) {
  require is_by_turn(turns, waves)
  require every first, a in turns {
    every second, b in turns {
      if a <= b { may_precede(state, plan, first, second) }
    }
  }

  claim is_safe_order(state, plan, waves)
}

proof fn safe_in_sequence(state: State, plan: Plan, earlier: [Wave], later: [Wave]) {
  require is_safe_order(state, plan, earlier), is_safe_order(state, plan, later)
  require every a in earlier {
    every b in later {
      every first in a {
        every second in b { may_precede(state, plan, first, second) }
      }
    }
  }

  claim is_safe_order(state, plan, earlier + later)
}

pub fn waves(state: State, plan: Plan) -> List<Wave> {
  claim every wave in result {
    every step in wave { is_planned(state, plan, step) }
  }

  claim is_complete(plan, result)
  claim if can_be_ordered(state, plan) { is_safe_order(state, plan, result) }

  early = removal_waves(state, plan, is_early: true)
  folders: List<Wave> = [
    emptying_wave(plan, is_early: true),
    wave_of(:make_folder, plan.new_folders),
  ]
  writes = write_waves(state, plan)
  late = removal_waves(state, plan, is_early: false)
  last: List<Wave> = [emptying_wave(plan, is_early: false)]
  prove if can_be_ordered(state, plan) {
    is_safe_order(state, plan, early + folders + writes + late + last)
  } by {
    safe_in_sequence(state, plan, early, folders)
    safe_in_sequence(state, plan, early + folders, writes)
    safe_in_sequence(state, plan, early + folders + writes, late)
    safe_in_sequence(state, plan, early + folders + writes + late, last)
  }

  early + folders + writes + late + last
}
