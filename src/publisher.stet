// One publication, from taking the lock to saving the ledger.
import io
import ./plan
import ./schedule { Step }
import ./site
import ./submission { Submission }

// A failure that came after the site had begun to change.
pub data Interrupted { cause: io.Error }

// Returns the steps that `publish` would take.
pub fn preview(site_path: Path, submission: Submission) -> List<Step> {
  state = site.open_to_read(site_path).state_to_publish(submission)
  schedule.waves(state, plan.decide(state, submission)).flat_map(wave => wave)
}

// Returns the steps that it took. `build` is none only if there are no outputs.
pub fn publish(site_path: Path, submission: Submission, build: read io.Folder?) -> List<Step> {
  target = site.open_to_edit(site_path)
  state = target.state_to_publish(submission)
  decided = plan.decide(state, submission)
  waves = schedule.waves(state, decided)

  target.sync_unfinished(state)
  target.stage(build, submission, decided.writes) catch e {
    target.clear_staging()
    fail e
  }

  {
    if waves.any(wave => not wave.is_empty()) {
      target.save_ledger(decided.interim_ledger(state.ledger, submission))
    }

    for wave in waves { target.apply(state, submission, wave) }
    target.save_ledger(decided.ledger)
    target.clear_staging()
  } catch cause {
    fail Interrupted { cause }
  }

  waves.flat_map(wave => wave)
}
