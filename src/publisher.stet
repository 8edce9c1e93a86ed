// One publication, from taking the lock to saving the ledger.
import io
import ./build_folder { Build }
import ./conflicts
import ./journal { Journal }
import ./messages { complain }
import ./paths { SitePath }
import ./plan { Plan }
import ./rules { is_only_ours, is_unreferenced, stays_held, stays_loaded }
import ./saved_ledgers { is_final }
import ./schedule { Step, can_be_ordered, is_complete, is_safe_order }
import ./site { Site }
import ./state { State }
import ./submission { Submission }

// A failure that came after the site had begun to change.
pub data Interrupted { cause: io.Error }

// The steps that a publication took, in order, and the files that it held.
pub data Outcome { steps: List<Step>, held: List<SitePath> }

fn warn_of_missing(state: State, submission: Submission) {
  for missing in conflicts.missing_found_refs(state, submission) {
    complain("warning: {missing.text()}")
  }
}

// Fails if the build is no longer what was submitted. After a wait its times aren't trusted, since
// a write through a mapping may not move them, and a file server has a clock of its own.
fn confirm_build(target: Site, submission: Submission, build: read Build?) -> Build? {
  (try build).reopen(
    name => submission.outputs.get(try SitePath.of(name))?.digest,
    is_thorough: target.has_waited,
  )
}

// Returns what `publish` would do.
pub fn preview(site_path: Path, submission: Submission, build: read Build?) -> Outcome {
  claim before confirm_build(_, _, _) { site.open_to_read returned _ }
  claim before plan.decide(_, _) { confirm_build returned _ }

  target = site.open_to_read(site_path)
  _ = confirm_build(target, submission, build)
  state = target.state_to_publish(submission)
  decided = plan.decide(state, submission)
  warn_of_missing(state, submission)
  Outcome { steps: schedule.waves(state, decided).flat_map(wave => wave), held: decided.held }
}

// `build` is none only if there are no outputs.
pub fn publish(site_path: Path, submission: Submission, build: read Build?) -> Outcome {
  // Every file that's replaced or removed is nobody else's, and no removed one is still referred
  // to.
  claim before Site.apply(_, found, _, wave) {
    every step in wave {
      if step.action is :replace | :remove { is_only_ours(found, submission.builder, step.path) }
    }
  }

  claim before Site.apply(_, _, _, wave) {
    last plan.decide returned decided and every step in wave {
      if step.action is :remove { is_unreferenced(decided.ledger, step.path) }
    }
  }

  // The whole site is searched before a file is removed, and no page that stays was seen to load
  // it.
  claim before Site.apply(_, found, _, wave) {
    last plan.decide returned decided and every step in wave {
      if step.action is :remove {
        found.disk.pages.is_whole
          and not stays_loaded(found, decided.writes, decided.removals, step.path)
      }
    }
  }

  // No file is replaced or removed while it's held.
  claim before Site.apply(_, found, _, wave) {
    every step in wave {
      if step.action is :replace | :remove { not stays_held(found, submission, step.path) }
    }
  }

  // A refusal comes before any change.
  claim never uses files except [files.read, site.open_to_edit, carry_out]
  claim before carry_out(_, _, _, _, _) { plan.decide returned _ }

  // Nothing is decided until the build has been checked again, under the lock.
  claim before confirm_build(_, _, _) { site.open_to_edit returned _ }
  claim before plan.decide(_, _) { confirm_build returned _ }

  target = site.open_to_edit(site_path)
  source = confirm_build(target, submission, build)
  state = target.state_to_publish(submission)
  decided = plan.decide(state, submission)
  prove every path in decided.writes {
    if state.disk.has_file(path) { is_only_ours(state, submission.builder, path) }
  }

  warn_of_missing(state, submission)
  Outcome { steps: carry_out(target, state, submission, source, decided), held: decided.held }
}

fn carry_out(
  target: Site,
  state: State,
  submission: Submission,
  build: read Build?,
  decided: Plan,
) -> List<Step> {
  proved require can_be_ordered(state, decided)

  // The waves are taken one by one in a safe order, and it only succeeds if it has taken them all.
  claim before Site.apply(_, _, _, wave) {
    last schedule.waves returned ordered
      and is_safe_order(state, decided, ordered)
      and ordered.get(Site.apply.calls.size) == wave
  }

  claim if succeeds {
    last schedule.waves returned ordered
      and is_complete(decided, ordered)
      and Site.apply.calls.size == ordered.size
  }

  // Each step is taken under the interim ledger, and the final one is saved after the last.
  claim before Site.apply(_, _, _, wave) {
    wave.is_empty()
      or (last Site.save_ledger(_, saved) returned _
        and identical(saved, saved_ledgers.interim(decided, state.ledger, submission)))
  }

  claim before Site.save_ledger(_, saved) {
    Site.sync_unfinished returned _
      and (if saved.unfinished is none {
        last schedule.waves returned ordered and Site.apply.calls.size == ordered.size
      })
  }

  claim if succeeds {
    last Site.save_ledger(_, saved) returned _ and is_final(decided, saved)
  }

  // The staging folder is only emptied once a person's edits are out of it. No step can move one in
  // before the journal is saved, and once a step has failed, the folder is left as it is.
  claim before Site.clear_staging(_) {
    Site.rescue_edits returned _
      and (Site.apply never called
        or (last Site.save_ledger(_, saved) returned _ and is_final(decided, saved)))
  }

  claim before Site.stage(_, _, _, _, _) {
    Site.rescue_edits returned _ and Site.apply never called
  }

  claim before Site.apply(_, _, _, wave) {
    wave.is_empty()
      or (last Site.save_journal(_, saved) returned _
        and identical(saved, Journal.of(state, submission, decided)))
  }

  waves = schedule.waves(state, decided)
  target.sync_unfinished(state)
  target.rescue_edits()
  target.stage(state, build, submission, decided.writes) catch e {
    target.clear_staging()
    fail e
  }

  {
    if waves.any(wave => not wave.is_empty()) {
      target.save_journal(Journal.of(state, submission, decided))
      target.save_ledger(saved_ledgers.interim(decided, state.ledger, submission))
    }

    for at, wave in waves {
      invariant Site.apply.calls.size == at

      target.apply(state, submission, wave)
    }

    target.save_ledger(saved_ledgers.final(decided, submission, Clock.now()))
    target.clear_staging()
  } catch cause {
    fail Interrupted { cause }
  }

  waves.flat_map(wave => wave)
}
