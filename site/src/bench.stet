// The transmission that's on the bench, and the steps that change it or put another there. Each
// step is saved at once, and can be undone.
import widgets/toasts
import ./history { Step }
import ./rules/editing { Change }
import ./rules/jobs { Jobs }
import ./rules/losses
import ./rules/transmission { Transmission }
import ./saved_jobs
import ./wording

pub live unit = saved_jobs.current.unit()

// This leaves out the gears and the flags, so that a tick, a mark or a flag doesn't count as a
// change to the drawing.
pub live hardware = Transmission { ..@unit.without_flags(), gears: [] }

pub live names = saved_jobs.current.units.map(it => it.name)
pub live position = saved_jobs.current.open

// Returns false, and tells the person why, if the change is refused.
pub fn make(change: Change) -> ignorable Bool {
  next = saved_jobs.current.changed(change) catch refusal {
    toasts.show(refusal.reason, kind: :warning)
    return false
  }

  if next == saved_jobs.current { return true }
  warning = wording.also_lost(losses.of(@unit, change, next.unit()), change)
  take_step(Step { before: saved_jobs.current, after: next, opens_another: false, warning })
}

pub fn add(new_unit: Transmission) { switch_job(saved_jobs.current.adding(new_unit)) }

pub fn open(at: Size) {
  if at != @position { switch_job(Jobs { ..saved_jobs.current, open: at }) }
}

// Takes a step to jobs in which another one is open.
pub fn switch_job(take next: Jobs) -> ignorable Bool {
  take_step(Step { before: saved_jobs.current, after: next, opens_another: true, warning: none })
}

pub fn undo() {
  if history.go_back() is some(step) { saved_jobs.save(step.before, step.opens_another) }
}

pub fn redo() {
  if history.go_forward() is some(step) { save_and_warn(step) }
}

// Returns false if another tab has saved first.
fn take_step(step: Step) -> Bool {
  // It's better to lose one change now than the whole job at the next visit.
  require step.after.is_readable()

  history.record(step)
  save_and_warn(step)
}

fn save_and_warn(step: Step) -> ignorable Bool {
  if not saved_jobs.save(step.after, step.opens_another) { return false }
  if step.warning is some(text) { toasts.show(text, kind: :warning, duration: 20s) }
  true
}
