// The steps that Undo can take back, and that Redo can take again.
import extra/undo
import ./rules/jobs { Jobs }

// `warning` says what else the step removed, and is shown again at a Redo.
pub data Step { before: Jobs, after: Jobs, opens_another: Bool, warning: Text? }

// `latest` is the step that an Undo would take back, and `others` has those on both sides of it.
var latest: Step? = none
var others = undo.History<Step?>.new(max_steps: 200)

pub live can_undo = @others.can_undo()
pub live can_redo = @others.can_redo()

pub fn record(take step: Step) { @others.record(replace(edit @latest, step)) }

// Returns the step to undo, if there is one.
pub fn go_back() -> Step? {
  undone = copy @latest
  if @others.undo(edit @latest) { undone } else { none }
}

// Returns the step to redo, if there is one.
pub fn go_forward() -> Step? {
  if @others.redo(edit @latest) { @latest } else { none }
}

pub fn forget() { @others.clear() }
