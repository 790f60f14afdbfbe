// Asks before the open job is deleted.
import widgets/dialog
import widgets/toasts
import ./bench
import ./saved_jobs

pub action ask_and_delete() {
  skip if running

  asked_about = copy saved_jobs.current
  name = copy bench.unit.name
  is_agreed = await dialog.confirm(
    "Delete {name}?",
    detail: "Undo can't bring it back after a reload.",
    accept: "Delete",
    is_destructive: true,
  )
  if not is_agreed { return }

  // A job has no id, so after any other save there's no telling which one he meant.
  if saved_jobs.current != asked_about { return saved_jobs.say_too_late() }
  if bench.switch_job(asked_about.without_open()) {
    toasts.show("Deleted {name}. Undo brings it back.")
  }
}
