// Keeps the jobs in the browser's storage, which every tab shares.
import storage
import widgets/toasts
import ./history
import ./rules/examples
import ./rules/jobs { Jobs }
import ./rules/salvage
import ./rules/transmission { Transmission }

live slot = storage.slot(
  "jobs",
  Jobs { units: [opening_example()], open: 0 },
  from_text: read_jobs,
  on.outside_change: catch_up(),
)

pub live current = @slot.value
pub live is_example = @current.units == [opening_example()]

// Whether the last save didn't reach the storage, as when that's full.
pub live has_failed = @slot.has_failed

// This changes whenever another job may have come to be open. A job has no id, and can take
// another's position, so each of its fields has this for a key, and forgets what was typed in it.
pub var job_key = 0

// The page opens on a well-known complaint, to show what it's for.
fn opening_example() -> Transmission {
  var example = examples.four_speed()
  for edit gear in example.gears {
    if gear.name is "1st" | "3rd" { gear.mark = :works }
    if gear.name is "2nd" | "4th" | "Reverse" { gear.mark = :slips }
  }

  example
}

fn read_jobs(text: Str) -> Jobs? { salvage.of(text).jobs(opening_example()) }

// `next` was made from what this tab shows, so it mustn't replace a save that the tab has missed.
// If there's been one, this catches up, says so and returns false.
pub fn save(next: Jobs, opens_another: Bool) -> ignorable Bool {
  shown = copy @current
  is_saved = @slot.change(newest => {
    if newest != shown { return false }
    (newest.units, newest.open) = (copy next.units, next.open)
    true
  })

  if not is_saved {
    catch_up()
    say_too_late()
  } else if opens_another {
    @job_key += 1
  }

  is_saved
}

// Changes the newest jobs, whichever tab saved them, in a way that Undo takes no notice of.
pub fn amend<R: Owned>(make_change: pure fn(edit Jobs) -> R) -> R { @slot.change(make_change) }

// After another tab's change, an Undo would erase that tab's work, and there's no telling whether
// the open job is still the same one.
fn catch_up() {
  history.forget()
  @job_key += 1
}

pub fn say_too_late() {
  toasts.show(
    "Another tab has changed your work, so that wasn't done. This is the latest.",
    kind: :warning,
  )
}
