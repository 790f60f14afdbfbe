// The transmission that's on the bench, and the others that are saved in this browser. Every
// change is saved at once, and can be undone.
import storage
import extra/undo
import widgets/dialog
import widgets/toasts
import ./rules/editing { Change }
import ./rules/examples
import ./rules/jobs { Damage, Jobs }
import ./rules/losses
import ./rules/salvage
import ./rules/transmission { Transmission }
import ./wording

// A version of the jobs, and what else was removed by the change that made it, for Redo to repeat.
data Version { jobs: Jobs, opening: Int, warning: Text? }

var history = undo.History<Version>.new(max_steps: 200)
var warning: Text? = none

// This changes whenever another job may have come to be open. A job has no id, and can take
// another's position, so each of its fields has this for a key, and forgets what was typed in it.
pub var opening = 0

live version = Version { jobs: @store.value, opening: @opening, warning: @warning }

live store = storage.slot(
  "jobs",
  Jobs { units: [opening_example()], open: 0 },
  from_text: read_jobs,
  on.outside_change: catch_up(),
)

pub live unit = @store.value.unit()

// This leaves out the gears and the flags, so that a tick, a mark or a flag doesn't count as a
// change to the drawing.
pub live hardware = Transmission { ..@unit.without_flags(), gears: [] }

pub live names = @store.value.units.map(it => it.name)
pub live position = @store.value.open
pub live unread = @store.value.unread
pub live is_example = @store.value.units == [opening_example()]
pub live can_undo = @history.can_undo()
pub live can_redo = @history.can_redo()

// The page opens on a well-known complaint, to show what it's for.
fn opening_example() -> Transmission {
  var example = examples.four_speed()
  for edit gear in example.gears {
    if gear.name is "1st" | "3rd" { gear.mark = :works }
    if gear.name is "2nd" | "4th" | "Reverse" { gear.mark = :slips }
  }

  example
}

fn read_jobs(text: Str) -> Jobs? { salvage.of(text).jobs(opening_example()) }

// An earlier version set all the jobs aside under this key if any one was damaged.
task bring_back_hidden_jobs {
  found = salvage.of(Storage.get(:local, "jobs.unread") else return)
  count = @store.change(newest => {
    hidden = found.units.filter(it => not newest.units.has(it))
    newest.units += hidden
    newest.unread += found.unread.filter(it => not newest.unread.has(it))
    hidden.size
  })

  if not @store.has_failed { _ = Storage.set(:local, "jobs.unread", none) }
  if count > 0 {
    toasts.show("Brought back {count.with_noun("job", "jobs")} that earlier damage had hidden.")
  }
}

// Returns false, and tells the person why, if the change is refused.
pub fn make(change: Change) -> ignorable Bool {
  next = @store.value.changed(change) catch refusal {
    toasts.show(refusal.reason, kind: :warning)
    return false
  }

  if next == @store.value { return true }
  lost = wording.also_lost(losses.of(@unit, change, next.unit()), change)
  save(Version { jobs: next, opening: @opening, warning: lost })
}

pub fn add(new_unit: Transmission) { switch_job(@store.value.adding(new_unit)) }

pub fn open(at: Size) {
  if at != @position { switch_job(Jobs { ..@store.value, open: at }) }
}

pub action delete() {
  skip if running

  asked_about = copy @store.value
  name = copy @unit.name
  is_agreed = await dialog.confirm(
    "Delete {name}?",
    detail: "Undo can't bring it back after a reload.",
    accept: "Delete",
    is_destructive: true,
  )
  if not is_agreed { return }

  // A job has no id, so after any other save there's no telling which one he meant.
  if @store.value != asked_about { return say_too_late() }
  if switch_job(asked_about.without_open()) { toasts.show("Deleted {name}. Undo brings it back.") }
}

// This isn't a step that can be undone.
pub fn drop_unread(dropped: [Damage]) {
  @store.change(newest => newest.unread.retain(damage => not dropped.has(damage)))
}

pub fn step_back() {
  var earlier = copy @version
  if @history.undo(edit earlier) { write(earlier) }
}

pub fn step_forward() {
  var later = copy @version
  if @history.redo(edit later) { advance_to(later) }
}

// Saves jobs in which another one is open.
fn switch_job(next: Jobs) -> ignorable Bool {
  save(Version { jobs: next, opening: @opening + 1, warning: none })
}

fn save(next: Version) -> Bool {
  // It's better to lose one change now than the whole job at the next visit.
  require next.jobs.is_readable()

  @history.record(@version)
  advance_to(next)
}

fn advance_to(next: Version) -> ignorable Bool {
  if not write(next) { return false }
  if next.warning is some(text) { toasts.show(text, kind: :warning, duration: 20s) }
  true
}

// `next` was made from what this tab shows, so it mustn't replace a save that the tab has missed.
fn write(next: Version) -> ignorable Bool {
  shown = copy @store.value
  is_written = @store.change(newest => {
    if newest != shown { return false }
    newest = Jobs { ..next.jobs, unread: newest.unread }
    true
  })

  if is_written {
    (@opening, @warning) = (next.opening, copy next.warning)
  } else {
    catch_up()
    say_too_late()
  }

  is_written
}

// After another tab's change, an Undo would erase that tab's work, and there's no telling whether
// the open job is still the same one.
fn catch_up() {
  @history.clear()
  @opening += 1
}

fn say_too_late() {
  toasts.show(
    "Another tab has changed your work, so that wasn't done. This is the latest.",
    kind: :warning,
  )
}
