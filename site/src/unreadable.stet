// The saved text that couldn't be read, which is kept until the rebuilder discards it.
import browser
import json
import storage
import ./bench
import ./rules/jobs { Jobs, Unreadable }
import ./saved_jobs

// It has a key of its own, so that later damage to the jobs can't reach it.
live slot = storage.slot("damaged", List<Unreadable>(), from_text: read_slot)

// The jobs carry the text until it's safely in that slot, which a full storage can put off.
live among_jobs = saved_jobs.current.unreadable

pub live all = joined(@slot.value, @among_jobs)

fn read_slot(text: Str) -> List<Unreadable>? {
  json.try_decode<List<Unreadable>>(text) else [Unreadable { text, extent: :at_least(0) }]
}

// Every tab finds the same text, and it should be kept just once.
fn joined(kept: [Unreadable], found: [Unreadable]) -> List<Unreadable> {
  kept + found.filter(it => not kept.has(it))
}

// Has these jobs carry some more text, until it can be moved to the slot.
pub fn add_to(edit carrier: Jobs, found: [Unreadable]) {
  carrier.unreadable = joined(carrier.unreadable, found)
}

fn remove_from_jobs(texts: [Unreadable]) {
  saved_jobs.amend(newest => newest.unreadable.retain(it => not texts.has(it)))
}

task move_to_slot {
  run while not @among_jobs.is_empty()
  restart on @among_jobs, bench.unit

  found = copy @among_jobs
  @slot.change(kept => kept = joined(kept, found))
  if not @slot.has_failed { remove_from_jobs(found) }
}

pub fn download() {
  Files.download(File([@all.map(it => it.text).join("\n")], "Unreadable jobs.txt"))
}

// Text that another tab has added, and that this one hasn't shown, is left.
pub fn discard() {
  shown = copy @all
  remove_from_jobs(shown)
  @slot.change(kept => kept.retain(it => not shown.has(it)))

  // The jobs' slot keeps a copy of any text that it saved over with less.
  _ = Storage.set(:local, "jobs.replaced", none)
}
