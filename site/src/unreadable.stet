// The saved text that couldn't be read, which is kept until the rebuilder discards it.
import browser
import json
import storage
import ./bench
import ./rules/jobs { Damage }
import ./saved_jobs

// It has a key of its own, so that later damage to the jobs can't reach it.
live shelf = storage.slot("damaged", List<Damage>(), from_text: read_shelf)

live among_jobs = saved_jobs.current.unread

pub live all = joined(@shelf.value, @among_jobs)

fn read_shelf(text: Str) -> List<Damage>? {
  json.try_decode<List<Damage>>(text) else [Damage { text, extent: :at_least(0) }]
}

// Every tab finds the same damage, and it should be kept just once.
fn joined(kept: [Damage], found: [Damage]) -> List<Damage> {
  kept + found.filter(damage => not kept.has(damage))
}

// The jobs carry the text with them until it's safely here, which a full storage can put off.
task move_to_shelf {
  run while not @among_jobs.is_empty()
  restart on @among_jobs, bench.unit

  found = copy @among_jobs
  @shelf.change(kept => kept = joined(kept, found))
  if not @shelf.has_failed { take_from_jobs(found) }
}

fn take_from_jobs(dropped: [Damage]) {
  saved_jobs.amend(newest => newest.unread.retain(damage => not dropped.has(damage)))
}

pub fn download() {
  Files.download(File([@all.map(it => it.text).join("\n")], "Unreadable jobs.txt"))
}

// Text that another tab has added, and that this one hasn't shown, is left.
pub fn discard() {
  shown = copy @all
  take_from_jobs(shown)
  @shelf.change(kept => kept.retain(damage => not shown.has(damage)))

  // The jobs' slot keeps a copy of any text that it saved over with less.
  _ = Storage.set(:local, "jobs.replaced", none)
}
