// An earlier version set all the jobs aside if one was damaged. This brings the sound ones back.
import widgets/toasts
import ./rules/salvage
import ./saved_jobs
import ./unreadable

const storage_key = "jobs.unread"

pub fn bring_back() {
  found = salvage.of(Storage.get(:local, storage_key) else return)
  count = saved_jobs.amend(newest => {
    hidden = found.units.filter(it => not newest.units.has(it))
    newest.units += hidden
    unreadable.add_to(edit newest, found.unreadable)
    hidden.size
  })

  if not saved_jobs.has_failed { _ = Storage.set(:local, storage_key, none) }
  if count > 0 {
    toasts.show("Brought back {count.with_noun("job", "jobs")} that earlier damage had hidden.")
  }
}
