// Says what couldn't be read, for as long as its text is kept.
import ../saved_jobs
import ../unreadable
import ../wording

pub view UnreadableNotice() {
  if unreadable.all.is_empty() { return }

  <div class="alert warning unreadable" role="alert">
    <p>
      {wording.unreadable(unreadable.all)}
      if saved_jobs.is_example { " This is an example." }
    </p>
    <button class="small" on.click={unreadable.download()}>"Save the unreadable text"</button>
    <button class="small ghost danger" on.click={unreadable.discard()}>"Discard it"</button>
  </div>
}
