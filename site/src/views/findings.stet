// The suspects in order, and the parts that are cleared.
import ../bench
import ../rules/diagnosis { Suspect }
import ../rules/next_test
import ../rules/report
import ../simulation
import ../wording

const short_list_size = 5

live found = report.of(bench.unit)
pub live complaints = @found.complaints
live suspects = @found.suspects

pub view Findings() {
  var shows_all = false

  <h2 class="divided">"Suspects"</h2>
  if @complaints.is_empty() {
    <p class="muted">
      "Mark what went wrong to get a list. Each gear that works or brakes can shorten it."
    </p>
  } else if @found.is_unexplained {
    <p class="alert warning">
      "No one part, and no two complete failures, would explain all of this. Check the marks. "
      "Then look for wear along with a second fault, and at the valve body, solenoids and seals."
    </p>
  }
  <Advice/>
  <ol class="suspects">
    // A card that's moved may not hear the pointer leave, so one that changes places is made anew.
    for at, suspect in @suspects key (at, suspect.parts) {
      if @shows_all or at < short_list_size {
        <SuspectCard suspect={suspect} place={@found.places[at]}/>
      }
    }
  </ol>
  if @suspects.size > short_list_size {
    <button class="ghost small" on.click={@shows_all = not @shows_all}>
      if @shows_all { "Show fewer" } else { "Show all {@suspects.size}" }
    </button>
  }
  <Cleared/>
}

view Advice() {
  live advice = next_test.choose(bench.unit, @found)

  next = @advice else return

  (trial, bad, good) = if next.sought.sign == :freewheels {
    ("engine braking in {next.sought.gear.name}", "freewheels", "brakes")
  } else {
    (Text(next.sought.gear.name), "slips", "works")
  }

  <div class="advice">
    <h3>"Try {trial} next"</h3>
    <p>"If it {bad}, suspect {wording.alternatives(bench.unit, next.if_found)}."</p>
    <p>"If it {good}, suspect {wording.alternatives(bench.unit, next.if_not)}."</p>
  </div>
}

view SuspectCard(suspect: Suspect, place: Int) {
  live fits = suspect.fits_every(@complaints)
  live name = wording.part_names(bench.unit, suspect.parts)

  fn demonstrate() {
    simulation.suppose_failed(suspect.parts)
    simulation.shift_to(suspect.explains[0].gear.id)
    Window.scroll_into_view("stage")
  }

  // A card that's removed never hears the pointer leave.
  task dim_when_gone {
    _guard = on_exit(() => simulation.dim(suspect.parts))
    await until false
  }

  <li
    class.fits={@fits}
    on.pointerenter={simulation.spotlight(suspect.parts)}
    on.pointerleave={simulation.dim(suspect.parts)}
  >
    <h3 data-place={place}>{@name}</h3>
    if suspect.fault == :worn {
      <span class="badge warning">"Worn, not failed"</span>
    } else if @fits {
      <span class="badge danger">
        if @complaints.all(it => it.sign == :slips) {
          "Fits every slip"
        } else {
          "Fits every complaint"
        }
      </span>
    } else {
      <span class="badge">"Fits {suspect.explains.size} of {@complaints.size}"</span>
    }
    if suspect.is_weak_spot(bench.unit) { <span class="badge primary weak-spot">"Weak spot"</span> }
    <p>{wording.reason(bench.unit, suspect, @complaints)}</p>
    if suspect.fault == :failed {
      <button class="link" aria-label="Show {@name} failed" on.click={demonstrate()}>
        "Show it failed"
      </button>
    }
  </li>
}

view Cleared() {
  live cleared = @found.cleared

  if @cleared.is_empty() { return }
  <details class="cleared">
    <summary>"{@cleared.size.with_noun("part", "parts")} can't have failed completely"</summary>
    <ul>
      for alibi in @cleared {
        <li>
          "{bench.unit.part_name(alibi.part)} "
          <span class="muted">{wording.alibi(alibi.clues)}</span>
        </li>
      }
    </ul>
  </details>
}
