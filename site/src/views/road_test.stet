// The marks from a road test, and what they point to.
import ../bench
import ../rules/braking
import ../rules/motion
import ../rules/transmission { BrakingMark, Gear, Mark }
import ./findings { Findings }

pub view RoadTest() {
  <header>
    <h2>"How did each gear drive?"</h2>
    <button
      class="ghost small"
      disabled={bench.unit.gears.all(gear => gear.mark == :untested and gear.braking == :untested)}
      on.click={bench.make(:clear_marks)}
    >
      "Clear"
    </button>
  </header>
  <ul class="marks">
    for gear in bench.unit.gears {
      <li><DriveMarks gear={gear}/><BrakingMarks gear={gear}/></li>
    }
  </ul>
  <Findings/>
}

view DriveMarks(gear: Gear) {
  <span>{gear.name}</span>
  for mark in [Mark.works, :lower_gear, :slips] key mark {
    <MarkButton
      gear={gear}
      name={mark.name}
      is_on={gear.mark == mark}
      on.toggle={bench.make(:mark(gear.id, if value { mark } else { :untested }))}
    />
  }
  if not motion.drives(bench.unit, gear, []) {
    <small class="muted">"No ratio, so ignored"</small>
  } else if gear.mark == :lower_gear
      and findings.complaints.any(it => it.gear == gear and it.sign == :slips) {
    <small class="muted">
      if bench.unit.undirected_one_ways().is_empty() {
        "No single failure could drop {gear.name}, so this counts as Slips."
      } else {
        "This counts as Slips while a one-way has no direction."
      }
    </small>
  }
}

view BrakingMarks(gear: Gear) {
  if braking.is_present(bench.unit, gear) {
    <div class="braking-marks">
      <span class="muted">"Engine braking"</span>
      for mark in [BrakingMark.brakes, :freewheels] key mark {
        <MarkButton
          gear={gear}
          name={mark.name}
          is_on={gear.braking == mark}
          on.toggle={bench.make(:mark_braking(gear.id, if value { mark } else { :untested }))}
        />
      }
    </div>
  } else if gear.braking != :untested and braking.is_known(bench.unit) {
    <small class="muted">
      "{gear.name} has no engine braking now, so its braking mark is ignored."
    </small>
  }
}

// A second press takes the mark off again. `on.toggle` hears whether it should now be on.
view MarkButton(gear: Gear, name: Literal, is_on: Bool, on.toggle: Bool) {
  label = name.replace("_", " ")

  <button
    class="small {name}"
    aria-label="{gear.name} {label}"
    aria-pressed={is_on}
    on.click={on.toggle(not is_on)}
  >
    <span>{label}</span>
  </button>
}
