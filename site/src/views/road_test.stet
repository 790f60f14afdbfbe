// The marks from a road test, and what they point to.
import ../bench
import ../rules/motion
import ../rules/transmission { Gear, Mark }
import ./findings { Findings }

pub view RoadTest() {
  <header>
    <h2>"How did each gear drive?"</h2>
    <button
      class="ghost small"
      disabled={bench.unit.gears.all(gear => gear.mark == :untested)}
      on.click={bench.make(:clear_marks)}
    >
      "Clear"
    </button>
  </header>
  <ul class="marks">
    for gear in bench.unit.gears {
      <li>
        <span>
          {gear.name}
          if not motion.drives(bench.unit, gear, []) {
            <small class="muted">"No ratio, so ignored"</small>
          }
        </span>
        <MarkButton gear={gear} mark={:works}/>
        <MarkButton gear={gear} mark={:slips}/>
      </li>
    }
  </ul>
  <Findings/>
}

// A second press takes the mark off again.
view MarkButton(gear: Gear, mark: Mark) {
  <button
    class="small {mark.name}"
    aria-label="{gear.name} {mark.name}"
    aria-pressed={gear.mark == mark}
    on.click={bench.make(:mark(gear.id, if gear.mark == mark { :untested } else { mark }))}
  >
    {mark.name}
  </button>
}
