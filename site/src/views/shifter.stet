import widgets/tabs
import ../bench
import ../rules/motion
import ../simulation
import ../wording

// A tab for each gear, above whatever shows the chosen one.
pub view Shifter(children: view()) {
  <tabs.Tabs
    id="gears"
    class="shifter"
    aria-label="Gear to show"
    items={bench.unit.gears}
    selected={simulation.gear}
    on.select={simulation.shift_to(value.id)}
  >
    view label(gear) {
      verdict = motion.verdict(bench.unit, gear, simulation.failed)
      <strong>{gear.name}</strong>
      <small class.no-drive={verdict is not :ratio(_)}>{wording.headline(verdict)}</small>
    }
  </tabs.Tabs>
  <tabs.Panel id="gears">children()</tabs.Panel>
}

pub view Readout() {
  <p class="readout" role="status">
    <strong>
      if simulation.verdict is :ratio(ratio) {
        "{ratio}"
      } else {
        {wording.headline(simulation.verdict)}
      }
    </strong>
    <span>{wording.explanation(simulation.verdict)}</span>
  </p>
}
