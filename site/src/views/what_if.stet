import icons { Icon }
import ../bench
import ../simulation
import ../wording

// Says which parts are being shown as failed, and offers to put them right.
pub view WhatIf() {
  <div class="what-if" class.active={not simulation.failed.is_empty()}>
    <p role="status">
      if simulation.failed.is_empty() {
        "Click a clutch, a brake or a shaft to see which gears its failure would lose."
      } else {
        "What if {wording.part_names(bench.unit, simulation.failed)} failed? "
        {wording.consequences(bench.unit, simulation.failed)}
      }
    </p>
    if not simulation.failed.is_empty() {
      <button class="small" on.click={simulation.suppose_failed([])}>
        <Icon name={icons.wrench}/>"Repair"
      </button>
    }
  </div>
}
