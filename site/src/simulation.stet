// The gear that's being shown, and what the transmission does in it.
import ./bench
import ./drawing/flow { Flow }
import ./rules/motion
import ./rules/torque
import ./rules/transmission { Gear, GearId }

var chosen: GearId? = none
pub var is_paused = false

// This stands in while the chart has no gears.
const nothing_applied = Gear { id: 0, name: "Nothing applied" }

pub live gear = bench.unit.gears.first_where(it => it.id == @chosen)
  else bench.unit.gears.first()
  else nothing_applied

pub live verdict = motion.verdict(bench.unit, @gear, [])

pub live power = Flow {
  speeds: motion.member_speeds(bench.unit, @gear, []),
  loads: torque.loads(bench.unit, @gear, []),
}

pub fn shift_to(id: GearId) { @chosen = id }

pub fn toggle_pause() { @is_paused = not @is_paused }
