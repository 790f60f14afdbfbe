// The gear that's being shown, and what the transmission does in it.
import ./bench
import ./drawing/flow { Flow }
import ./rules/motion
import ./rules/torque
import ./rules/transmission { Gear, GearId, Part }
import ./sketch

var chosen: GearId? = none
pub var is_paused = false

// The parts that are supposed to have failed, to see what would follow. The apply chart and the
// diagnosis take no notice of these.
pub var failed = List<Part>()

// The parts of the suspect that the pointer is on.
pub var spotlit = List<Part>()

// This stands in while the chart has no gears.
const nothing_applied = Gear { id: 0, name: "Nothing applied" }

pub live gear = bench.unit.gears.first_where(it => it.id == @chosen)
  else bench.unit.gears.first()
  else nothing_applied

pub live verdict = motion.verdict(bench.unit, @gear, @failed)

pub live power = Flow {
  speeds: motion.member_speeds(bench.unit, @gear, @failed),
  loads: torque.loads(bench.unit, @gear, @failed),
}

task forget_parts {
  restart on bench.hardware, sketch.mode

  @failed = []
}

pub fn suppose_failed(parts: [Part]) { @failed = parts }

pub fn toggle_failure(part: Part) {
  if @failed.has(part) { @failed.retain(it => it != part) } else { @failed.push(part) }
}

pub fn spotlight(parts: [Part]) { @spotlit = parts }

// Another card may have been lit since this one was.
pub fn dim(parts: [Part]) {
  if @spotlit == parts { @spotlit = [] }
}

pub fn shift_to(id: GearId) { @chosen = id }

pub fn toggle_pause() { @is_paused = not @is_paused }
