import ../rules/drawings
import ../rules/editing { Change }
import ../rules/examples
import ../rules/jobs
import ../rules/transmission { Gear, LinkId, Point, Transmission }
import ./layout { Layout }
import ./pictures { Step }
import ./placement

test "in every gear, power leaves the input and arrives at the output" {
  unit = examples.all()[each(0..4)]
  plan = layout.of(unit)
  (input, output) = (plan.placed.pins[:input].cell, plan.placed.pins[:output].cell)
  for gear in unit.gears {
    flow = flow_in(unit, gear)
    driving = plan.nets.flat_map(net => flow.along(net)).filter(it => it.duty == :driving)
    if gear.name == "Neutral" {
      expect driving.is_empty()
    } else {
      expect driving.any(it => it.from == input) and driving.any(it => it.to == output)
      expect not driving.any(it => it.to == input or it.from == output)
    }
  }
}

fn flow_in(unit: Transmission, gear: Gear, failed: [Part] = []) -> Flow {
  Flow { speeds: motion.member_speeds(unit, gear, failed), loads: torque.loads(unit, gear, failed) }
}

// How each of a clutch's or a brake's wires is drawn where it meets the symbol.
fn leg_duties(flow: Flow, plan: Layout, link: LinkId) -> List<Duty> {
  plan.nets.flat_map(net => net.wires.filter(wire => wire.link == link).map(wire => {
    top = wire.cells.first_where(cell => cell.y == placement.leg_row)
    flow.along(net).first_where(it => it.from == top or it.to == top)?.duty else Duty.idle
  }))
}

test "in manual first, parts that share a load each have loaded wires" {
  unit = examples.four_speed()
  (flow, plan) = (flow_in(unit, unit.gears[4]), layout.of(unit))
  (sprag, overrun, roller, brake) = (1, 2, 6, 7)
  expect [sprag, overrun].flat_map(id => leg_duties(flow, plan, id)) == List.filled(4, Duty.driving)
  expect [roller, brake].flat_map(id => leg_duties(flow, plan, id)) == [:holding, :holding]
}

test "two clutches that turn only an idle member carry no power" {
  // With the reverse clutch rewired to drive the output, nothing reacts on the front sun.
  var unit = examples.four_speed()
  unit.links[4].to = :output
  flow = flow_in(unit, Gear { id: 0, name: "Direct", applied: [0, 1, 2, 4] })
  expect [0, 1, 2, 4].map(id => flow.duty(:link(id), :input)) == [:idle, :idle, :idle, :driving]
}

test "a clutch or a brake has the same color as its own wires" {
  seed = u64(each(0..30))
  unit = each(drawings.overapplied(seed), drawings.mirrored(seed))
  plan = layout.of(unit)
  for gear in unit.gears {
    flow = flow_in(unit, gear)
    for link in unit.elements() {
      expect leg_duties(flow, plan, link.id).all(it => it == flow.duty(:link(link.id), link.from))
    }
  }
}

// A blank drawing after these changes, with everything ticked in its gear.
fn all_ticked(changes: [Change]) -> Transmission {
  var unit = jobs.blank()
  for change in changes { unit = editing.changed(unit, change) }
  unit.gears[0].applied = unit.elements().map(link => link.id)
  unit
}

test "a shaft that bridges two balanced paths is colored where its wire runs alone" {
  (left, right) = (Point.drum(0), Point.drum(1))
  unit = all_ticked([
    :add_drum,
    :add_drum,
    :add_link(:shaft, left, right),
    :add_link(:clutch, :input, left),
    :add_link(:clutch, left, :output),
    :add_link(:clutch, :input, right),
    :add_link(:clutch, right, :output),
  ])
  nets = layout.of(unit).nets
  wires = nets.flat_map(net => net.wires)
  others = wires.filter(wire => wire.link != 0).flat_map(wire => wire.cells)
  alone = wires.flat_map(wire => wire.cells).filter(cell => not others.has(cell))
  flow = flow_in(unit, unit.gears[0])
  driving = nets.flat_map(net => flow.along(net)).filter(it => it.duty == :driving)
  expect alone.size > 0
  expect alone.all(cell => driving.any(it => it.from == cell))
}

test "clutches that share a load are drawn loaded, though their speed isn't settled" {
  // Two like gearsets, back to back, drive directly however fast their suns and rings turn.
  unit = all_ticked([
    :add_gearset,
    :add_link(:clutch, :member(0, :sun), :member(1, :sun)),
    :add_link(:clutch, :member(0, :sun), :member(1, :sun)),
    :add_link(:shaft, :member(0, :ring), :member(1, :ring)),
    :add_link(:shaft, :input, :member(0, :carrier)),
    :add_link(:shaft, :member(1, :carrier), :output),
  ])
  (flow, plan) = (flow_in(unit, unit.gears[0]), layout.of(unit))
  expect flow.speed(:member(0, :sun)) is none and flow.duty(:link(0), :member(0, :sun)) == :driving
  expect [0, 1].flat_map(id => leg_duties(flow, plan, id)) == List.filled(4, Duty.driving)
}

// Whether each of these steps is drawn with this duty, and with no other.
fn is_drawn_as(duty: Duty, steps: [Step], stretches: [Stretch]) -> Bool {
  steps.all(step => {
    found =
      stretches.filter(it => [step.from, step.to].all(cell => cell == it.from or cell == it.to))
    found.is_empty() == (duty == :idle) and found.all(it => it.duty == duty)
  })
}

// The examples come first, and then drawings of each sort that has shafts with loads beside them.
fn drawing_with_shafts(number: Int) -> Transmission {
  if number < 4 { return examples.all()[number] }
  match number % 4 {
    0 => drawings.mirrored(u64(number))
    1 => drawings.with_loops(drawings.with_one_ways(u64(number)))
    else => drawings.with_detours(u64(number))
  }
}

test "a shaft's own span shows what it does, and all of a loaded one does, whatever has failed" {
  unit = drawing_with_shafts(each(0..40))
  (plan, shafts) = (layout.of(unit), pictures.bare_shafts(unit))
  spans = shafts.map(shaft => pictures.own_span(plan, shaft))
  expect spans.all(span => span.length >= pictures.member_width / 2)
  for gear in unit.gears {
    for broken in 0..=shafts.size {
      failed = shafts[broken..min(broken + 1, shafts.size)].map(it => Part.link(it.id))
      flow = flow_in(unit, gear, failed: failed)
      stretches = plan.nets.flat_map(net => flow.along(net))
      for at, shaft in shafts {
        duty = if at == broken { Duty.idle } else { flow.duty(:link(shaft.id), shaft.from) }
        expect is_drawn_as(duty, spans[at].steps, stretches)
      }

      for shaft in unit.links.filter(link => link.kind == :shaft) {
        duty = flow.duty(:link(shaft.id), shaft.from)
        expect duty == :idle or is_drawn_as(duty, pictures.course(plan, shaft), stretches)
      }
    }
  }
}
