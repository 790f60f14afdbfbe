import ../rules/examples

test "in every gear, power leaves the input and arrives at the output" {
  unit = examples.all()[each(0..4)]
  plan = layout.of(unit)
  (input, output) = (plan.placed.pins[:input].cell, plan.placed.pins[:output].cell)
  for gear in unit.gears {
    flow = Flow {
      speeds: motion.member_speeds(unit, gear, []),
      loads: torque.loads(unit, gear, []),
    }

    driving = plan.nets.flat_map(net => flow.along(net)).filter(it => it.duty == :driving)
    if gear.name == "Neutral" {
      expect driving.is_empty()
    } else {
      expect driving.any(it => it.from == input) and driving.any(it => it.to == output)
      expect not driving.any(it => it.to == input or it.from == output)
    }
  }
}
