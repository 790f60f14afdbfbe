// Why an exact share never loads a one-way the wrong way.
part of torque

spec fn is_settled(system: System, part: Part, share: Fraction) -> Bool {
  (any torques: Wide { system.drives(torques.values) }) and every torques: Wide {
    if system.drives(torques.values) {
      cone.is_share(torques.values[unknown_for(part)], torques.values[system.drive], share)
    }
  }
}

spec fn is_balance_without(
  unit: Transmission,
  gear: Gear,
  failed: [Part],
  idle: [Part],
  system: System,
) -> Bool {
  system.drive == input_torque and every torques: Wide {
    system.drives(torques.values)
      == (is_balanced(unit, gear, failed, torques)
        and every part in idle { torques.values[unknown_for(part)] == 0 })
  }
}

proof fn one_ways_push(
  unit: Transmission,
  gear: Gear,
  failed: [Part],
  idle: [Part],
  system: System,
  found: [Load],
) {
  require is_balance_without(unit, gear, failed, idle, system)
  claim every load in found {
    every link in unit.links {
      if load.share is some(share)
          and is_settled(system, :link(link.id), share)
          and motion.holds(unit, gear, failed, link) {
        is_right_way(link, share.top)
      }
    }
  }
}
