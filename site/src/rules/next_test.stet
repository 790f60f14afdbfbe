// Picks the untested gear that would tell the rebuilder most.
import ./diagnosis { Suspect }
import ./transmission { Gear, Transmission }

// The best suspects, divided by which result would leave them on the list.
pub data NextTest { gear: Gear, if_slips: List<Suspect>, if_works: List<Suspect> }

// It's the gear that divides the failures that fit every slip most evenly, if any divides them.
pub fn choose(unit: Transmission, suspects: [Suspect]) -> NextTest? {
  slipping = diagnosis.marked(unit, :slips)
  best = suspects.filter(it => it.fault == :failed and it.explains == slipping)
  options = diagnosis.marked(unit, :untested).map(gear => NextTest {
    gear,
    if_slips: best.filter(it => not diagnosis.drives(unit, gear, it.parts)),
    if_works: best.filter(it => diagnosis.drives(unit, gear, it.parts)),
  })

  useful = options.filter(it => not it.if_slips.is_empty() and not it.if_works.is_empty())
  useful.min_by(it => max(it.if_slips.size, it.if_works.size))
}
