// What the failure of some parts does to a gear.
import ./evidence { drops_without, is_lost_without }
import ./fraction { Fraction }
import ./motion { has_ratio, is_ratio }
import ./transmission { Gear, Part, Transmission }

// A gear that has no ratio to lose is unchanged.
pub type Effect = unchanged | drops(to: Fraction) | no_ratio

pub fn of(unit: Transmission, gear: Gear, failed: [Part]) -> Effect {
  claim (result != :unchanged) == is_lost_without(unit, gear, failed)
  claim (result == :no_ratio) == (has_ratio(unit, gear, []) and not has_ratio(unit, gear, failed))
  claim (result is :drops(_)) == drops_without(unit, gear, failed)
  claim if result is :drops(ratio) { is_ratio(unit, gear, failed, ratio) }

  :ratio(sound) = motion.verdict(unit, gear, []) else return :unchanged
  :ratio(ratio) = motion.verdict(unit, gear, failed) else return :no_ratio
  proof motion.ratios_compare(unit, gear, failed, sound, ratio)
  if ratio.abs().exceeds(sound.abs()) { :drops(ratio) } else { :unchanged }
}
