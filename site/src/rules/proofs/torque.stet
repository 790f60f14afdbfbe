// Why comparing two fractions compares the torques that they stand for.
part of torque

proof fn loads_compare(
  unit: Transmission,
  part: Part,
  heavy: Gear,
  x: Fraction,
  light: Gear,
  y: Fraction,
) {
  require is_load(unit, heavy, part, x) and is_load(unit, light, part, y)
  claim loads_more(unit, part, heavy, light) == x.exceeds(y)
}
