// Why comparing two fractions compares the torques that they stand for.
part of torque

proof fn sizes_are_in_proportion(part: Int, whole: Int, share: Fraction) {
  require part * share.bottom == whole * share.top
  claim part.abs() * share.bottom == whole.abs() * share.top.abs()
}

proof fn scaling_keeps_order(a: Int, b: Int, scale: Int) {
  require scale > 0
  claim (a * scale > b * scale) == (a > b)
}

proof fn equal_fractions_compare_alike(
  a: Int,
  a_whole: Int,
  x: Fraction,
  b: Int,
  b_whole: Int,
  y: Fraction,
) {
  require a_whole > 0 and a * x.bottom == a_whole * x.top
  require b_whole > 0 and b * y.bottom == b_whole * y.top
  claim (a * b_whole > b * a_whole) == (x.top * y.bottom > y.top * x.bottom)

  scaling_keeps_order(a * b_whole, b * a_whole, x.bottom * y.bottom)
  scaling_keeps_order(x.top * y.bottom, y.top * x.bottom, a_whole * b_whole)
  prove a * b_whole * (x.bottom * y.bottom) == x.top * y.bottom * (a_whole * b_whole)
  prove b * a_whole * (x.bottom * y.bottom) == y.top * x.bottom * (a_whole * b_whole)
}

proof fn loads_compare(
  unit: Transmission,
  part: Part,
  heavy: Gear,
  x: Fraction,
  light: Gear,
  y: Fraction,
) {
  require is_load(unit, heavy, part, x) and is_load(unit, light, part, y)
  claim loads_more(unit, part, heavy, light) == x.exceeds(y)

  spec at = unknown_for(part)
  prove every a: Values {
    every b: Values {
      if is_balanced(unit, heavy, [], a)
          and a[input_torque] != 0
          and is_balanced(unit, light, [], b)
          and b[input_torque] != 0 {
        (a[at].abs() * b[input_torque].abs() > b[at].abs() * a[input_torque].abs()) == x.exceeds(y)
      }
    }
  } by {
    equal_fractions_compare_alike(
      a[at].abs(),
      a[input_torque].abs(),
      x,
      b[at].abs(),
      b[input_torque].abs(),
      y,
    )
  }
}
