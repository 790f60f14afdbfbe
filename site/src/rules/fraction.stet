// An exact fraction in its lowest terms, so that `==` compares values.
pub type Fraction { pub readonly top: Int, pub readonly bottom: Int } where bottom > 0

pub fn Fraction.new(top: Int, bottom: Int) -> Fraction {
  require bottom != 0
  claim result.top * bottom == top * result.bottom

  divisor = if bottom < 0 { -top.gcd(bottom) } else { top.gcd(bottom) }
  lowest = Fraction { top: top / divisor, bottom: bottom / divisor }
  prove lowest.top * divisor == top and lowest.bottom * divisor == bottom
  lowest
}

pub fn Fraction.is_zero(self) -> Bool { @top == 0 }

pub fn Fraction.abs(self) -> Fraction { Fraction { top: @top.abs(), bottom: @bottom } }

pub fn Fraction.exceeds(self, other: Fraction) -> Bool {
  i128(@top) * other.bottom > i128(other.top) * @bottom
}

pub fn Fraction.to_float(self) -> F64 { F64(@top) / F64(@bottom) }

// Rounds the fraction, or a multiple of it, with halves going away from zero.
pub fn Fraction.to_fixed(self, places: Int, times: Int = 1) -> Text {
  unit = 10.pow(places)
  rounded = (i128(@top.abs()) * times * unit * 2 + @bottom) / (i128(@bottom) * 2)
  sign = if @top < 0 and rounded > 0 { "−" } else { "" }
  whole = "{sign}{Int(rounded / unit).with_commas()}"
  if places == 0 { whole } else { "{whole}.{Int(rounded % unit).zero_pad(places)}" }
}

pub Fraction is Shown {
  fn text(self) -> Text {
    sign = if @top < 0 { "−" } else { "" }
    if @bottom == 1 { "{sign}{@top.abs()}" } else { "{sign}{@top.abs()}/{@bottom}" }
  }
}

expect "{Fraction(104, 34)}" == "52/17"
expect "{Fraction(78, -34)}" == "−39/17"
expect "{Fraction(-6, -6)}" == "1"
expect Fraction(0, -5) == Fraction(0, 1)
expect Fraction(52, 17).to_fixed(3) == "3.059"
expect Fraction(-1, 8).to_fixed(2) == "−0.13"
expect Fraction(-1, 3000).to_fixed(3) == "0.000"
expect Fraction(2, 3).to_fixed(0, times: 2000) == "1,333"
expect Fraction(1, 2).exceeds(Fraction(3, 7)) and not Fraction(1, 2).exceeds(Fraction(2, 4))
