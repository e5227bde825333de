// Exact fractions, for gear ratios and for the positions of shafts.

pub type Positive = Int where it > 0

// A fraction isn't kept in its lowest terms, so compare two with `equals` and not with `==`.
pub data Fraction { top: Int, bottom: Positive }

pub fn Fraction.new(top: Int, bottom: Positive) -> Fraction { Fraction { top, bottom } }

pub fn Fraction.times(self, other: Fraction) -> Fraction {
  Fraction(@top * other.top, @bottom * other.bottom)
}

pub fn Fraction.divided_by(self, other: Fraction) -> Fraction {
  require other.top != 0

  sign = if other.is_negative() { -1 } else { 1 }
  Fraction(sign * @top * other.bottom, @bottom * other.top.abs())
}

pub fn Fraction.equals(self, other: Fraction) -> Bool { @top * other.bottom == other.top * @bottom }

pub fn Fraction.is_below(self, other: Fraction) -> Bool {
  @top * other.bottom < other.top * @bottom
}

pub fn Fraction.is_negative(self) -> Bool { @top < 0 }

pub fn Fraction.abs(self) -> Fraction { Fraction(@top.abs(), @bottom) }

// This is for drawing. No rule of the game goes through a float.
pub fn Fraction.to_float(self) -> F64 { F64(@top) / F64(@bottom) }

// Writes the fraction in its lowest terms, as in "3/4", "−7/5" or "2".
pub fn Fraction.to_text(self) -> Text {
  divisor = @top.gcd(@bottom)
  sign = if @is_negative() { "−" } else { "" }
  top = @top.abs() / divisor
  if @bottom == divisor { "{sign}{top}" } else { "{sign}{top}/{@bottom / divisor}" }
}
