// The number line that the chart draws a dial's ratios on.
import ./deduction { Band, decimal_text, whole_range }
import ./fraction { Fraction }

pub data Scale { low: F64, high: F64 }
pub data Tick { value: F64, key text: Text }

// A scale that closes in on the bands, and leaves some room on each side of them.
pub fn Scale.around(bands: [Band]) -> Scale {
  low = (bands.first() else whole_range).low.to_float()
  high = (bands.last() else whole_range).high.to_float()
  room = max(2.0 * (high - low), 0.002)
  Scale {
    low: max(low - room, whole_range.low.to_float()),
    high: min(high + room, whole_range.high.to_float()),
  }
}

// How far along the scale a value is, from 0 at its left end to 1 at its right.
pub fn Scale.part(self, value: F64) -> F64 { (value - @low) / (@high - @low) }

pub fn Scale.to_band(self) -> Band {
  grain = 100_000
  Band {
    low: Fraction((@low * F64(grain)).to_int_clamped(), grain),
    high: Fraction((@high * F64(grain)).to_int_clamped(), grain),
  }
}

// Up to six round numbers, in steps of 1, 2 or 5 times a power of ten.
pub fn Scale.ticks(self) -> List<Tick> {
  least_step = (@high - @low) / 5.5
  power = least_step.log10().floor()
  step = [1.0, 2.0, 5.0, 10.0]
      .map(digit => digit * 10.0.pow(power))
      .first_where(it => it >= least_step)
    else least_step
  places = (-step.log10() - 0.001).ceil().to_int_clamped(0, 6)
  var ticks = List<Tick>()
  for count in (@low / step).ceil().to_int_clamped()..=(@high / step).floor().to_int_clamped() {
    value = F64(count) * step
    ticks.push(Tick { value, text: decimal_text(value, places) })
  }

  ticks
}
