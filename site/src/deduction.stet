// What the readings so far say about a ratio. This sees only what the player has seen.
import ./dial { Marks, Notches, marks_passed, notches_per_turn, position }
import ./fraction { Fraction }
import ./game { Game }
import ./level { Dial, Setting }
import ./puzzle { top_speed }

// The ratios from `low` up to `high`, which is left out.
pub data Band { low: Fraction, high: Fraction }

pub const whole_range = Band { low: Fraction(-top_speed, 1), high: Fraction(top_speed, 1) }

pub fn Band.holds(self, ratio: Fraction) -> Bool {
  not ratio.is_below(@low) and ratio.is_below(@high)
}

pub fn Band.width(self) -> F64 { @high.to_float() - @low.to_float() }

fn Band.overlap(self, other: Band) -> Band? {
  low = if @low.is_below(other.low) { other.low } else { @low }
  high = if @high.is_below(other.high) { @high } else { other.high }
  if low.is_below(high) { Band { low, high } } else { none }
}

// One reading of one dial.
pub data Clue { notches: Notches, marks: Marks, mark: Int }

// The readings that bear on a dial at this setting. The rear lever doesn't affect the middle dial.
pub fn clues(played: Game, setting: Setting, which: Dial) -> List<Clue> {
  played.runs
    .filter(
      run => run.setting.front == setting.front and (which == :middle or run.setting == setting)
    )
    .map(run => Clue {
      notches: run.notches,
      marks: played.box.level.marks,
      mark: played.box.reading(run, which),
    })
}

// The ratios that would have carried the needle past this many marks, to the nearest one.
fn Clue.band(self, passed: Int) -> Band {
  bottom = 2 * @notches * @marks
  Band {
    low: Fraction((2 * passed - 1) * notches_per_turn, bottom),
    high: Fraction((2 * passed + 1) * notches_per_turn, bottom),
  }
}

// The parts of a band that fit this reading. There's one for each count of full turns that the
// shaft might have made, so a long run gives many thin parts and a short run gives one wide one.
pub fn Clue.narrow(self, within: Band) -> List<Band> {
  var parts = List<Band>()
  for laps in @laps_at(within.low)..=@laps_at(within.high) {
    if @band(laps * @marks + @mark).overlap(within) is some(part) { parts.push(part) }
  }

  parts
}

fn Clue.laps_at(self, ratio: Fraction) -> Int {
  marks_passed(position(ratio, @notches), @marks).floor_div(@marks)
}

// The ratios that fit every reading, in order.
pub fn possible(readings: [Clue]) -> List<Band> {
  var bands: List<Band> = [whole_range]
  for clue in readings { bands = bands.flat_map(band => clue.narrow(band)) }

  bands
}

// What the rest of a train has to multiply `factor` by, to land in this band.
pub fn Band.divided_by(self, factor: Fraction) -> Band {
  (a, b) = (@low.divided_by(factor), @high.divided_by(factor))
  if factor.is_negative() { Band { low: b, high: a } } else { Band { low: a, high: b } }
}

// Writes a band as in "−0.675 to −0.658". Its ends are rounded outward, so that the words never
// rule out a ratio that fits.
pub fn Band.to_text(self) -> Text {
  places = if @width() > 0.1 { 2 } else if @width() > 0.01 { 3 } else { 4 }
  scale = 10.pow(places)
  low = F64((@low.top * scale).floor_div(@low.bottom)) / F64(scale)
  high = F64((@high.top * scale).ceil_div(@high.bottom)) / F64(scale)
  "{decimal_text(low, places)} to {decimal_text(high, places)}"
}

pub fn decimal_text(number: F64, places: Int) -> Text { number.to_fixed(places).replace("-", "−") }
