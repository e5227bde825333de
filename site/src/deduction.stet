// What the readings so far say about a ratio. This sees only what the player has seen.
import ./dial { Marks, Notches, is_nearest, marks_passed, notches_per_turn, position, stops_at }
import ./fraction { Fraction }
import ./game { Game }
import ./level { Dial, Setting }
import ./puzzle { Run, top_speed }

// The ratios from `low` up to `high`, which is left out.
pub data Band { low: Fraction, high: Fraction }

pub const whole_range = Band { low: Fraction(-top_speed, 1), high: Fraction(top_speed, 1) }

pub fn Band.holds(self, ratio: Fraction) -> Bool {
  claim result == @spans(ratio)

  not ratio.is_below(@low) and ratio.is_below(@high)
}

spec fn Band.spans(self, ratio: Fraction) -> Bool {
  @low.top * ratio.bottom <= ratio.top * @low.bottom
    and ratio.top * @high.bottom < @high.top * ratio.bottom
}

pub fn Band.width(self) -> F64 { @high.to_float() - @low.to_float() }

fn Band.overlap(self, other: Band) -> Band? {
  claim every ratio: Fraction {
    (result is some(part) and part.spans(ratio)) == (@spans(ratio) and other.spans(ratio))
  }

  low = if @low.is_below(other.low) { other.low } else { @low }
  high = if @high.is_below(other.high) { @high } else { other.high }
  if low.is_below(high) { Band { low, high } } else { none }
}

// One reading of one dial.
pub data Clue { notches: Notches, marks: Marks, mark: Int } where 0 <= mark < marks

// A shaft that turns at this ratio would have given this reading.
spec fn Clue.allows(self, ratio: Fraction) -> Bool { stops_at(ratio, @notches, @marks, @mark) }

// The readings on a dial's chart at this setting. The rear lever doesn't affect the middle dial.
pub fn clues(played: Game, setting: Setting, which: Dial) -> List<Clue> {
  // Each is a true reading of this shaft.
  claim if played.box.secret.ratio(played.box.level, setting, which) is some(truth) {
    result.all(clue => clue.allows(truth))
  }

  // There's one for each run that had the same lanes in gear before the dial.
  claim result.size == played.runs.count(
    run => run.setting.front == setting.front
      and (run.setting.rear == setting.rear or which != :road)
  )

  // None is a closer reading than the dial gave, or of a run that wasn't made.
  claim every clue in result {
    clue.marks == played.box.level.marks and played.runs.any(run => run.notches == clue.notches)
  }

  // They're just what the notebook says.
  spec runs = charted_runs(played.runs, setting, which)
  claim result.size == runs.size and every at, clue in result {
    clue.notches == runs[at].notches and clue.mark == played.box.reading(runs[at], which)
  }

  charted_runs(played.runs, setting, which).map(run => Clue {
    notches: run.notches,
    marks: played.box.level.marks,
    mark: played.box.reading(run, which),
  })
}

// The runs that had the same lanes in gear before a dial. The player's wheels play no part in this.
fn charted_runs(runs: [Run], setting: Setting, which: Dial) -> List<Run> {
  runs.filter(
    run => run.setting.front == setting.front and (which == :middle or run.setting == setting)
  )
}

// The ratios that would have carried the needle past this many marks, to the nearest one.
fn Clue.band(self, passed: Int) -> Band {
  claim every ratio: Fraction {
    result.spans(ratio) == is_nearest(ratio, @notches, @marks, passed)
  }

  bottom = 2 * @notches * @marks
  Band {
    low: Fraction((2 * passed - 1) * notches_per_turn, bottom),
    high: Fraction((2 * passed + 1) * notches_per_turn, bottom),
  }
}

// The parts of a band that fit this reading. There's one for each count of full turns that the
// shaft might have made, so a long run gives many thin parts and a short run gives one wide one.
pub fn Clue.narrow(self, within: Band) -> List<Band> {
  claim every ratio: Fraction {
    result.any(part => part.spans(ratio)) == (within.spans(ratio) and @allows(ratio))
  }

  var parts = List<Band>()
  (fewest, most) = (@laps_at(within.low), @laps_at(within.high))
  for laps in fewest..=most {
    invariant every ratio: Fraction {
      parts.any(part => part.spans(ratio))
        == (within.spans(ratio) and any earlier in fewest..laps {
          is_nearest(ratio, @notches, @marks, earlier * @marks + @mark)
        })
    }

    if @band(laps * @marks + @mark).overlap(within) is some(part) { parts.push(part) }
  }

  parts
}

fn Clue.laps_at(self, ratio: Fraction) -> Int {
  // A faster shaft makes at least as many full turns, and a slower one at most as many.
  claim every other: Fraction {
    every laps: Int {
      if is_nearest(other, @notches, @marks, laps * @marks + @mark) {
        if ratio.top * other.bottom <= other.top * ratio.bottom {
          result <= laps
        } else {
          laps <= result
        }
      }
    }
  }

  passed = marks_passed(position(ratio, @notches), @marks)
  prove every other: Fraction {
    every laps: Int {
      if is_nearest(other, @notches, @marks, laps * @marks + @mark)
          and other.top * ratio.bottom <= ratio.top * other.bottom {
        laps * @marks + @mark <= passed
      }
    }
  }

  passed.floor_div(@marks)
}

// The ratios that fit every reading, in order.
pub fn possible(readings: [Clue]) -> List<Band> {
  claim every ratio: Fraction {
    result.any(band => band.spans(ratio))
      == (whole_range.spans(ratio) and readings.all(clue => clue.allows(ratio)))
  }

  var bands: List<Band> = [whole_range]
  for index, clue in readings {
    invariant every ratio: Fraction {
      bands.any(band => band.spans(ratio))
        == (whole_range.spans(ratio) and readings[..index].all(it => it.allows(ratio)))
    }

    bands = bands.flat_map(band => clue.narrow(band))
  }

  bands
}

// Whether the player's own ratio is in one of the bands. It isn't if the drive doesn't reach the
// dial.
pub fn fits(own: Fraction?, bands: [Band]) -> Bool {
  own is some(ratio) and bands.any(band => band.holds(ratio))
}

// The chart never rules out the builder's own ratio, whatever runs have been made.
pub proof fn the_truth_is_on_the_chart(played: Game, setting: Setting, which: Dial) {
  require played.box.level.allows(setting)
  claim possible(clues(played, setting, which))
    .any(band => band.spans(played.box.ratio(setting, which)))
}

// The kind of run to suggest when several bands fit these readings.
pub fn settling_turn(readings: [Clue]) -> Str {
  if readings.any(clue => clue.notches == 1) { "turn in between" } else { "smaller turn" }
}

// What the rest of a train has to multiply `factor` by, to land in this band.
pub fn Band.divided_by(self, factor: Fraction) -> Band {
  (a, b) = (@low.divided_by(factor), @high.divided_by(factor))
  if factor.is_negative() { Band { low: b, high: a } } else { Band { low: a, high: b } }
}

// Writes a band as in "−0.675 to −0.658". Its ends are rounded outward, so that the words never
// rule out a ratio that fits.
pub fn Band.to_text(self) -> Text {
  places = if @width() > 0.1 { 2 } else if @width() > 0.01 { 3 } else { 4 }
  scale = 10.pow(places)
  low = F64((@low.top * scale).floor_div(@low.bottom)) / F64(scale)
  high = F64((@high.top * scale).ceil_div(@high.bottom)) / F64(scale)
  "{decimal_text(low, places)} to {decimal_text(high, places)}"
}

pub fn decimal_text(number: F64, places: Int) -> Text { number.to_fixed(places).replace("-", "−") }
