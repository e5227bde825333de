import ./level { Level }
import ./puzzle { Run }
import ./train { Teeth }

fn texts(readings: [Clue]) -> List<Text> { possible(readings).map(band => band.to_text()) }

test "a small turn gives one wide band, and a large one gives many thin ones" {
  (small, large) =
    (Clue { notches: 1, marks: 60, mark: 57 }, Clue { notches: 12, marks: 60, mark: 20 })
  expect texts([]) == ["−5.00 to 5.00"]
  expect texts([small]) == ["−0.70 to −0.50"]
  expect texts([large]).size == 10 and texts([large])[5] == "0.325 to 0.342"
  expect texts([large, small]) == ["−0.675 to −0.658"]
}

test "dividing a band by a reversing lane keeps its ends in order" {
  band = Band { low: Fraction(1, 1), high: Fraction(6, 5) }
  expect band.divided_by(Fraction(-2, 3)).to_text() == "−1.80 to −1.50"
  expect band.divided_by(Fraction(4, 1)).to_text() == "0.250 to 0.300"
}

fn clue_from(ratio: Fraction, notches: Notches, marks: Marks) -> Clue {
  Clue { notches, marks, mark: dial.mark_at(position(ratio, notches), marks) }
}

test "the bands hold just the ratios that would give the same readings" (
  level: Level,
  driver: Teeth,
  follower: Teeth,
  is_reversed: Bool,
  runs: [Notches; 2],
  count: u8,
) {
  hidden = Fraction(if is_reversed { -driver } else { driver }, follower)
  readings = runs[..1 + count % 2].map(notches => clue_from(hidden, notches, level.marks))
  bands = possible(readings)
  expect bands.any(band => band.holds(hidden))
  for top in -5 * follower..5 * follower {
    guess = Fraction(top, follower)
    fits = readings.all(clue => clue_from(guess, clue.notches, clue.marks) == clue)
    expect bands.any(band => band.holds(guess)) == fits
  }
}

test "a twelfth of a turn is never ambiguous" (level: Level, serial: u16) {
  var played = Game(level, serial)
  for setting in level.settings() {
    played.record(Run { setting, notches: 1 })
    expect Dial.all.all(which => possible(clues(played, setting, which)).size == 1)
  }
}

test "no runs, at any settings, rule out the truth" (level: Level, serial: u16, runs: List<Run>) {
  var played = Game(level, serial)
  for run in runs { played.record(run) }

  for setting in level.settings() {
    for which in Dial.all {
      truth = played.box.ratio(setting, which)
      expect possible(clues(played, setting, which)).any(band => band.holds(truth))
    }
  }
}

fn read_decimal(text: Str) -> Fraction {
  (_, places) = text.cut('.')
  digits = text.replace("−", "-").replace(".", "").to_int() else panic("that isn't a decimal")
  Fraction(digits, 10.pow(places?.size else 0))
}

test "a band's words take in all of it, and at most a hundredth more at each end" (
  level: Level,
  driver: Teeth,
  follower: Teeth,
  factor: Teeth,
  is_reversed: Bool,
  notches: Notches,
) {
  hidden = Fraction(-driver, follower)
  band = possible([clue_from(hidden, notches, level.marks)]).first_where(it => it.holds(hidden))
    else panic("the truth isn't on the chart")
  lane = Fraction(if is_reversed { -factor } else { factor }, 25)
  rest = band.divided_by(lane)
  (low, high) = rest.to_text().cut_text(" to ")
  words = Band { low: read_decimal(low), high: read_decimal(high else "") }
  expect not rest.low.is_below(words.low) and not words.high.is_below(rest.high)
  expect rest.low.to_float() - words.low.to_float() < 0.01
  expect words.high.to_float() - rest.high.to_float() < 0.01

  wanted = hidden.divided_by(lane)
  expect not wanted.is_below(rest.low) and not rest.high.is_below(wanted)
}
