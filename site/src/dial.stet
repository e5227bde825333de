// How far the crank turns, and what a dial shows afterward. Clockwise turns are positive.
import ./fraction { Fraction }

// The crank has a ratchet, which lets it stop at each twelfth of a turn.
pub const notches_per_turn = 12
pub const most_turns = 100

pub type Notches = Int where 1 <= it <= most_turns * notches_per_turn

// How many marks there are round a dial's face.
pub type Marks = Int where 1 <= it <= 60

// Where a shaft ends up, in turns from zero, if it makes `ratio` turns for each of the crank's.
pub fn position(ratio: Fraction, notches: Notches) -> Fraction {
  claim result.top * ratio.bottom * 12 == ratio.top * notches * result.bottom

  ratio.times(Fraction(notches, notches_per_turn))
}

// How many marks a needle has passed, to the nearest one. A tie goes to the clockwise side.
// This is the only place where a shaft's position is rounded.
pub fn marks_passed(turns: Fraction, marks: Marks) -> Int {
  spec error = 2 * (result * turns.bottom - turns.top * marks)
  claim -turns.bottom < error <= turns.bottom

  (2 * turns.top * marks + turns.bottom).floor_div(2 * turns.bottom)
}

// The mark that a dial shows when its shaft has stopped at this position.
pub fn mark_at(turns: Fraction, marks: Marks) -> Int {
  claim 0 <= result < marks
  claim (marks_passed(turns, marks) - result) % marks == 0

  marks_passed(turns, marks).floor_mod(marks)
}

// The mark that a dial shows after a run, if its shaft makes `ratio` turns for each of the crank's.
pub fn mark_after(ratio: Fraction, notches: Notches, marks: Marks) -> Int {
  claim stops_at(ratio, notches, marks, result)

  turns = position(ratio, notches)
  mark = mark_at(turns, marks)
  spec laps = marks_passed(turns, marks).floor_div(marks)
  prove is_nearest(ratio, notches, marks, laps * marks + mark)
  mark
}

// What a reading means: with some number of full turns added, it's the nearest mark to where the
// shaft stopped.
pub spec fn stops_at(ratio: Fraction, notches: Int, marks: Int, mark: Int) -> Bool {
  0 <= mark < marks and any laps: Int { is_nearest(ratio, notches, marks, laps * marks + mark) }
}

// The shaft makes `top / bottom` turns, and a tie goes to the clockwise side.
pub spec fn is_nearest(ratio: Fraction, notches: Int, marks: Int, passed: Int) -> Bool {
  (top, bottom) = (ratio.top * notches, ratio.bottom * 12)
  error = 2 * (passed * bottom - top * marks)
  -bottom < error <= bottom
}

// A dial gives away nothing about full turns, in either direction.
pub proof fn full_turns_are_uncounted(a: Fraction, b: Fraction, full_turns: Int, marks: Marks) {
  require b.bottom == a.bottom and b.top == a.top + full_turns * a.bottom
  claim mark_at(a, marks) == mark_at(b, marks)

  nearest_is_unique(b, marks, marks_passed(a, marks) + full_turns * marks)
  laps_drop_out(marks_passed(a, marks), full_turns, marks)
}

// A dial can't tell 12/18 of a turn from 20/30.
pub proof fn equal_positions_read_alike(a: Fraction, b: Fraction, marks: Marks) {
  require a.equals(b)
  claim mark_at(a, marks) == mark_at(b, marks)

  // The mark that's nearest to a is within half a mark of b too.
  passed = marks_passed(a, marks)
  error_b = 2 * (passed * b.bottom - b.top * marks)
  prove -b.bottom < error_b <= b.bottom
}

proof fn nearest_is_unique(turns: Fraction, marks: Marks, passed: Int) {
  require -turns.bottom < 2 * (passed * turns.bottom - turns.top * marks) <= turns.bottom
  claim passed == marks_passed(turns, marks)
}

proof fn laps_drop_out(passed: Int, laps: Int, marks: Marks) {
  claim (passed + laps * marks).floor_mod(marks) == passed.floor_mod(marks)
}

// Writes an amount of cranking in turns, as in "1/4", "3" or "2 5/12".
pub fn turns_text(notches: Int) -> Text {
  whole = notches / notches_per_turn
  part = Fraction(notches % notches_per_turn, notches_per_turn)
  if part.top == 0 { return "{whole}" }
  if whole == 0 { part.to_text() } else { "{whole} {part.to_text()}" }
}

// The same with its noun, as in "1/4 turn" or "3 turns".
pub fn amount_text(notches: Int) -> Text {
  "{turns_text(notches)} {if 0 < notches <= notches_per_turn { "turn" } else { "turns" }}"
}

// Reads the amount that a player has entered. A blank number of whole turns counts as zero.
pub fn read_amount(whole_turns: Str, twelfths: Int) -> Notches? {
  whole = if whole_turns.is_blank() { 0 } else { try whole_turns.trim().to_int() }
  if not (0 <= whole <= most_turns) { return none }
  Notches.of(whole * notches_per_turn + twelfths)
}
