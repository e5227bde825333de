test "a dial shows the nearest mark, and a tie goes clockwise" {
  expect mark_at(Fraction(1, 4), 60) == 15
  expect mark_at(Fraction(1, 7), 60) == 9
  expect mark_at(Fraction(1, 24), 12) == 1
  expect mark_at(Fraction(-1, 24), 12) == 0
  expect mark_at(Fraction(239, 240), 60) == 0
}

test "a quarter turn back looks like three quarters forward" {
  expect mark_at(Fraction(-1, 4), 60) == 45
  expect mark_at(Fraction(3, 4), 60) == 45
  expect mark_at(Fraction(11, 4), 60) == 45
}

test "a small turn hides a difference that a large one shows" {
  (a, b) = (Fraction(17, 24), Fraction(5, 7))
  expect mark_at(position(a, 3), 24) == 4 and mark_at(position(b, 3), 24) == 4
  expect mark_at(position(a, 168), 24) == 22 and mark_at(position(b, 168), 24) == 0
}

test "no error builds up over a long turn" {
  expect mark_at(position(Fraction(-31, 33), 99 * 12), 60) == 0
}

test "an amount of cranking is written as a mixed number" {
  expect [1, 3, 12, 29, 1200].map(turns_text) == ["1/12", "1/4", "1", "2 5/12", "100"]
}

test "an amount is from a twelfth of a turn to a hundred turns" {
  expect read_amount("", 1) == 1 and read_amount(" 2 ", 3) == 27 and read_amount("100", 0) == 1200
  expect read_amount("0", 0) is none and read_amount("100", 1) is none
  expect read_amount(each("-1", "1.5", "ten", "9223372036854775807"), 6) is none
}
