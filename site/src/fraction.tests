test "fractions are compared by their value" {
  expect Fraction(12, 18).equals(Fraction(20, 30))
  expect not Fraction(12, 18).equals(Fraction(-20, 30))
  expect Fraction(-3, 2).is_below(Fraction(-4, 3))
  expect not Fraction(2, 4).is_below(Fraction(1, 2))
  expect Fraction(-2, 3).times(Fraction(-9, 4)).equals(Fraction(3, 2))
  expect Fraction(10, 9).divided_by(Fraction(-2, 3)).equals(Fraction(-5, 3))
}

test "a fraction is written in its lowest terms" {
  expect Fraction(18, 24).to_text() == "3/4"
  expect Fraction(-28, 20).to_text() == "−7/5"
  expect Fraction(30, 15).to_text() == "2"
  expect Fraction(0, 12).to_text() == "0"
}
