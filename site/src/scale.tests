fn labels(low: F64, high: F64) -> Text {
  Scale { low, high }.ticks().map(tick => tick.text).join(" ")
}

test "ticks fall on round numbers, with the decimals that they need" {
  expect labels(-5.0, 5.0) == "−4 −2 0 2 4"
  expect labels(-1.11, -0.09) == "−1.0 −0.8 −0.6 −0.4 −0.2"
  expect labels(0.955, 1.005) == "0.96 0.97 0.98 0.99 1.00"
}

test "a scale closes in on the bands, within the whole range" {
  expect Scale.around([whole_range]) == Scale { low: -5.0, high: 5.0 }
  expect Scale.around([Band { low: Fraction(1, 1), high: Fraction(3, 2) }])
    == Scale { low: 0.0, high: 2.5 }
}
