import test_tabs { css, open_tab }
import ./player { build, crank, go_to, notes, ranges }

with test_tabs

test "a large turn is ambiguous until a small one settles it" {
  tab = open_tab("/")
  expect ranges(tab) == ["no readings yet", "no readings yet"]
  crank(tab, 1)
  expect ranges(tab) == ["10 ranges fit: try a smaller turn", "10 ranges fit: try a smaller turn"]
  crank(tab, 0, twelfths: 1)
  expect ranges(tab) == ["−0.675 to −0.658", "1.108 to 1.125"]
}

test "the middle dial's readings carry over to another rear lane, and no others do" {
  tab = open_tab("/")
  crank(tab, 0, twelfths: 1)
  tab.click("Rear lever B")
  expect ranges(tab) == ["−0.70 to −0.50", "no readings yet"]
  tab.click("Front lever 2")
  expect ranges(tab) == ["no readings yet", "no readings yet"]
}

test "the player's ratio is marked on the line, and judged against the bands" {
  tab = open_tab("/")
  crank(tab, 0, twelfths: 1)
  build(tab, "20:32 - 36:12")
  expect tab.texts(css(".own"))
    == ["Yours is −0.6250, which fits", "Yours is 1.8750, which doesn't fit"]
  expect tab.texts(css(".strip .remainder")) == ["If lane 1 is right, lane A is −2.08 to −1.76"]

  // The middle dial's line runs from −1.1 to −0.1, and the road dial's from 0.7 to 1.7.
  expect tab.attribute(css(`[data-dial="middle"] .bands`), "d")
    == "M152.00 12.0H228.00v30.0H152.00Z"
  expect tab.attribute(css(`[data-dial="middle"] .marker`), "d") == "M180.5 10l-5 -9h10l-5 9v32"
  expect tab.attribute(css(`[data-dial="road"] .marker`), "d") == "M380 6l-10 -5v10Z"
}

test "a jump from a tiny turn to a huge one leaves a gap to fill" {
  tab = open_tab("/")
  crank(tab, 0, twelfths: 1)
  crank(tab, 12)

  // Twelve turns repeat every 1/12, so −2/3 and −7/12 both fit, and so does a sliver below −1/2.
  expect ranges(tab)[0] == "3 ranges fit: try a turn in between"
}

test "each run has its own row of bars, and a ratio below the scale gets an arrow" {
  tab = open_tab("/")
  crank(tab, 0, twelfths: 1)
  crank(tab, 1)
  build(tab, "36:12")

  // The line is 1/12 long and begins at −17/24. The runs allow from −7/10 and from −27/40.
  rows = [1, 2].map(
    row => tab.attribute(css(`[data-dial="middle"] .bars:nth-of-type(` + "{row})"), "d") else ""
  )
  expect rows[0].starts_with("M38.00 ")
    and rows[1].starts_with("M152.00 ")
    and rows[1].contains("H228.00")
  expect tab.attribute(css(`[data-dial="middle"] .marker`), "d") == "M0 6l10 -5v10Z"
}

test "with a final drive, what's left to find is the rear lane times that" {
  tab = open_tab("/")
  go_to(tab, :classic)

  // At 1A the lanes are −15/16, 21/40 and 4/5, on 24 marks. The last two make 0.42.
  crank(tab, 0, twelfths: 1)
  crank(tab, 2)
  expect notes(tab) == ["2 | 1A | 2 | 3 | 5", "1 | 1A | 1/12 | 22 | 23"]
  build(tab, "30:32", level: :classic)
  expect tab.texts(css(".strip .remainder")) == ["If lane 1 is right, A × final is 0.411 to 0.434"]

  // At 2B they're −5/3, −35/18 and 4/5, so the road needle passes 5.19 marks.
  build(tab, "- 25:15", level: :classic)
  tab.click("Rear lever B")
  crank(tab, 0, twelfths: 1)
  expect tab.texts(css("h2", text: "Ratios at 2B")) == ["Ratios at 2B"]
  expect tab.texts(css(".strip .remainder")) == ["If lane 2 is right, B × final is −1.65 to −1.35"]
}

test "nothing is said of the rear lane while several ranges fit" {
  tab = open_tab("/")
  build(tab, "16:24")
  expect tab.texts(css(".own")) == ["Yours is −0.6667", ""]
  crank(tab, 1)
  expect tab.count(css(".strip .remainder")) == 0
  crank(tab, 0, twelfths: 1)
  expect tab.count(css(".strip .remainder")) == 1
}

test "a ratio fits if it's in any of the ranges" {
  tab = open_tab("/")
  crank(tab, 1)
  build(tab, "20:12")
  expect tab.texts(css(".own")) == ["Yours is −1.6667, which fits", ""]
}
