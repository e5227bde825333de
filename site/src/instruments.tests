// The first box is 16:24 and 15:12 at the front, and 30:18 and 20:32 at the rear, on 60 marks.
import test_tabs { css, open_tab, wait }
import ./player { crank, dials, go_to, set_levers }

with test_tabs

test "the dials show where the shafts stopped" {
  tab = open_tab("/")
  expect dials(tab) == ["0 of 60", "0 of 60"]

  // The ratios are −2/3 and 10/9, and 1/9 of 60 marks is nearest to 7.
  crank(tab, 1)
  expect dials(tab) == ["20 of 60", "7 of 60"]
  expect tab.attribute(css(`[aria-label="Road dial"] .needle`), "transform") == "rotate(42.00)"
  crank(tab, 9)
  expect dials(tab) == ["0 of 60", "0 of 60"]
}

test "the levers choose the lanes, and moving one zeroes the dials" {
  tab = open_tab("/")
  crank(tab, 1)
  set_levers(tab, "2B")
  expect dials(tab) == ["0 of 60", "0 of 60"]

  // The ratios are −5/4 and 25/32, so 2 1/4 turns leave 11.25 and 45.47 marks.
  crank(tab, 2, twelfths: 3)
  expect dials(tab) == ["11 of 60", "45 of 60"]
}

test "the needles are covered and still while the crank turns" {
  tab = open_tab("/")
  tab.click("5")
  tab.click("Turn the crank")
  wait(600ms)
  expect tab.count(css(".shutter.shut")) == 2 and dials(tab) == ["…", "…"]
  expect tab.attribute(css(`[aria-label="Road dial"] .needle`), "transform") == "rotate(0.00)"
  wait(2s)
  expect tab.count(css(".shutter.shut")) == 0 and dials(tab) == ["40 of 60", "33 of 60"]
}

test "a dial's numerals and ticks follow the level's marks" {
  tab = open_tab("/")
  go_to(tab, :grand_tour)
  expect tab.texts(css(`[aria-label="Road dial"] text`)) == ["0", "2", "4", "6", "8", "10"]
  ticks = tab.attribute(css(`[aria-label="Road dial"] .ticks:not(.major)`), "d") else ""
  expect ticks.bytes.count(letter => letter == 'M') == 12
}
