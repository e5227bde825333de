// On a phone, the tray's reminder repeats what the chart says about the chosen lane.
import test_tabs { css, open_tab }
import ./player { build, crank, go_to }

with test_tabs

test "on a phone the tray repeats what the chart says about the chosen lane" {
  tab = open_tab("/")
  tab.resize(360, 740)
  crank(tab, 0, twelfths: 1)
  expect tab.texts(css(".reminder")) == ["Lane 1 is −0.70 to −0.50"]
  build(tab, "16:24")
  tab.click("Lane A driver")
  expect tab.texts(css(".reminder")) == ["If lane 1 is right, lane A is −1.95 to −1.65"]
  expect not tab.overflows_horizontally(css("html"))
  expect tab.bounding_box(css("table")).width <= 360.0 - 20.0
}

test "the tray's reminder follows the lever, and gives the final drive the road dial's range" {
  tab = open_tab("/")
  tab.resize(360, 740)
  go_to(tab, :classic)

  // At 2A the ratios are −5/3 and −7/10, so the needles pass −3 and −1 of their 24 marks.
  tab.click("Front lever 2")
  crank(tab, 0, twelfths: 1)
  expect tab.texts(css(".reminder")) == ["Lane 2 is −1.75 to −1.25"]
  build(tab, "- 25:15", level: :classic)
  tab.click("Final driver")
  expect tab.texts(css(".reminder")) == ["If lane 2 is right, A × final is 0.15 to 0.45"]
}
