import test_tabs { css, open_tab }
import ./player { build, crank, go_to, lane_ratios, lane_wheels, set_levers }

with test_tabs

test "the bench starts empty, and the tray has the box's wheels in order" {
  tab = open_tab("/")
  expect tab.texts(css(".tray-wheel span")).join(" ") == "12 15 16 18 20 24 30 32 36"
  expect lane_ratios(tab) == "? ? ? ?" and tab.count(css(".mounted")) == 0
}

test "two picks fill a lane, and a third replaces its follower" {
  tab = open_tab("/")
  tab.click("30 teeth")
  tab.click("20 teeth")
  expect lane_wheels(tab, "1") == "30:20" and lane_ratios(tab) == "−3/2 ? ? ?"
  tab.click("36 teeth")
  expect lane_wheels(tab, "1") == "30:36" and lane_ratios(tab) == "−5/6 ? ? ?"
  expect tab.texts(css(`.tray-wheel[aria-pressed="true"] span`)) == ["30", "36"]
}

test "a wheel goes back when it's picked again, or when Delete or Backspace is pressed on its peg" {
  tab = open_tab("/")
  build(tab, "30:20 12:15")
  tab.click("30 teeth")
  tab.press_in("Lane 2 follower", each("delete", "backspace"))
  expect lane_wheels(tab, "1") == "20" and lane_wheels(tab, "2") == "12"
}

test "choosing a peg moves the lever to its lane" {
  tab = open_tab("/")
  tab.click("Lane B follower")
  expect tab.is_checked("Rear lever B") and tab.is_checked("Front lever 1")
  expect tab.texts(css(".lane.idle .name")) == ["lane 2", "lane A"]
  expect tab.texts(css(".prompt b")) == ["Lane B follower:"]
}

test "after the levers move, wheels go to the empty lane and not over finished work" {
  tab = open_tab("/")
  build(tab, "16:24 - 30:18")
  set_levers(tab, "2B")
  tab.click("15 teeth")
  tab.click("12 teeth")
  expect lane_ratios(tab) == "−2/3 −5/4 −5/3 ?"
  tab.click("Rear lever A")
  expect tab.texts(css(".prompt b")) == ["Lane A driver:"]
}

test "the player's train turns with the crank" {
  tab = open_tab("/")
  build(tab, "30:20 - 12:36")
  crank(tab, 0, twelfths: 3)
  expect tab.attribute(css(`[data-shaft="crank"] .pointer`), "transform") == "rotate(90.00)"
  expect tab.attribute(css(`[data-shaft="middle"] .pointer`), "transform") == "rotate(225.00)"
  expect tab.attribute(css(`[data-shaft="road"] .pointer`), "transform") == "rotate(45.00)"
}

test "an idler reverses its lane, and has to be small" {
  tab = open_tab("/")
  expect not tab.is_visible("Lane 1 idler")
  go_to(tab, :hill_climb)
  build(tab, "30:20", level: :hill_climb)
  tab.click("Lane 1 idler")
  tab.click("21 teeth")
  expect tab.is_visible("That wheel is too large. An idler has at most 18 teeth.")
  expect lane_ratios(tab) == "−3/2 ? ? ?"
  tab.click("16 teeth")
  expect lane_wheels(tab, "1") == "30:16:20" and lane_ratios(tab) == "3/2 ? ? ?"
}

test "while an idler's peg is chosen, the tray grays the free wheels that are too large for it" {
  tab = open_tab("/")
  go_to(tab, :hill_climb)
  build(tab, "40:30", level: :hill_climb)
  tab.click("Lane 1 idler")
  expect tab.texts(css(".prompt")) == [
    "Lane 1 idler: a wheel of up to 18 teeth reverses the lane. Pick a faded one to take it off.",
  ]
  expect tab.texts(css(".unsuited span")).join(" ") == "20 21 24 25 28 35 36"
  tab.click("Lane 2 driver")
  expect tab.count(css(".unsuited")) == 0
}

test "a wheel is drawn with as many teeth as it says, and turned as far as its shaft" {
  tab = open_tab("/")
  build(tab, "12")
  crank(tab, 0, twelfths: 2)

  // Each tooth has six corners.
  expect (tab.attribute(css(".mounted .rotor path"), "d") else "").split('L').list().size == 12 * 6
  expect tab.attribute(css(".mounted .rotor"), "transform") == "rotate(60.00)"
}

test "the player's train turns through the engaged lanes, and stops at an unfinished one" {
  tab = open_tab("/")
  build(tab, "30:20 12:24 16:32")
  tab.click("Rear lever B")
  crank(tab, 0, twelfths: 3)
  expect tab.attribute(css(`[data-shaft="middle"] .pointer`), "transform") == "rotate(315.00)"
  expect tab.attribute(css(`[data-shaft="road"] .pointer`), "transform") == "rotate(0.00)"
}
