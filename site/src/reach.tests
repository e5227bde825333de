// Everything on the bench is in reach, in any window that's at least 320 wide and 216 high.
import random
import test_tabs { BrowserTab, css, open_tab }
import ./deal { deal }
import ./level { Level }
import ./player { build, crank, go_to, open_touch_screen }
import ./train

with test_tabs

// Presses a key, and expects to see the middle of the peg that it moves to. Where the tray is
// docked, all of that is to be seen too.
fn tab_to(tab: BrowserTab, peg: Str, key: Str, height: Int, is_docked: Bool) {
  tab.press(key)
  (place, tray) = (tab.bounding_box(peg), tab.bounding_box(css(".tray")))
  expect tab.is_focused(peg)
  expect 0.0 < place.y + place.height / 2.0 < min(tray.y, F64(height))
  expect not is_docked or tray.y + tray.height < F64(height) + 1.0
}

fn expect_pegs_in_reach(tab: BrowserTab, level: Level, height: Int, is_docked: Bool = false) {
  pegs = train.pegs(level)
  tab.focus("Turn the crank")
  for peg in pegs { tab_to(tab, peg.title(), "tab", height, is_docked) }
  tab.press("tab")
  for peg in pegs.reversed() {
    tab_to(tab, peg.title(), "shift+tab", height, is_docked)
    tab.click(peg.title())
  }

  expect tab.texts(css(".prompt b")) == ["Lane 1 driver:"]
}

// A step fails if its target is covered, or can't be scrolled to.
fn expect_tray_in_reach(tab: BrowserTab, level: Level) {
  tray = deal(level, 1).tray
  for wheel in tray { tab.hover("{wheel} teeth") }
  tab.click("{tray[0]} teeth")
  expect tab.attribute("Lane 1 driver", "aria-description") == "{tray[0]} teeth"
  tab.click("Undo")
  tab.hover("Try the lock")
  tab.click("Give up")
  tab.click("Force it open")
  expect tab.is_visible("You force the case open.")
}

fn expect_bench_in_reach(width: Int, height: Int, level: Level) {
  tab = open_tab("/")
  tab.resize(width, height)
  go_to(tab, level)
  crank(tab, 0, twelfths: 1)
  expect_pegs_in_reach(tab, level, height)
  expect_tray_in_reach(tab, level)
}

test "at 400% zoom, the whole bench is in reach" {
  set_time_limit(180s)
  expect_bench_in_reach(320, 256, each(Level.all))
}

test "on a small laptop at 300% zoom, the whole bench is in reach" {
  set_time_limit(180s)
  expect_bench_in_reach(455, 216, each(Level.all))
}

test "on a phone on its side, the whole bench is in reach" {
  set_time_limit(180s)
  expect_bench_in_reach(568, 232, each(Level.all))
}

// Fits the largest wheels, which make the largest pegs, in a train that the lock will refuse.
fn fit_largest(tab: BrowserTab, level: Level) {
  sizes = deal(level, 1).tray.reversed()[..2 * level.lanes().size].map(wheel => "{wheel}")
  build(tab, sizes.chunks(2).map(pair => pair.join(":")).join(" "), level: level)
}

test "in drawn windows every peg is in reach, along with the tray if there's room for both" {
  set_time_limit(180s)
  level = each(Level.all)
  var rng = random.new(Int(level))
  tab = open_touch_screen(1280, 800)
  go_to(tab, level)
  crank(tab, 0, twelfths: 1)
  fit_largest(tab, level)
  tab.click("Try the lock")
  for least_height in [216, 330, 440] {
    (width, height) = (320 + rng.below(400), least_height + rng.below(110))
    tab.resize(width, height)

    // No peg is as much as 180 pixels across, and the tray can grow by a line.
    room = F64(height) - tab.bounding_box(css(".tray")).height
    expect_pegs_in_reach(tab, level, height, is_docked: width <= 700 and room >= 200.0)
  }
}

test "on a small phone, the tray is in view along with whichever peg Tab is on" {
  set_time_limit(180s)
  tab = open_touch_screen(320, 568)
  go_to(tab, :grand_tour)
  crank(tab, 0, twelfths: 1)
  expect_pegs_in_reach(tab, :grand_tour, 568, is_docked: true)
}

test "a tray that's in view doesn't leave when the lock's complaint makes it taller" {
  set_time_limit(180s)
  tab = open_touch_screen(320, 216)
  crank(tab, 0, twelfths: 1)
  fit_largest(tab, :club_run)
  tab.click("Lane 1 driver")

  // This finds the shortest window in which the tray comes along with the first peg.
  var height = 216
  while tab.bounding_box(css(".tray")).y >= F64(height) {
    height += 10
    tab.resize(320, height)
  }

  before = tab.bounding_box(css(".tray"))
  tab.click("Try the lock")
  after = tab.bounding_box(css(".tray"))
  expect after.height > before.height and after.y + after.height < F64(height) + 1.0
}
