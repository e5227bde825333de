// Everything on the bench is in reach, in any window that's at least 320 wide and 216 high.
import random
import test_tabs { BrowserTab, css, open_tab }
import ./deal { deal }
import ./level { Level }
import ./player {
  bench, build, crank, fit_largest, give_up, go_to, lane_wheels, open_it, open_touch_screen,
  open_window,
}
import ./train

with test_tabs

// Presses a key, and expects to see the middle of the peg that it moves to. Where the tray is
// docked, all of that is to be seen too.
fn tab_to(tab: BrowserTab, peg: Str, key: Str, height: Int, is_docked: Bool) {
  tab.press(key)
  (place, tray) = (tab.bounding_box(peg), tab.bounding_box(css(".tray")))
  expect tab.is_focused(peg)
  expect 0.0 < place.y + place.height / 2.0 < min(tray.y, F64(height))
  expect not is_docked or tray.y + tray.height < F64(height) + 1.0
}

fn tab_through_pegs(tab: BrowserTab, level: Level, height: Int, is_docked: Bool = false) {
  tab.focus("Turn the crank")
  for peg in train.pegs(level) { tab_to(tab, peg.title(), "tab", height, is_docked) }
}

// Goes through the pegs and back, and presses each on the way back.
fn expect_pegs_in_reach(tab: BrowserTab, level: Level, height: Int, is_docked: Bool = false) {
  tab_through_pegs(tab, level, height, is_docked: is_docked)
  tab.press("tab")
  for peg in train.pegs(level).reversed() {
    tab_to(tab, peg.title(), "shift+tab", height, is_docked)
    tab.click(peg.title())
  }

  expect tab.texts(css(".prompt b")) == ["Lane 1 driver:"]
}

// A step fails if its target is covered, or can't be scrolled to.
fn expect_tray_in_reach(tab: BrowserTab, level: Level) {
  tray = deal(level, 1).tray
  for wheel in tray { tab.hover("{wheel} teeth") }
  tab.click("{tray[0]} teeth")
  expect tab.attribute("Lane 1 driver", "aria-description") == "{tray[0]} teeth"
  tab.click("Undo")
  tab.hover("Try the lock")
  give_up(tab)
  expect tab.is_visible("You force the case open.")
}

fn expect_bench_in_reach(width: Int, height: Int, level: Level) {
  tab = open_tab("/")
  tab.resize(width, height)
  go_to(tab, level)
  crank(tab, 0, twelfths: 1)
  expect_pegs_in_reach(tab, level, height)
  expect_tray_in_reach(tab, level)
}

test "at 400% zoom, the whole bench is in reach" {
  set_time_limit(180s)
  expect_bench_in_reach(320, 256, each(Level.all))
}

test "on a small laptop at 300% zoom, the whole bench is in reach" {
  set_time_limit(180s)
  expect_bench_in_reach(455, 216, each(Level.all))
}

test "on a phone on its side, the whole bench is in reach" {
  set_time_limit(180s)
  expect_bench_in_reach(568, 232, each(Level.all))
}

test "in drawn windows every peg is in reach, along with the tray if there's room for both" {
  set_time_limit(180s)
  level = each(Level.all)
  var rng = random.new(Int(level))
  tab = open_touch_screen(1280, 800)
  go_to(tab, level)
  crank(tab, 0, twelfths: 1)

  // The lock refuses this train, and its complaint makes the tray taller.
  fit_largest(tab, level, level.lanes().size)
  tab.click("Try the lock")
  for least_height in [216, 330, 440] {
    (width, height) = (320 + rng.below(400), least_height + rng.below(110))
    tab.resize(width, height)

    // No peg is as much as 180 pixels across, and the tray can grow by a line.
    room = F64(height) - tab.bounding_box(css(".tray")).height
    expect_pegs_in_reach(tab, level, height, is_docked: width <= 700 and room >= 200.0)
  }
}

test "in a narrow window, the peg that Tab moves to isn't left behind the tray" {
  tab = open_tab("/")
  tab.resize(390, 844)
  tab.focus("Turn the crank")
  for _ in 0..5 { tab.press("tab") }
  expect tab.is_focused("Lane A driver")
  expect not tab.bounding_box("Lane A driver").overlaps(tab.bounding_box(css(".tray")))
}

test "in the Grand Tour, the tray is in view along with whichever peg Tab is on" {
  set_time_limit(180s)
  (width, height, has_touch_screen) =
    each((320, 568, true), (320, 568, false), (390, 844, false), (683, 384, false))
  tab = open_window(width, height, has_touch_screen: has_touch_screen)
  go_to(tab, :grand_tour)

  // A reading and a long prompt make the tray taller.
  crank(tab, 0, twelfths: 1)
  tab.press_in("Lane 1 idler", "enter")

  // Pressing a peg may scroll the page, so the windows with a mouse are walked by key alone.
  if has_touch_screen {
    expect_pegs_in_reach(tab, :grand_tour, height, is_docked: true)
  } else {
    tab_through_pegs(tab, :grand_tour, height, is_docked: true)
    tab.press("tab")
    for peg in train.pegs(:grand_tour).reversed() {
      tab_to(tab, peg.title(), "shift+tab", height, true)
    }
  }
}

test "at 320 pixels, the longest shortlist fits and leaves every peg in reach" {
  set_time_limit(120s)
  tab = open_tab("/")
  tab.resize(320, 568)
  go_to(tab, :grand_tour)
  crank(tab, 0, twelfths: 1)
  crank(tab, 2)
  tab.click(open_it)
  expect tab.count(css(".entries button")) == 20
  expect not tab.overflows_horizontally(css("html, .paper, .entries button"))
  tab_through_pegs(tab, :grand_tour, 568)
  tab.click("34:40")
  expect lane_wheels(tab, "1") == "34:40"
}

test "at 320 pixels, every peg is in reach, and the tray's buttons share a row that keeps still" {
  set_time_limit(120s)
  tab = open_window(320, 568, has_touch_screen: each(false, true))
  crank(tab, 99, twelfths: 11)
  crank(tab, 2)
  build(tab, "16:24 - 30:18 -")
  tab_through_pegs(tab, :club_run, 568)
  buttons = tab.bounding_boxes(css(".tray-foot button"))
  expect tab.texts(css(".tray-foot button")) == ["Undo", "Give up", "Try the lock"]
  for button in buttons {
    expect 0.0 <= button.x and button.x + button.width <= 320.0
    expect button.y == buttons[0].y and button.y + button.height <= 568.0
    expect buttons.count(other => other.overlaps(button)) == 1
  }

  // The complaint is taller than what it replaces, and a finger may be about to tap again.
  build(tab, "- 15:12 - 32:20")
  tab.click("Try the lock")
  tab.click("32 teeth")
  place = tab.bounding_box("Undo")
  tab.click("Undo")
  expect tab.count(css(".fault")) == 1 and tab.bounding_box("Undo") == place
  tab.double_click("Undo")
  expect bench(tab) == "16:24 15:12 30:18 -"
}

test "a tray that's in view doesn't leave when the lock's complaint makes it taller" {
  set_time_limit(180s)
  tab = open_touch_screen(320, 216)
  crank(tab, 0, twelfths: 1)
  fit_largest(tab, :club_run, 4)
  tab.click("Lane 1 driver")

  // This finds the shortest window in which the tray comes along with the first peg.
  var height = 216
  while tab.bounding_box(css(".tray")).y >= F64(height) {
    height += 10
    tab.resize(320, height)
  }

  before = tab.bounding_box(css(".tray"))
  tab.click("Try the lock")
  after = tab.bounding_box(css(".tray"))
  expect after.height > before.height and after.y + after.height < F64(height) + 1.0
}
