import test_tabs { BrowserTab, css, open_tab, wait }
import ./deal { deal }
import ./helpers { text_of }
import ./level { Level }
import ./player { bench, build, give_up, go_to, lane_ratios, notes, stars, title }

with test_tabs

test "each level keeps its own game" {
  tab = open_tab("/")
  build(tab, "30:20")
  go_to(tab, :grand_tour)
  expect lane_ratios(tab) == "? ? ? ? ? ? ?"
  tab.click("Front lever 3")
  tab.click("Lane C idler")
  go_to(tab, :club_run)
  expect lane_ratios(tab) == "−3/2 ? ? ?" and tab.is_checked("Front lever 1")
  expect tab.texts(css(".prompt b")) == ["Lane 1 driver:"]
}

test "another box starts afresh, and the best stars are kept" {
  tab = open_tab("/")
  build(tab, "16:24 15:12 30:18 20:32")
  tab.click("Try the lock")
  expect stars(tab) == 3
  tab.click("Another Club Run")
  expect title(tab) == "Club Run · No. 2" and lane_ratios(tab) == "? ? ? ?"
  give_up(tab)
  tab.reload()
  expect stars(tab) == 3 and tab.is_visible("You force the case open.")
  tab.click("On to the Hill Climb")
  expect title(tab) == "Hill Climb · No. 1"
}

test "the page deals each level's numbered boxes in order, just as the other tests see them" {
  level = each(Level.club_run, :hill_climb, :time_trial, :classic, :grand_tour)
  tab = open_tab("/")
  go_to(tab, level)
  for serial in 1..=3 {
    box = deal(level, serial)
    expect title(tab) == "{level.title} · No. {serial}"
    expect tab.texts(css(".tray-wheel span")) == box.tray.map(wheel => "{wheel}")
    give_up(tab)
    expect bench(tab, level: level) == text_of(level, box.secret)
    tab.click("Another {level.title}")
  }
}

fn scroll_down_and_press(tab: BrowserTab, button: Str) {
  tab.scroll_by(css(".onward"), 0.0, 5000.0)
  wait(1s)
  tab.click(button)
}

// The page is at its top, with the advice, the box's name and the crank in view.
fn expect_top_of(tab: BrowserTab, box_title: Str, height: Int) {
  expect title(tab) == box_title and tab.bounding_box(css(".page")).y == 0.0
  for part in tab.bounding_boxes(css(".advice, .nameplate, .handle")) {
    expect 0.0 <= part.y and part.y + part.height <= F64(height)
  }
}

test "the next box is shown from the top of the page" {
  set_time_limit(120s)
  (width, height) = each((390, 844), (320, 568), (1024, 768))
  tab = open_tab("/")
  tab.set_frame_rate(4)
  tab.resize(width, height)
  build(tab, "16:24 15:12 30:18 20:32")
  tab.click("Try the lock")
  scroll_down_and_press(tab, "On to the Hill Climb")
  expect_top_of(tab, "Hill Climb · No. 1", height)
  give_up(tab)
  scroll_down_and_press(tab, "Another Hill Climb")
  expect_top_of(tab, "Hill Climb · No. 2", height)
}

test "every way on from an open case, at every level, leads to the top of a box" {
  set_time_limit(180s)
  (level, is_solved) = (each(Level.all), each(false, true))
  tab = open_tab("/")
  tab.set_frame_rate(4)
  tab.resize(320, 568)
  go_to(tab, level)
  if is_solved {
    build(tab, text_of(level, deal(level, 1).secret), level: level)
    tab.click("Try the lock")
  } else {
    give_up(tab)
  }

  // The button that deals comes last, so the case is still open for each.
  for button in tab.texts(css(".onward button")) {
    go_to(tab, level)
    if is_solved { scroll_down_and_press(tab, button) } else { tab.press_in(button, "enter") }
    goal = Level.all.first_where(it => button.ends_with(it.title)) else panic("it names no level")
    expect_top_of(tab, "{goal.title} · No. {if goal == level { 2 } else { 1 }}", 568)
  }
}

test "a double click on the way to the next box doesn't turn its crank" {
  set_time_limit(120s)
  tab = open_tab("/")
  tab.set_frame_rate(4)
  tab.resize(390, 600)
  crank_button = tab.bounding_box("Turn the crank")
  give_up(tab)
  tab.hover("Another Club Run")
  tab.scroll_by("Another Club Run", 0.0, tab.bounding_box("Another Club Run").y - crank_button.y)
  wait(1s)
  expect tab.bounding_box("Another Club Run").overlaps(crank_button)
  tab.double_click("Another Club Run")
  wait(2s)
  expect title(tab) == "Club Run · No. 2" and notes(tab).is_empty()
}
