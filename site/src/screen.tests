import test_tabs { BrowserTab, css, open_blank_tab, open_tab }
import ./level { Level }
import ./player { bench, build, crank, give_up, go_to, lane_wheels, open_it }
import ./train

with test_tabs

test "on a phone the train stands upright, and nothing is wider than the screen" {
  set_time_limit(120s)
  tab = open_tab("/")
  tab.resize(360, 740)
  for level in [Level.club_run, Level.grand_tour] {
    go_to(tab, level)
    board = tab.bounding_box(css("#board"))
    expect board.height > 2.0 * board.width and not tab.overflows_horizontally(css("html"))
  }

  build(tab, "- - - - - - 31:16:18", level: :grand_tour)
  expect lane_wheels(tab, "F") == "31:16:18"
  tab.click("Give up")
  tab.click("Force it open")
  expect not tab.overflows_horizontally(css("html"))
}

test "in a narrow window, the peg that Tab moves to isn't left behind the tray" {
  tab = open_tab("/")
  tab.resize(390, 844)
  tab.focus("Turn the crank")
  for _ in 0..5 { tab.press("tab") }
  expect tab.is_focused("Lane A driver")
  expect not tab.bounding_box("Lane A driver").overlaps(tab.bounding_box(css(".tray")))
}

test "whichever peg the keyboard is on can be seen, going forward or back" {
  set_time_limit(120s)
  (width, height) = each((320, 568), (390, 844), (683, 384))
  tab = open_tab("/")
  tab.resize(width, height)
  go_to(tab, :grand_tour)

  // A reading and a long prompt make the tray taller.
  crank(tab, 0, twelfths: 1)
  tab.press_in("Lane 1 idler", "enter")
  tab.focus("Turn the crank")
  pegs = train.pegs(:grand_tour)
  for peg in pegs { step_to(tab, peg.title(), "tab") }
  tab.press("tab")
  for peg in pegs.reversed() { step_to(tab, peg.title(), "shift+tab") }
}

test "at 320 pixels, the longest shortlist fits and leaves every peg in reach" {
  set_time_limit(120s)
  tab = open_tab("/")
  tab.resize(320, 568)
  go_to(tab, :grand_tour)
  crank(tab, 0, twelfths: 1)
  crank(tab, 2)
  tab.click(open_it)
  expect tab.count(css(".entries button")) == 20
  expect not tab.overflows_horizontally(css("html, .paper, .entries button"))
  tab.focus("Turn the crank")
  for peg in train.pegs(:grand_tour) { step_to(tab, peg.title(), "tab") }
  tab.click("34:40")
  expect lane_wheels(tab, "1") == "34:40"
}

test "at 320 pixels, every peg is in reach, and the tray's buttons share a row that keeps still" {
  set_time_limit(120s)
  tab = open_blank_tab()
  if each(false, true) { tab.add_touch_screen() }
  tab.resize(320, 568)
  tab.visit("/")
  crank(tab, 99, twelfths: 11)
  crank(tab, 2)
  build(tab, "16:24 - 30:18 -")
  tab.focus("Turn the crank")
  for peg in train.pegs(:club_run) { step_to(tab, peg.title(), "tab") }
  buttons = tab.bounding_boxes(css(".lock button"))
  expect tab.texts(css(".lock button")) == ["Undo", "Give up", "Try the lock"]
  for button in buttons {
    expect 0.0 <= button.x and button.x + button.width <= 320.0
    expect button.y == buttons[0].y and button.y + button.height <= 568.0
    expect buttons.count(other => other.overlaps(button)) == 1
  }

  // The complaint is taller than what it replaces, and a finger may be about to tap again.
  build(tab, "- 15:12 - 32:20")
  tab.click("Try the lock")
  tab.click("32 teeth")
  place = tab.bounding_box("Undo")
  tab.click("Undo")
  expect tab.count(css(".fault")) == 1 and tab.bounding_box("Undo") == place
  tab.double_click("Undo")
  expect bench(tab) == "16:24 15:12 30:18 -"
}

fn step_to(tab: BrowserTab, peg: Str, key: Str) {
  tab.press(key)
  place = tab.bounding_box(peg)
  expect tab.is_focused(peg)
  expect 0.0 < place.y + place.height / 2.0 < tab.bounding_box(css(".tray")).y
}

test "on a small phone, the case's controls stay on the screen" {
  tab = open_tab("/")
  tab.resize(320, 568)
  button = tab.bounding_box("Turn the crank")
  expect button.x + button.width <= 320.0
}

test "the largest box fits the window, sealed or open, at the narrowest width of each layout" {
  set_time_limit(120s)
  tab = open_tab("/")
  go_to(tab, :grand_tour)
  crank(tab, 99, twelfths: 11)
  expect_fit(tab, css("html, .case, .paper, .tray"))
  give_up(tab)
  expect_fit(tab, css("html, .casing"))
}

fn expect_fit(tab: BrowserTab, parts: Str) {
  for width in [320, 421, 701, 761, 1101, 1281] {
    tab.resize(width, 800)
    expect not tab.overflows_horizontally(parts)
  }
}
