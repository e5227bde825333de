import test_tabs { BoundingBox, BrowserTab, css, open_blank_tab, open_tab }
import ./deal { deal }
import ./geometry { Point }
import ./level { Lane, Level }
import ./player { bench, build, crank, give_up, go_to, lane_wheels, notes, open_it }
import ./train { Peg }

with test_tabs

test "on a phone the train stands upright, and nothing is wider than the screen" {
  set_time_limit(120s)
  tab = open_tab("/")
  tab.resize(360, 740)
  for level in [Level.club_run, Level.grand_tour] {
    go_to(tab, level)
    board = tab.bounding_box(css("#board"))
    expect board.height > 2.0 * board.width and not tab.overflows_horizontally(css("html"))
  }

  build(tab, "- - - - - - 31:16:18", level: :grand_tour)
  expect lane_wheels(tab, "F") == "31:16:18"
  tab.click("Give up")
  tab.click("Force it open")
  expect not tab.overflows_horizontally(css("html"))
}

test "on a phone the tray repeats what the chart says about the chosen lane" {
  tab = open_tab("/")
  tab.resize(360, 740)
  crank(tab, 0, twelfths: 1)
  expect tab.texts(css(".reminder")) == ["Lane 1 is −0.70 to −0.50"]
  build(tab, "16:24")
  tab.click("Lane A driver")
  expect tab.texts(css(".reminder")) == ["If lane 1 is right, lane A is −1.95 to −1.65"]
  expect not tab.overflows_horizontally(css("html"))
  expect tab.bounding_box(css("table")).width <= 360.0 - 20.0
}

test "the tray's reminder follows the lever, and gives the final drive the road dial's range" {
  tab = open_tab("/")
  tab.resize(360, 740)
  go_to(tab, :classic)

  // At 2A the ratios are −5/3 and −7/10, so the needles pass −3 and −1 of their 24 marks.
  tab.click("Front lever 2")
  crank(tab, 0, twelfths: 1)
  expect tab.texts(css(".reminder")) == ["Lane 2 is −1.75 to −1.25"]
  build(tab, "- 25:15", level: :classic)
  tab.click("Final driver")
  expect tab.texts(css(".reminder")) == ["If lane 2 is right, A × final is 0.15 to 0.45"]
}

test "in a narrow window, the peg that Tab moves to isn't left behind the tray" {
  tab = open_tab("/")
  tab.resize(390, 844)
  tab.focus("Turn the crank")
  for _ in 0..5 { tab.press("tab") }
  expect tab.is_focused("Lane A driver")
  expect not tab.bounding_box("Lane A driver").overlaps(tab.bounding_box(css(".tray")))
}

test "whichever peg the keyboard is on can be seen, going forward or back" {
  set_time_limit(120s)
  (width, height) = each((320, 568), (390, 844), (683, 384))
  tab = open_tab("/")
  tab.resize(width, height)
  go_to(tab, :grand_tour)

  // A reading and a long prompt make the tray taller.
  crank(tab, 0, twelfths: 1)
  tab.press_in("Lane 1 idler", "enter")
  tab.focus("Turn the crank")
  pegs = train.pegs(:grand_tour)
  for peg in pegs { step_to(tab, peg.title(), "tab") }
  tab.press("tab")
  for peg in pegs.reversed() { step_to(tab, peg.title(), "shift+tab") }
}

test "at 320 pixels, the longest shortlist fits and leaves every peg in reach" {
  set_time_limit(120s)
  tab = open_tab("/")
  tab.resize(320, 568)
  go_to(tab, :grand_tour)
  crank(tab, 0, twelfths: 1)
  crank(tab, 2)
  tab.click(open_it)
  expect tab.count(css(".entries button")) == 20
  expect not tab.overflows_horizontally(css("html, .paper, .entries button"))
  tab.focus("Turn the crank")
  for peg in train.pegs(:grand_tour) { step_to(tab, peg.title(), "tab") }
  tab.click("34:40")
  expect lane_wheels(tab, "1") == "34:40"
}

test "at 320 pixels, every peg is in reach, and the tray's buttons share a row that keeps still" {
  set_time_limit(120s)
  tab = open_blank_tab()
  if each(false, true) { tab.add_touch_screen() }
  tab.resize(320, 568)
  tab.visit("/")
  crank(tab, 99, twelfths: 11)
  crank(tab, 2)
  build(tab, "16:24 - 30:18 -")
  tab.focus("Turn the crank")
  for peg in train.pegs(:club_run) { step_to(tab, peg.title(), "tab") }
  buttons = tab.bounding_boxes(css(".lock button"))
  expect tab.texts(css(".lock button")) == ["Undo", "Give up", "Try the lock"]
  for button in buttons {
    expect 0.0 <= button.x and button.x + button.width <= 320.0
    expect button.y == buttons[0].y and button.y + button.height <= 568.0
    expect buttons.count(other => other.overlaps(button)) == 1
  }

  // The complaint is taller than what it replaces, and a finger may be about to tap again.
  build(tab, "- 15:12 - 32:20")
  tab.click("Try the lock")
  tab.click("32 teeth")
  place = tab.bounding_box("Undo")
  tab.click("Undo")
  expect tab.count(css(".fault")) == 1 and tab.bounding_box("Undo") == place
  tab.double_click("Undo")
  expect bench(tab) == "16:24 15:12 30:18 -"
}

fn step_to(tab: BrowserTab, peg: Str, key: Str) {
  tab.press(key)
  place = tab.bounding_box(peg)
  expect tab.is_focused(peg)
  expect 0.0 < place.y + place.height / 2.0 < tab.bounding_box(css(".tray")).y
}

test "on a small phone, the case's controls stay on the screen" {
  tab = open_tab("/")
  tab.resize(320, 568)
  button = tab.bounding_box("Turn the crank")
  expect button.x + button.width <= 320.0
}

test "on a small phone, every column of the notebook is inside its sheet" {
  set_time_limit(120s)
  (wheels, newer, older) = each(
    ("16:24 - 30:18 -", "40 yours too | 13 yours too", "23 yours too | 1 yours too"),
    ("24:16 - 30:20 -", "40 yours 0 | 13 yours 30", "23 yours 8 | 1 yours 49"),
  )
  tab = open_tab("/")
  tab.resize(320, 568)
  crank(tab, 99, twelfths: 11)
  crank(tab, 2)
  build(tab, wheels)
  expect notes(tab) == ["2 | 1A | 2 | {newer}", "1 | 1A | 99 11/12 | {older}"]
  for width in [320, 360, 421] {
    tab.resize(width, 568)
    for heading in ["Levers", "Turns", "Run"] {
      expect_whole_notebook(tab)
      tab.click(heading)
    }
  }
}

// The table keeps to the heading's width, and nothing spills out of its cell.
fn expect_whole_notebook(tab: BrowserTab) {
  heading = tab.bounding_box(css(`[aria-label="Notebook"] > header`))
  table = tab.bounding_box(css("table"))
  expect heading.x <= table.x and table.x + table.width <= heading.x + heading.width
  expect not tab.overflows_horizontally(css("html, .paper, th, td"))
}

test "the largest box fits the window, sealed or open, at the narrowest width of each layout" {
  set_time_limit(120s)
  tab = open_tab("/")
  go_to(tab, :grand_tour)
  crank(tab, 99, twelfths: 11)
  expect_fit(tab, css("html, .case, .paper, .tray"))
  give_up(tab)
  expect_fit(tab, css("html, .casing"))
}

fn expect_fit(tab: BrowserTab, parts: Str) {
  for width in [320, 421, 701, 761, 1101, 1281] {
    tab.resize(width, 800)
    expect not tab.overflows_horizontally(parts)
  }
}

test "in the Grand Tour, it's plain whose idler each + is" {
  set_time_limit(120s)
  tab = open_tab("/")
  go_to(tab, :grand_tour)
  build(tab, each("", "34:40 26:25"), level: :grand_tour)
  for width in [320, 390, 1366] {
    tab.resize(width, 800)
    for lane in Level.grand_tour.lanes() { expect_plain_owner(tab, lane) }
  }
}

test "at every level and width, each + is plainly its lane's, and is clear of all else" {
  set_time_limit(120s)
  level = each(Level.all.filter(it => it.idlers > 0))
  tab = open_tab("/")
  go_to(tab, level)
  expect_clear_pluses(tab, level)

  // The largest wheels leave the least room.
  sizes = deal(level, 1).tray.reversed()[..6].map(wheel => "{wheel}")
  build(tab, sizes.chunks(2).map(pair => pair.join(":")).join(" "), level: level)
  expect_clear_pluses(tab, level)
}

// These are the widths at which the drawing is smallest and largest, upright and lying down.
fn expect_clear_pluses(tab: BrowserTab, level: Level) {
  for width in [320, 700, 701, 1440] {
    tab.resize(width, 800)
    for lane in level.lanes() { expect_plain_owner(tab, lane) }
    pluses = tab.bounding_boxes(css(".peg.idler"))
    (tags, wheels) = (tab.bounding_boxes(css(".tag")), tab.bounding_boxes(css(".peg:not(.idler)")))
    expect not tab.overflows_horizontally(css(".peg.idler"))
    for plus in pluses {
      expect plus.height.is_near(plus.width, 0.1)
      expect pluses.count(other => other.overlaps(plus)) == 1
        and not tags.any(tag => tag.overlaps(plus))

      // A + is 28 units across, and a wheel's button reaches 2 units past the tips of its teeth.
      unit = plus.width / 28.0
      expect wheels.all(
        wheel => (center(wheel) - center(plus)).length()
          > (wheel.width + plus.width) / 2.0 - 2.0 * unit
      )
    }
  }
}

// A lane's + shows the lane's name, or else that lane's tag is the nearest to it.
fn expect_plain_owner(tab: BrowserTab, lane: Lane) {
  plus = css(`[aria-label="` + Peg { lane, role: :idler }.title() + `"]`)
  place = center(tab.bounding_box(plus))
  own_tag = tab.bounding_box(css(`[data-lane="` + lane.label() + `"] .tag`))
  nearest_tag = tab.bounding_boxes(css(".tag")).min_by(tag => (center(tag) - place).length())
  expect tab.texts(plus) == ["+{lane.label()}"] or nearest_tag == own_tag
}

fn center(box: BoundingBox) -> Point {
  Point { x: box.x + box.width / 2.0, y: box.y + box.height / 2.0 }
}
