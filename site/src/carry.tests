import test_tabs { BrowserTab, css, open_tab, wait }
import ./player { build, go_to, lane_ratios, lane_wheels, open_touch_screen, open_window }

with test_tabs

test "a wheel is dragged to a peg, exchanged with another, and dragged off the board" {
  tab = open_window(1366, 800)
  tab.drag("30 teeth", "Lane B driver")
  tab.drag("20 teeth", "Lane B follower")
  expect lane_ratios(tab) == "? ? ? −3/2" and tab.count(css(".mounted")) == 2
  tab.drag("Lane B driver", "Lane B follower")
  expect lane_wheels(tab, "B") == "20:30"
  tab.drag("Lane B driver", css(".prompt"))
  expect lane_wheels(tab, "B") == "30" and tab.count(css(".held")) == 0
}

test "a drag that's escaped from, or that ends nowhere, changes nothing" {
  tab = open_window(1366, 800)
  build(tab, "30:20")
  tab.hover("Lane 1 driver")
  tab.pointer_down()
  tab.hover("Lane A driver")
  expect tab.count(css(".held")) == 1 and tab.count(css(".peg.target")) == 1
  tab.press("escape")
  tab.pointer_up()
  expect lane_ratios(tab) == "−3/2 ? ? ?" and tab.count(css(".held, .peg.target")) == 0

  tab.drag("Lane 1 driver", css(`[data-shaft="middle"] .pin`))
  tab.hover("36 teeth")
  tab.pointer_down()
  tab.hover(css(".prompt"))
  tab.hover("36 teeth")
  tab.pointer_up()
  expect lane_wheels(tab, "1") == "30:20" and tab.count(css(".mounted")) == 2

  tab.press_in("12 teeth", "enter")
  expect lane_wheels(tab, "1") == "30:12"
  tab.click("36 teeth")
  expect lane_wheels(tab, "1") == "30:36"
}

test "only a small wheel can be dropped on an idler's peg" {
  tab = open_window(1366, 800)
  go_to(tab, :hill_climb)
  build(tab, "36:40", level: :hill_climb)
  tab.drag("20 teeth", "Lane 1 idler")
  expect lane_wheels(tab, "1") == "36:40"
  tab.drag("12 teeth", "Lane 1 idler")
  expect lane_wheels(tab, "1") == "36:12:40"
}

test "a finger lifts a wheel by resting on it" {
  tab = open_touch_screen(1366, 800)
  tab.finger_down("24 teeth", 20.0, 20.0)
  wait(1s)
  tab.finger_move("Lane 2 follower", 30.0, 30.0)
  tab.finger_up()
  expect lane_wheels(tab, "2") == "24" and tab.count(css(".mounted")) == 1
}

test "on a phone, a wheel that's let go over the tray doesn't land on a peg behind it" {
  tab = open_touch_screen(390, 740)
  build(tab, "16:24 15:12 30:18 20:32")
  scroll_board_to(tab, 16.0)
  expect tab.bounding_box("36 teeth").overlaps(tab.bounding_box("Lane B driver"))
  tab.finger_down("36 teeth", 20.0, 20.0)
  wait(1s)
  expect tab.count(css(".held")) == 1
  tab.finger_up()
  expect lane_ratios(tab) == "−2/3 −5/4 −5/3 −5/8"
}

test "a wheel lands on a peg if that's in sight, and otherwise goes back to the tray" {
  set_time_limit(120s)
  (width, height, pegs_in_sight) = each((390, 800, 4), (390, 900, 6), (700, 950, 4), (1366, 500, 8))
  tab = open_tab("/")
  tab.resize(width, height)
  scroll_board_to(tab, 16.0)
  var in_sight = 0
  for peg in train.pegs(:club_run) {
    (place, tray) = (tab.bounding_box(peg.title()), tab.bounding_box(css(".tray")))
    (x, y) = (place.x + place.width / 2.0, place.y + place.height / 2.0)
    tab.hover("24 teeth")
    tab.pointer_down()
    tab.point_at(css(".tray"), x - tray.x, y - tray.y)
    is_in_sight = y < tray.y
    expect tab.count(css(".peg.target")) == if is_in_sight { 1 } else { 0 }
    tab.pointer_up()
    if is_in_sight {
      in_sight += 1
      expect tab.attribute(peg.title(), "aria-description") == "24 teeth"
    } else {
      expect tab.count(css(".mounted")) == 0
    }
  }

  expect in_sight == pegs_in_sight
}

// A test's pointer can't leave the window, so this tries the decision itself.
test "a point above or below the window, or behind the tray, is out of sight" {
  (y, tray_top, is_seen) = each(
    (-50.0, 300.0, false),
    (-0.5, 300.0, false),
    (0.0, 300.0, true),
    (299.5, 300.0, true),
    (300.0, 300.0, false),
    (499.5, 700.0, true),
    (500.0, 700.0, false),
  )
  tray = page.Rect { x: 0.0, y: tray_top, width: 1366.0, height: 150.0 }
  expect is_in_sight(Point { x: 600.0, y }, tray, (1366, 500)) == is_seen
}

// Scrolls until the top of the board is this far down the window.
fn scroll_board_to(tab: BrowserTab, top: F64) {
  tab.hover(css(".prompt"))
  tab.scroll_by(css(".prompt"), 0.0, tab.bounding_box(css("#board")).y - top)
  wait(1s)
}
