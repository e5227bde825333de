import test_tabs { BrowserTab, css, open_tab, wait }
import ./geometry { Point, polar }
import ./player { build, caption, case_reads, dials, go_to, notes, open_touch_screen, sweep }

with test_tabs

test "a run is noted with the levers that it began with" {
  tab = open_tab("/")
  tab.click("Turn the crank")
  wait(200ms)
  tab.click("Front lever 2")
  wait(2s)
  expect notes(tab) == ["1 | 1A | 1 | 20 | 7"]
  expect dials(tab) == ["0 of 60", "0 of 60"]
}

test "a second press while the crank turns doesn't change the run" {
  tab = open_tab("/")
  tab.click("Turn the crank")
  wait(200ms)
  tab.click("5")
  tab.click("Turn the crank")
  wait(3s)
  expect notes(tab) == ["1 | 1A | 1 | 20 | 7"]
}

test "leaving a level while the crank turns notes the run in neither" {
  tab = open_tab("/")
  tab.click("Turn the crank")
  wait(200ms)
  go_to(tab, :classic)
  wait(2s)
  expect notes(tab).is_empty() and dials(tab) == ["0 of 24", "0 of 24"]
  go_to(tab, :club_run)
  expect notes(tab).is_empty()
}

test "winding the crank by hand makes a run when it's let go" {
  tab = open_tab("/")
  sweep(tab, [2])
  tab.pointer_down()
  sweep(tab, [5, 8, 11, 14, 18, 17])
  expect tab.is_visible("1 1/4 turns") and dials(tab) == ["…", "…"] and notes(tab).is_empty()
  tab.pointer_up()
  expect notes(tab) == ["1 | 1A | 1 1/4 | 10 | 23"] and dials(tab) == ["10 of 60", "23 of 60"]
  expect tab.is_visible("1 1/4 turns")
}

test "a click on the crank, or winding it backward, makes no run" {
  tab = open_tab("/")
  tab.click(css(".handle"))
  sweep(tab, [0])
  tab.pointer_down()
  sweep(tab, [-2, -4])
  tab.pointer_up()
  expect notes(tab).is_empty() and dials(tab) == ["0 of 60", "0 of 60"]
}

test "the crank can't be grabbed while it's turning" {
  tab = open_tab("/")
  tab.click("Turn the crank")
  sweep(tab, [0])
  tab.pointer_down()
  sweep(tab, [3])
  tab.pointer_up()
  wait(1500ms)
  expect notes(tab) == ["1 | 1A | 1 | 20 | 7"]
}

test "a touch that's interrupted makes no run, and frees the crank" {
  tab = open_touch_screen(1280, 800)
  tab.finger_down(css(".handle"), 58.0, 15.0)
  tab.finger_move(css(".handle"), 100.0, 58.0)
  expect tab.is_visible("1/4 turn")
  tab.finger_move(css(".handle"), 58.0, 100.0)
  tab.finger_move(css(".handle"), 15.0, 43.0)
  expect tab.is_visible("3/4 turn")
  tab.cancel_touch()
  expect notes(tab).is_empty() and dials(tab) == ["0 of 60", "0 of 60"]
}

test "the crank can't be wound back past zero, or on past a hundred turns" {
  set_time_limit(120s)
  tab = open_tab("/")
  sweep(tab, [0])
  tab.pointer_down()
  sweep(tab, [-2, -4, -1])
  expect caption(tab) == "1/4 turn"
  sweep(tab, List.filled_by(250, step => 4 + 5 * step))
  tab.pointer_up()
  expect notes(tab) == ["1 | 1A | 100 | 20 | 7"]
}

test "a second finger on the crank doesn't wind it" {
  tab = open_touch_screen(1280, 800)
  tab.finger_down(css(".handle"), 58.0, 15.0)
  tab.finger_down(css(".handle"), 95.0, 58.0, finger: 2)
  tab.finger_move(css(".handle"), 58.0, 10.0)
  tab.finger_move(css(".handle"), 100.0, 58.0, finger: 2)
  expect caption(tab) == "0 turns"
  tab.finger_up(finger: 2)
  tab.finger_up()
  expect notes(tab) == []
}

type Meddler = finger_that_leaves | finger_that_stays | mouse

test "a run is as long as the first hand wound it, whatever else touches the crank" {
  set_time_limit(120s)
  meddler = each(Meddler.all)
  tab = open_touch_screen(1280, 800)
  handle = css(".handle")
  middle = tab.bounding_box(handle).width / 2.0
  tab.finger_down(handle, middle, 10.0)
  tab.finger_move(handle, middle + 40.0, middle)
  if meddler == :mouse {
    sweep(tab, [8])
    tab.pointer_down()
    sweep(tab, [11])
    tab.pointer_up()
  } else {
    tab.finger_down(handle, 10.0, middle, finger: 2)
    tab.finger_move(handle, 20.0, 20.0, finger: 2)
    if meddler == :finger_that_leaves { tab.finger_up(finger: 2) }
  }

  expect notes(tab) == [] and caption(tab) == "1/4 turn"
  tab.finger_move(handle, middle, middle + 40.0)
  tab.finger_move(handle, middle - 40.0, middle)
  tab.finger_up()
  expect notes(tab) == ["1 | 1A | 3/4 | 30 | 50"]
}

test "a run that's wound by hand is noted with the levers that it began with" {
  tab = open_tab("/")
  sweep(tab, [0])
  tab.pointer_down()
  sweep(tab, [3])
  tab.press_in("Front lever 1", "right")
  tab.pointer_up()
  expect notes(tab) == ["1 | 1A | 1/4 | 50 | 17"]
}

test "however the crank is turned, and whatever moves a lever meanwhile, the run keeps its gear" {
  set_time_limit(120s)
  is_by_hand = each(false, true)
  (control, key, moved) = each(
    ("Front lever 2", "left", "Front lever 1"),
    ("Rear lever B", "left", "Rear lever A"),
    ("Lane A driver", "enter", "Rear lever A"),
    ("Try the lock", "enter", "Front lever 1"),
  )
  tab = open_tab("/")
  build(tab, "24:16 15:12 30:18 20:32")
  tab.click("1/4")
  if is_by_hand {
    sweep(tab, [0])
    tab.pointer_down()
    sweep(tab, [3])
  } else {
    tab.click("Turn the crank")
  }

  tab.press_in(control, key)
  expect tab.is_checked(moved) and notes(tab) == []
  if is_by_hand { tab.pointer_up() } else { wait(1s) }
  expect notes(tab) == ["1 | 2B | 1/4 | 41 yours too | 12 yours too"]
}

const small_turn_message = "Use the button for small turns."

// Draws a finger through these points, which are in pixels from the crank's hub, and lifts it.
fn stroke(tab: BrowserTab, points: [Point]) {
  handle = css(".handle")
  box = tab.bounding_box(handle)
  for index, point in points {
    (x, y) = (box.width / 2.0 + point.x, box.height / 2.0 + point.y)
    if index == 0 { tab.finger_down(handle, x, y) } else { tab.finger_move(handle, x, y) }
  }

  tab.finger_up()
}

fn wind_by_finger(tab: BrowserTab, twelfths: [Int]) {
  stroke(tab, twelfths.map(notch => polar(40.0, F64(notch) / 12.0)))
}

test "a swipe that starts on the crank spends no run, and says to use the button" {
  set_time_limit(120s)
  (across, down) = each((0.3, -150.0), (0.7, 150.0))
  tab = open_touch_screen(390, 664)
  player.crank(tab, 2)
  arm = tab.attribute(css(".crank .arm"), "transform")
  tab.tap(css(".handle"))
  expect case_reads(tab) == "2 turns, 40, 13" and not tab.is_visible(small_turn_message)

  x = (across - 0.5) * tab.bounding_box(css(".handle")).width
  stroke(tab, [Point { x }, Point { x, y: down }])
  expect notes(tab) == ["1 | 1A | 2 | 40 | 13"]
  expect case_reads(tab) == "2 turns, 40, 13" and tab.is_visible(small_turn_message)
  expect tab.attribute("2", "aria-pressed") == "true"
  expect tab.attribute(css(".crank .arm"), "transform") == arm

  // However many swipes there are, the message leaves the button clear, and soon goes.
  stroke(tab, [Point { x }, Point { x, y: down }])
  wait(1s)
  expect not tab.bounding_box(css("[data-kind]")).overlaps(tab.bounding_box("Turn the crank"))
  wait(5s)
  expect not tab.is_visible(small_turn_message)
}

test "the message about small turns goes as soon as its OK is pressed" {
  tab = open_touch_screen(390, 664)
  wind_by_finger(tab, [0, 3, 6])
  expect tab.is_visible(small_turn_message)
  tab.tap("OK")
  expect not tab.is_visible(small_turn_message) and notes(tab) == []
}

test "a finger makes a run from 7/12 of a turn, and a mouse from less" {
  set_time_limit(120s)
  tab = open_touch_screen(390, 664)
  wind_by_finger(tab, [0, 3, 6])
  expect notes(tab) == [] and case_reads(tab) == "0 turns, 0, 0"

  // It's where the finger lets go that counts, and not how far it has been.
  wind_by_finger(tab, [0, 3, 6, 9, 6])
  expect notes(tab) == []
  wind_by_finger(tab, [0, 3, 6, 7])
  expect case_reads(tab) == "7/12 turn, 37, 39"
  sweep(tab, [0])
  tab.pointer_down()
  sweep(tab, [3])
  tab.pointer_up()
  expect case_reads(tab) == "1/4 turn, 50, 17"
  expect notes(tab) == ["2 | 1A | 1/4 | 50 | 17", "1 | 1A | 7/12 | 37 | 39"]
}
