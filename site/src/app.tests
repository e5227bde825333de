// The first box is 16:24 and 15:12 at the front, and 30:18 and 20:32 at the rear, on 60 marks.
import json
import test_tabs { BrowserTab, css, open_tab, role, wait }
import ./deal { deal }
import ./helpers { puzzle_of, train_of }
import ./player { build, crank, dials, give_up, lane_wheels, notes }

with test_tabs

test "the dials show where the shafts stopped" {
  tab = open_tab("/")
  expect dials(tab) == ["0 of 60", "0 of 60"]

  // The ratios are −2/3 and 10/9, and 1/9 of 60 marks is nearest to 7.
  crank(tab, 1)
  expect dials(tab) == ["20 of 60", "7 of 60"]
  expect tab.attribute(css(`[aria-label="Road dial"] .needle`), "transform") == "rotate(42.00)"
  crank(tab, 9)
  expect dials(tab) == ["0 of 60", "0 of 60"]
}

test "the levers choose the lanes, and moving one zeroes the dials" {
  tab = open_tab("/")
  crank(tab, 1)
  tab.click("Front lever 2")
  tab.click("Rear lever B")
  expect dials(tab) == ["0 of 60", "0 of 60"]

  // The ratios are −5/4 and 25/32, so 2 1/4 turns leave 11.25 and 45.47 marks.
  crank(tab, 2, twelfths: 3)
  expect dials(tab) == ["11 of 60", "45 of 60"]
}

test "the needles are covered and still while the crank turns" {
  tab = open_tab("/")
  tab.click("5")
  tab.click("Turn the crank")
  wait(600ms)
  expect tab.count(css(".shutter.shut")) == 2 and dials(tab) == ["…", "…"]
  expect tab.attribute(css(`[aria-label="Road dial"] .needle`), "transform") == "rotate(0.00)"
  wait(2s)
  expect tab.count(css(".shutter.shut")) == 0 and dials(tab) == ["40 of 60", "33 of 60"]
}

test "an amount that the crank can't make is refused, with a reason" {
  tab = open_tab("/")
  tab.type("Whole turns", each("0", "", "101", "1.5", "-2"))
  expect tab.is_disabled("Turn the crank")
  expect tab.has_text(role(:alert), "from 1/12 of a turn to 100 turns")
  tab.click("1/4")
  expect not tab.is_disabled("Turn the crank") and tab.attribute("1/4", "aria-pressed") == "true"
}

fn advises(tab: BrowserTab, words: Str) -> Bool { tab.has_text(css(".advice"), words) }

test "following the advice solves the first box within par" {
  tab = open_tab("/")
  expect advises(tab, "Turn the crank, read the dials")
  crank(tab, 1)
  expect advises(tab, "A smaller turn will show which")
  crank(tab, 0, twelfths: 1)
  expect advises(tab, "Fit lane 1 to match the middle dial")
  build(tab, "16:24")
  expect advises(tab, "Choose a peg in lane A")
  expect tab.texts(css(".strip .remainder b")) == ["−1.688 to −1.662"]
  build(tab, "- - 30:18")
  expect advises(tab, "Move both levers")

  tab.click("Front lever 2")
  tab.click("Rear lever B")
  expect advises(tab, "no readings at 2B")
  crank(tab, 0, twelfths: 1)
  expect advises(tab, "Try two turns")
  crank(tab, 2)
  build(tab, "- 15:12 - 20:32")
  expect advises(tab, "try the lock")
  tab.click("Try the lock")
  expect tab.count(css(".awards .won")) == 3
}

test "the advice holds a player back from the lock until no other wheels fit" {
  tab = open_tab("/")
  crank(tab, 0, twelfths: 1)
  crank(tab, 1)
  build(tab, "16:24 36:32 30:18 15:20")
  crank(tab, 0, twelfths: 1)
  set_levers(tab, "1", "A")
  expect advises(tab, "other wheels fit too. Try 2 turns at 2B")

  set_levers(tab, "2", "B")
  crank(tab, 2)
  expect notes(tab)[0] == "4 | 2B | 2 | 30 yours 45 | 34 yours 41"
  set_levers(tab, "1", "A")
  expect advises(tab, "disagrees with a run at 2B")

  for wheel in [16, 24, 36, 32, 15, 20] { tab.click("{wheel} teeth") }
  build(tab, "24:36 15:12 - 20:32")
  for (front, rear) in [("1", "A"), ("1", "B"), ("2", "A"), ("2", "B")] {
    set_levers(tab, front, rear)
    expect advises(tab, "try the lock")
  }

  tab.click("Try the lock")
  expect tab.count(css(".awards .won")) == 3
}

fn set_levers(tab: BrowserTab, front: Str, rear: Str) {
  tab.click("Front lever {front}")
  tab.click("Rear lever {rear}")
}

test "the advice doesn't send a player to the lock with two lanes unmeasured" {
  tab = open_tab("/")
  crank(tab, 1)
  crank(tab, 0, twelfths: 1)
  build(tab, "16:24 12:15 30:18 20:32")
  tab.click("Front lever 1")
  tab.click("Rear lever A")
  expect advises(tab, "Move both levers")
}

test "the advice doesn't send a player back to a lock that has just held" {
  tab = open_tab("/")
  crank(tab, 1)
  crank(tab, 0, twelfths: 1)
  build(tab, "16:24 12:15 30:18 20:32")
  crank(tab, 1)
  tab.click("Try the lock")
  tab.click("Front lever 1")
  expect advises(tab, "the lock holds. Look again at 2A")
}

test "the advice doesn't ask for a smaller turn after the smallest" {
  tab = open_tab("/")
  crank(tab, 12)
  expect advises(tab, "A smaller turn will show which")
  crank(tab, 0, twelfths: 1)
  expect advises(tab, "A turn in between will show which")
}

test "a sealed case shows nothing of its wheels but the readings" {
  // At 1A, a twelfth of a turn reads the same on 18:30 and 32:16 as on the builder's wheels.
  (builders, others) = ("16:24 15:12 30:18 20:32", "18:30 12:24 32:16 15:36")
  expect builders != others and sealed_screen(builders) == sealed_screen(others)
}

fn sealed_screen(secret: Str) -> List<Text> {
  tab = open_tab("/", browser: secret)
  tray = deal(:club_run, 1).tray
  spares = tray.filter(wheel => train_of(:club_run, secret).peg_of(wheel) is none)
  box = json.encode(puzzle_of(:club_run, secret, spares))
  tab.store(:local, "gearbox", `{"games":[["club_run",{"serial":1,"box":` + box + `}]]}`)
  crank(tab, 0, twelfths: 1)
  build(tab, "20:32 - 36:18")
  seen = [
    tab.screen(),
    tab.texts(css("svg text")).join(" "),
    tab.attribute(css(`[data-dial="road"] .bands`), "d") else "",
    tab.attribute(css(`[data-shaft="road"] .pointer`), "transform") else "",
  ]

  // This makes sure that the page was playing with these wheels.
  give_up(tab)
  expect ["1", "2", "A", "B"].map(lane => lane_wheels(tab, lane)).join(" ") == secret
  seen
}

test "the rules open and close" {
  tab = open_tab("/")
  tab.click("How to play")
  expect tab.has_text(role(:dialog), "less than 5 times as fast as the crank")
  expect tab.has_text(role(:dialog), "A finger or pen makes a run only if it lets go at 7/12 of a")
  expect tab.has_text(role(:dialog), "Each lane's counts as one run against par")
  expect tab.has_text(role(:dialog), "Undo takes back your last change of wheels")
  tab.click("Back to the bench")
  expect not tab.is_visible(role(:dialog))
}

test "no run of clicks, typing and reloads makes the page panic" {
  set_time_limit(120s)
  tab = open_tab("/")
  tab.set_frame_rate(4)
  tab.run_random_steps(150)
}
