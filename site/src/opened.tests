import test_tabs { BrowserTab, css, open_tab, wait }
import ./player { build, crank, give_up, go_to, lane_ratios, lane_wheels, stars }

with test_tabs

const builders = "16:24 15:12 30:18 20:32"

fn lock_says(tab: BrowserTab) -> Text { tab.texts(css(".lock p")).join("") }

fn angle(tab: BrowserTab, selector: Str) -> F64 {
  transform = tab.attribute(css(selector), "transform") else ""
  transform.replace("rotate(", "").replace(")", "").to_float() else panic("that isn't a rotation")
}

test "the builder's own train opens the case, for three stars" {
  tab = open_tab("/")
  crank(tab, 1)
  build(tab, builders)
  tab.click("Try the lock")
  expect tab.is_focused(css("#verdict")) and tab.is_visible("The case springs open!")
  expect tab.texts(css(".awards .won"))
    == ["Every ratio matches", "1 run, against a par of 4", "Right the first time"]
  expect ["1", "2", "A", "B"].map(lane => lane_wheels(tab, lane)).join(" ") == builders
}

test "the lock waits for every lane, and says what's wrong with a train" {
  tab = open_tab("/")
  build(tab, "16:24 15:12 36:18")
  expect tab.is_disabled("Try the lock") and lock_says(tab) == "1 lane still to fit."
  build(tab, "- - - 20:32")
  tab.click("Try the lock")
  expect lock_says(tab) == "The lock holds. At 1A, your road dial turns too fast."
  expect tab.is_disabled("Try the lock")
  expect tab.is_checked("Front lever 1") and tab.is_checked("Rear lever A")

  build(tab, "- - 30")
  tab.click("Try the lock")
  expect tab.texts(css(".awards li:not(.won)")) == ["1 wrong try"]
}

test "a fifth run loses the star for par" {
  tab = open_tab("/")
  for turns in 1..=5 { crank(tab, turns) }
  build(tab, builders)
  tab.click("Try the lock")
  expect tab.texts(css(".awards li:not(.won)")) == ["5 runs, against a par of 4"]
}

test "giving up asks first, and then shows both trains" {
  tab = open_tab("/")
  build(tab, "36:12")
  tab.click("Give up")
  tab.click("Keep trying")
  expect lane_ratios(tab) == "−3 ? ? ?"
  tab.click("Give up")
  tab.click("Force it open")
  expect tab.is_visible("You force the case open.") and tab.count(css(".awards")) == 0
  expect lane_ratios(tab) == "−2/3 −5/4 −5/3 −5/8"
  tab.click("Yours")
  expect lane_ratios(tab) == "−3 ? ? ?"
  expect tab.is_visible("In 1A, the drive doesn't reach the road wheel.")
}

test "the opened case spins at its ratios, drives the bicycle and can be paused" {
  tab = open_tab("/")
  build(tab, builders)
  tab.click("Try the lock")
  expect tab.is_visible("In 2B, the road wheel goes forward at 25/32 of the crank's speed.")
  wait(2s)
  tab.click("Pause")
  turned = angle(tab, `[data-shaft="crank"] .pointer`)
  expect 140.0 < turned < 170.0
  expect angle(tab, `[data-shaft="middle"] .pointer`).is_near(360.0 - turned * 1.25, 0.05)
  expect angle(tab, ".opened .rear .rotor").is_near(turned * 25.0 / 32.0, 0.05)
  wait(1s)
  expect angle(tab, `[data-shaft="crank"] .pointer`) == turned
}

test "the lock tells a slow shaft from one that goes the wrong way" {
  tab = open_tab("/")
  go_to(tab, :hill_climb)
  build(tab, "40:30 24:20 28:35 25:12", level: :hill_climb)
  tab.click("Try the lock")
  expect lock_says(tab) == "The lock holds. At 2A, your middle dial turns the wrong way."
  tab.click("Lane 2 idler")
  tab.click("15 teeth")
  tab.click("Try the lock")
  expect lock_says(tab) == "The lock holds. At 2A, your middle dial turns too slowly."
}

test "the largest box is solved through the page, against its own par" {
  tab = open_tab("/")
  go_to(tab, :grand_tour)
  build(tab, "34:40 26:25 22:15:33 30:14:38 17:16:35 12:21 31:18", level: :grand_tour)
  for turns in 1..=5 { crank(tab, turns) }
  tab.click("Try the lock")
  expect tab.texts(css(".awards .won"))
    == ["Every ratio matches", "5 runs, against a par of 12", "Right the first time"]
  expect tab.texts(css(".onward button")) == ["Another Grand Tour"]
}

test "the lock counts the final drive, and moves both levers to a fault" {
  tab = open_tab("/")
  go_to(tab, :classic)
  build(tab, "30:32 25:15 21:12:40 36:18", level: :classic)
  expect lock_says(tab) == "1 lane still to fit."
  build(tab, "- - - - 16:14:20", level: :classic)
  tab.click("Front lever 2")
  tab.click("Rear lever A")
  tab.click("Try the lock")
  expect lock_says(tab) == "The lock holds. At 1B, your road dial turns too fast."
  expect tab.is_checked("Front lever 1") and tab.is_checked("Rear lever B")
}

test "two wrong tries cost one star, and the stars are shown at the level that won them" {
  tab = open_tab("/")
  go_to(tab, :hill_climb)
  build(tab, "40:30 25:16:20 28:35 24:15:21", level: :hill_climb)
  tab.click("Try the lock")
  tab.click("36 teeth")
  tab.click("Try the lock")
  tab.click("12 teeth")
  tab.click("Try the lock")
  expect tab.texts(css(".awards li:not(.won)")) == ["2 wrong tries"]
  expect tab.texts(css(`.level:has([aria-label="2 stars"]) .title`)) == ["Hill Climb"]
  expect stars(tab) == 2
}

test "a forced case spins whichever train is shown, and waits to be asked if motion is reduced" {
  tab = open_tab("/")
  tab.set_reduced_motion(true)
  build(tab, "30:20 - 12:36")
  give_up(tab)
  wait(1s)
  expect angle(tab, `[data-shaft="crank"] .pointer`) == 0.0
  expect tab.is_visible("In 1A, the road wheel goes forward at 10/9 of the crank's speed.")
  tab.click("Yours")
  expect tab.is_visible("In 1A, the road wheel goes forward at 1/2 of the crank's speed.")
  tab.click("Spin")
  wait(2s)
  tab.click("Pause")
  turned = angle(tab, `[data-shaft="crank"] .pointer`)
  expect turned > 90.0 and angle(tab, `[data-shaft="road"] .pointer`).is_near(turned / 2.0, 0.05)
}

test "the lock doesn't threaten a star that's already lost" {
  tab = open_tab("/")
  build(tab, "16:24 15:12 30:18 20:36")
  tab.click("Try the lock")
  tab.click("32 teeth")
  expect lock_says(tab) == "Every lane is fitted. Another try costs nothing."
}

test "the stars that the lock warns of are the stars that wrong tries cost" {
  wrong_tries = each(0..4)
  tab = open_tab("/")
  build(tab, "16:24 15:12 30:18 20:32")
  var warnings = 0
  for _ in 0..wrong_tries {
    tab.click("36 teeth")
    if lock_says(tab).contains("costs a star") { warnings += 1 }
    tab.click("Try the lock")
    tab.click("32 teeth")
  }

  tab.click("Try the lock")
  expect stars(tab) == 3 - warnings
}
