import test_tabs { css, open_tab }
import ./level { Level }
import ./player { build, go_to, lane_ratios, lane_wheels, lock_says, set_levers, stars }

with test_tabs

test "the lock counts the lanes that each level has to fit" {
  tab = open_tab("/")
  for (level, lanes) in [(Level.hill_climb, 4), (:time_trial, 5), (:classic, 5), (:grand_tour, 7)] {
    go_to(tab, level)
    expect lock_says(tab) == "{lanes} lanes still to fit."
  }
}

test "the lock waits for every lane, and says what's wrong with a train" {
  tab = open_tab("/")
  build(tab, "16:24 15:12 36:18")
  expect tab.is_disabled("Try the lock") and lock_says(tab) == "1 lane still to fit."
  build(tab, "- - - 20:32")
  tab.click("Try the lock")
  expect lock_says(tab) == "The lock holds. At 1A, your road dial turns too fast."
  expect tab.is_disabled("Try the lock")
  expect tab.is_checked("Front lever 1") and tab.is_checked("Rear lever A")

  build(tab, "- - 30")
  tab.click("Try the lock")
  expect tab.texts(css(".awards li:not(.won)")) == ["1 wrong try"]
}

test "the lock tells a slow shaft from one that goes the wrong way" {
  tab = open_tab("/")
  go_to(tab, :hill_climb)
  build(tab, "40:30 24:20 28:35 25:12", level: :hill_climb)
  tab.click("Try the lock")
  expect lock_says(tab) == "The lock holds. At 2A, your middle dial turns the wrong way."
  tab.click("Lane 2 idler")
  tab.click("15 teeth")
  tab.click("Try the lock")
  expect lock_says(tab) == "The lock holds. At 2A, your middle dial turns too slowly."
}

test "the lock counts the final drive, and moves both levers to a fault" {
  tab = open_tab("/")
  go_to(tab, :classic)
  build(tab, "30:32 25:15 21:12:40 36:18", level: :classic)
  expect lock_says(tab) == "1 lane still to fit."
  build(tab, "- - - - 16:14:20", level: :classic)
  set_levers(tab, "2A")
  tab.click("Try the lock")
  expect lock_says(tab) == "The lock holds. At 1B, your road dial turns too fast."
  expect tab.is_checked("Front lever 1") and tab.is_checked("Rear lever B")
}

test "the lock doesn't threaten a star that's already lost" {
  tab = open_tab("/")
  build(tab, "16:24 15:12 30:18 20:36")
  tab.click("Try the lock")
  tab.click("32 teeth")
  expect lock_says(tab) == "Every lane is fitted. Another try costs nothing."
}

test "the stars that the lock warns of are the stars that wrong tries cost" {
  wrong_tries = each(0..4)
  tab = open_tab("/")
  build(tab, "16:24 15:12 30:18 20:32")
  var warnings = 0
  for _ in 0..wrong_tries {
    tab.click("36 teeth")
    if lock_says(tab).contains("costs a star") { warnings += 1 }
    tab.click("Try the lock")
    tab.click("32 teeth")
  }

  tab.click("Try the lock")
  expect stars(tab) == 3 - warnings
}

test "other wheels with the same ratios win, and the builder's are shown" {
  tab = open_tab("/")
  go_to(tab, :hill_climb)
  build(tab, "40:30 35:15:28 20:25 24:16:12", level: :hill_climb)
  tab.click("Try the lock")
  expect stars(tab) == 3 and lane_wheels(tab, "2") == "25:16:20"
  expect tab.is_visible("In 2B, the road wheel goes forward at 5/2 of the crank's speed.")
  tab.click("Front lever 1")
  expect tab.is_visible("In 1B, the road wheel goes backward at 8/3 of the crank's speed.")
  tab.click("Yours")
  expect lane_wheels(tab, "2") == "35:15:28"
}

test "giving up asks first, and then shows both trains" {
  tab = open_tab("/")
  build(tab, "36:12")
  tab.click("Give up")
  tab.click("Keep trying")
  expect lane_ratios(tab) == "−3 ? ? ?"
  tab.click("Give up")
  tab.click("Force it open")
  expect tab.is_visible("You force the case open.") and tab.count(css(".awards")) == 0
  expect lane_ratios(tab) == "−2/3 −5/4 −5/3 −5/8"
  tab.click("Yours")
  expect lane_ratios(tab) == "−3 ? ? ?"
  expect tab.is_visible("In 1A, the drive doesn't reach the road wheel.")
}
