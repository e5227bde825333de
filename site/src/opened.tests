import test_tabs { BrowserTab, css, open_tab, wait }
import ./player { awards, bench, build, crank, give_up, go_to, stars }

with test_tabs

const builders = "16:24 15:12 30:18 20:32"

fn angle(tab: BrowserTab, selector: Str) -> F64 {
  transform = tab.attribute(css(selector), "transform") else ""
  transform.replace("rotate(", "").replace(")", "").to_float() else panic("that isn't a rotation")
}

test "the builder's own train opens the case, for three stars" {
  tab = open_tab("/")
  crank(tab, 1)
  build(tab, builders)
  tab.click("Try the lock")
  expect tab.is_focused(css("#verdict")) and tab.is_visible("The case springs open!")
  expect awards(tab) == ["Every ratio matches", "1 run, against a par of 4", "Right the first time"]
  expect bench(tab) == builders
}

test "a fifth run loses the star for par" {
  tab = open_tab("/")
  for turns in 1..=5 { crank(tab, turns) }
  build(tab, builders)
  tab.click("Try the lock")
  expect tab.texts(css(".awards li:not(.won)")) == ["5 runs, against a par of 4"]
}

test "the opened case spins at its ratios, drives the bicycle and can be paused" {
  tab = open_tab("/")
  build(tab, builders)
  tab.click("Try the lock")
  expect tab.is_visible("In 2B, the road wheel goes forward at 25/32 of the crank's speed.")
  wait(2s)
  tab.click("Pause")
  turned = angle(tab, `[data-shaft="crank"] .pointer`)
  expect 140.0 < turned < 170.0
  expect angle(tab, `[data-shaft="middle"] .pointer`).is_near(360.0 - turned * 1.25, 0.05)
  expect angle(tab, ".opened .rear .rotor").is_near(turned * 25.0 / 32.0, 0.05)
  wait(1s)
  expect angle(tab, `[data-shaft="crank"] .pointer`) == turned
}

test "the largest box is solved through the page, against its own par" {
  tab = open_tab("/")
  go_to(tab, :grand_tour)
  build(tab, "34:40 26:25 22:15:33 30:14:38 17:16:35 12:21 31:18", level: :grand_tour)
  for turns in 1..=5 { crank(tab, turns) }
  tab.click("Try the lock")
  expect awards(tab)
    == ["Every ratio matches", "5 runs, against a par of 12", "Right the first time"]
  expect tab.texts(css(".onward button")) == ["Another Grand Tour"]
}

test "two wrong tries cost one star, and the stars are shown at the level that won them" {
  tab = open_tab("/")
  go_to(tab, :hill_climb)
  build(tab, "40:30 25:16:20 28:35 24:15:21", level: :hill_climb)
  tab.click("Try the lock")
  tab.click("36 teeth")
  tab.click("Try the lock")
  tab.click("12 teeth")
  tab.click("Try the lock")
  expect tab.texts(css(".awards li:not(.won)")) == ["2 wrong tries"]
  expect tab.texts(css(`.level:has([aria-label="2 stars"]) .title`)) == ["Hill Climb"]
  expect stars(tab) == 2
}

test "a forced case spins whichever train is shown, and waits to be asked if motion is reduced" {
  tab = open_tab("/")
  tab.set_reduced_motion(true)
  build(tab, "30:20 - 12:36")
  give_up(tab)
  wait(1s)
  expect angle(tab, `[data-shaft="crank"] .pointer`) == 0.0
  expect tab.is_visible("In 1A, the road wheel goes forward at 10/9 of the crank's speed.")
  tab.click("Yours")
  expect tab.is_visible("In 1A, the road wheel goes forward at 1/2 of the crank's speed.")
  tab.click("Spin")
  wait(2s)
  tab.click("Pause")
  turned = angle(tab, `[data-shaft="crank"] .pointer`)
  expect turned > 90.0 and angle(tab, `[data-shaft="road"] .pointer`).is_near(turned / 2.0, 0.05)
}
