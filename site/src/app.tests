// The page as a whole. Each of its parts has its tests in a file of its own name.
import json
import test_tabs { BrowserTab, css, open_tab, wait }
import ./deal { deal }
import ./helpers { puzzle_of, train_of }
import ./player {
  advises, awards, bench, build, case_reads, crank, give_up, lock_says, ranges, set_levers, stars,
}

with test_tabs

test "the first box is solved as README.md's example shows" {
  tab = open_tab("/")
  expect run_by_buttons(tab, "1/12") == "1/12 turn, 57, 6"
  expect run_by_buttons(tab, "2") == "2 turns, 40, 13"
  expect ranges(tab) == ["−0.6709 to −0.6625", "1.1041 to 1.1125"]

  set_levers(tab, "2B")
  expect run_by_buttons(tab, "1/12") == "1/12 turn, 54, 4"
  expect run_by_buttons(tab, "2") == "2 turns, 30, 34"
  expect ranges(tab) == ["−1.2542 to −1.2458", "0.7791 to 0.7875"]

  build(tab, "16:24 15:12 30:18 20:32")
  expect advises(tab, "so try the lock")
  expect lock_says(tab) == "Every lane is fitted. A wrong try costs a star."
  tab.click("Try the lock")
  expect stars(tab) == 3 and awards(tab)[1] == "4 runs, against a par of 4"
}

fn run_by_buttons(tab: BrowserTab, amount: Str) -> Text {
  tab.click(amount)
  tab.click("Turn the crank")
  wait(2s)
  case_reads(tab)
}

test "a sealed case shows nothing of its wheels but the readings" {
  // At 1A, a twelfth of a turn reads the same on 18:30 and 32:16 as on the builder's wheels.
  (builders, others) = ("16:24 15:12 30:18 20:32", "18:30 12:24 32:16 15:36")
  expect builders != others and sealed_screen(builders) == sealed_screen(others)
}

fn sealed_screen(secret: Str) -> List<Text> {
  tab = open_tab("/", browser: secret)
  tray = deal(:club_run, 1).tray
  spares = tray.filter(wheel => train_of(:club_run, secret).peg_of(wheel) is none)
  box = json.encode(puzzle_of(:club_run, secret, spares))
  tab.store(:local, "gearbox", `{"games":[["club_run",{"serial":1,"box":` + box + `}]]}`)
  crank(tab, 0, twelfths: 1)
  build(tab, "20:32 - 36:18")
  seen = [
    tab.screen(),
    tab.texts(css("svg text")).join(" "),
    tab.attribute(css(`[data-dial="road"] .bands`), "d") else "",
    tab.attribute(css(`[data-shaft="road"] .pointer`), "transform") else "",
  ]

  // This makes sure that the page was playing with these wheels.
  give_up(tab)
  expect bench(tab) == secret
  seen
}

test "no run of clicks, typing and reloads makes the page panic" {
  set_time_limit(120s)
  tab = open_tab("/")
  tab.set_frame_rate(4)
  tab.run_random_steps(150)
}
