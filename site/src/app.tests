// The page as a whole. Each of its parts has its tests in a file of its own name.
import json
import test_tabs { css, open_tab }
import ./deal { deal }
import ./helpers { puzzle_of, train_of }
import ./player { bench, build, crank, give_up }

with test_tabs

test "a sealed case shows nothing of its wheels but the readings" {
  // At 1A, a twelfth of a turn reads the same on 18:30 and 32:16 as on the builder's wheels.
  (builders, others) = ("16:24 15:12 30:18 20:32", "18:30 12:24 32:16 15:36")
  expect builders != others and sealed_screen(builders) == sealed_screen(others)
}

fn sealed_screen(secret: Str) -> List<Text> {
  tab = open_tab("/", browser: secret)
  tray = deal(:club_run, 1).tray
  spares = tray.filter(wheel => train_of(:club_run, secret).peg_of(wheel) is none)
  box = json.encode(puzzle_of(:club_run, secret, spares))
  tab.store(:local, "gearbox", `{"games":[["club_run",{"serial":1,"box":` + box + `}]]}`)
  crank(tab, 0, twelfths: 1)
  build(tab, "20:32 - 36:18")
  seen = [
    tab.screen(),
    tab.texts(css("svg text")).join(" "),
    tab.attribute(css(`[data-dial="road"] .bands`), "d") else "",
    tab.attribute(css(`[data-shaft="road"] .pointer`), "transform") else "",
  ]

  // This makes sure that the page was playing with these wheels.
  give_up(tab)
  expect bench(tab) == secret
  seen
}

test "no run of clicks, typing and reloads makes the page panic" {
  set_time_limit(120s)
  tab = open_tab("/")
  tab.set_frame_rate(4)
  tab.run_random_steps(150)
}
