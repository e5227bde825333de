import test_tabs { css, open_tab, wait }
import ./player { build, crank, dials, notes }

with test_tabs

test "runs are listed with the newest first, and counted against par" {
  tab = open_tab("/")
  expect notes(tab).is_empty() and tab.texts(css(".tally")) == ["0 runs · par 4"]
  crank(tab, 0, twelfths: 1)
  tab.click("Front lever 2")
  crank(tab, 2, twelfths: 3)
  expect notes(tab) == ["2 | 2A | 2 1/4 | 11 | 41", "1 | 1A | 1/12 | 57 | 6"]
  expect tab.texts(css(".tally")) == ["2 runs · par 4"]
}

test "each reading is checked against the train on the bench, as far as that goes" {
  tab = open_tab("/")
  crank(tab, 1)
  build(tab, "20:30")
  expect notes(tab) == ["1 | 1A | 1 | 20 yours too | 7"]
  build(tab, "- - 18:12")
  expect notes(tab) == ["1 | 1A | 1 | 20 yours too | 7 yours 0"]
}

test "a double press, or the same run again, is noted once" {
  tab = open_tab("/")
  tab.double_click("Turn the crank")
  wait(3s)
  crank(tab, 1)
  expect notes(tab).size == 1
}

test "a run is noted with the levers that it began with" {
  tab = open_tab("/")
  tab.click("Turn the crank")
  wait(200ms)
  tab.click("Front lever 2")
  wait(2s)
  expect notes(tab) == ["1 | 1A | 1 | 20 | 7"]
  expect dials(tab) == ["0 of 60", "0 of 60"]
}
