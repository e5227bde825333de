import test_tabs { css, open_tab, wait }
import ./level { Level }
import ./player { build, crank, dials, go_to, notes }

with test_tabs

test "runs are listed with the newest first, and counted against par" {
  tab = open_tab("/")
  expect notes(tab).is_empty() and tab.texts(css(".tally")) == ["0 runs · par 4"]
  crank(tab, 0, twelfths: 1)
  tab.click("Front lever 2")
  crank(tab, 2, twelfths: 3)
  expect notes(tab) == ["2 | 2A | 2 1/4 | 11 | 41", "1 | 1A | 1/12 | 57 | 6"]
  expect tab.texts(css(".tally")) == ["2 runs · par 4"]
}

test "each reading is checked against the train on the bench, as far as that goes" {
  tab = open_tab("/")
  crank(tab, 1)
  build(tab, "20:30")
  expect notes(tab) == ["1 | 1A | 1 | 20 yours too | 7"]
  build(tab, "- - 18:12")
  expect notes(tab) == ["1 | 1A | 1 | 20 yours too | 7 yours 0"]
}

test "a double press, or the same run again, is noted once" {
  tab = open_tab("/")
  tab.double_click("Turn the crank")
  wait(3s)
  crank(tab, 1)
  expect notes(tab).size == 1
}

test "a run is noted with the levers that it began with" {
  tab = open_tab("/")
  tab.click("Turn the crank")
  wait(200ms)
  tab.click("Front lever 2")
  wait(2s)
  expect notes(tab) == ["1 | 1A | 1 | 20 | 7"]
  expect dials(tab) == ["0 of 60", "0 of 60"]
}

test "the notebook gives each level's par" {
  tab = open_tab("/")
  for (level, par) in [(Level.hill_climb, 6), (:time_trial, 9), (:classic, 8), (:grand_tour, 12)] {
    go_to(tab, level)
    expect tab.texts(css(".tally")) == ["0 runs · par {par}"]
  }
}

test "with reduced motion a run is noted at once, and a long notebook loses none" {
  tab = open_tab("/")
  tab.set_reduced_motion(true)
  for turns in 1..=26 {
    tab.type("Whole turns", "{turns}")
    tab.click("Turn the crank")
  }

  expect tab.texts(css(".tally")) == ["26 runs · par 4"]
  expect notes(tab).size == 25 and notes(tab)[0] == "26 | 1A | 26 | 40 | 53"
  tab.click("Next page")
  expect notes(tab) == ["1 | 1A | 1 | 20 | 7"]
}
