// What the page keeps in the browser, and what it does with a save that's damaged.
import test_tabs { open_tab }
import ./player { build, crank, give_up, go_to, lane_ratios, notes, stars, title }

with test_tabs

test "a reload keeps the level, the notebook and the bench" {
  tab = open_tab("/")
  go_to(tab, :hill_climb)

  // This box begins with 40:30 and 28:35, and has 36 marks.
  crank(tab, 1)
  build(tab, "28:21 25:12:20", level: :hill_climb)
  tab.reload()
  expect title(tab) == "Hill Climb · No. 1" and lane_ratios(tab) == "−4/3 5/4 ? ?"
  expect notes(tab) == ["1 | 1A | 1 | 24 yours too | 2"]
}

test "a save that claims a win it hasn't earned is ignored" {
  tab = open_tab("/")
  build(tab, "30:20")
  saved = tab.stored(:local, "gearbox") else ""
  expect saved.contains(`"sealed"`)
  tab.store(:local, "gearbox", saved.replace(`"sealed"`, `"solved"`))
  tab.reload()
  expect lane_ratios(tab) == "? ? ? ?" and tab.is_visible("Try the lock")
}

test "a damaged game at one level costs no stars, and no game at another" {
  tab = open_tab("/")
  build(tab, "16:24 15:12 30:18 20:32")
  tab.click("Try the lock")
  go_to(tab, :hill_climb)
  crank(tab, 1)
  damaged = (tab.stored(:local, "gearbox") else "").replace(`"sealed"`, `"solved"`)
  tab.store(:local, "gearbox", damaged)
  tab.reload()
  expect stars(tab) == 3 and title(tab) == "Hill Climb · No. 1"
  expect notes(tab).is_empty() and tab.is_visible("Try the lock")

  // The next move saves what was kept, and sets the damaged text aside.
  crank(tab, 2)
  expect tab.stored(:local, "gearbox.replaced") == damaged
  tab.reload()
  expect stars(tab) == 3 and notes(tab).size == 1
  go_to(tab, :club_run)
  expect tab.is_visible("The case springs open!")
}

test "a save with the largest possible number doesn't leave its level stuck" {
  tab = open_tab("/")
  give_up(tab)
  saved = tab.stored(:local, "gearbox") else ""
  tab.store(:local, "gearbox", saved.replace(`"serial":1`, `"serial":9223372036854775807`))
  tab.reload()
  if tab.is_visible("Give up") { give_up(tab) }
  tab.click("Another Club Run")
  expect title(tab) == "Club Run · No. 2"
}

test "a game can be played to the end when nothing can be saved" {
  tab = open_tab("/")
  tab.set_storage_full(true)
  crank(tab, 1)
  build(tab, "16:24 15:12 30:18 20:32")
  tab.click("16 teeth")
  tab.click("Undo")
  expect notes(tab) == ["1 | 1A | 1 | 20 yours too | 7 yours too"]
  tab.click("Try the lock")
  expect stars(tab) == 3 and tab.stored(:local, "gearbox") is none
}
