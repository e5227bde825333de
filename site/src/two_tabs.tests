// Tabs share their games, so a box can change while a tab is in the middle of something.
import test_tabs { BrowserTab, css, open_tab, wait }
import ./player {
  behind_its_back, build, crank, dials, entries, give_up, go_to, lane_ratios, move_on, notes,
  open_it, sweep, tally, title,
}

with test_tabs

fn expect_untouched_second_box(tab: BrowserTab) {
  expect title(tab) == "Club Run · No. 2" and tab.is_visible("Try the lock")
  expect notes(tab).is_empty() and lane_ratios(tab) == "? ? ? ?"
  expect dials(tab) == ["0 of 60", "0 of 60"]
}

test "two tabs work on one bench without losing each other's moves" {
  (first, second) = (open_tab("/"), open_tab("/"))
  first.click("Turn the crank")
  build(second, "- 15:12")
  build(first, "16:24")
  wait(2s)
  expect lane_ratios(first) == "−2/3 −5/4 ? ?" and lane_ratios(second) == "−2/3 −5/4 ? ?"
  expect notes(second) == ["1 | 1A | 1 | 20 yours too | 7"]
}

test "a run isn't noted against a box that another tab deals while the crank turns" {
  (first, second) = (open_tab("/"), open_tab("/"))
  first.click("12")
  first.click("Turn the crank")
  wait(200ms)
  move_on(second)
  expect_untouched_second_box(first)
  wait(3s)
  expect_untouched_second_box(first)
  expect_untouched_second_box(second)

  // No. 2 begins with 18:36 and 32:20.
  crank(first, 1)
  expect notes(second) == ["1 | 1A | 1 | 30 | 48"]
}

test "nor is one that's being wound by hand, and the crank isn't left held" {
  (first, second) = (open_tab("/"), open_tab("/"))
  sweep(first, [0])
  first.pointer_down()
  sweep(first, [3])
  expect dials(first) == ["…", "…"]
  move_on(second)
  sweep(first, [5])
  first.pointer_up()
  expect_untouched_second_box(first)
}

test "agreeing to give up one box doesn't force the next one open" {
  (first, second) = (open_tab("/"), open_tab("/"))
  first.click("Give up")
  move_on(second)
  first.click("Force it open")
  expect_untouched_second_box(first)
}

test "a wheel that's carried from one box's tray isn't dropped in the next box" {
  (first, second) = (open_tab("/"), open_tab("/"))
  first.resize(1366, 800)
  first.hover("36 teeth")
  first.pointer_down()
  first.hover("Lane A driver")
  expect first.count(css(".held")) == 1
  move_on(second)
  first.pointer_up()
  expect_untouched_second_box(first)
  expect first.count(css(".held")) == 0
}

test "a tab that hasn't heard of a move yet doesn't undo it" {
  tab = open_tab("/")
  behind_its_back(tab, other => crank(other, 1))
  tab.click("30 teeth")
  tab.click("20 teeth")
  expect notes(tab) == ["1 | 1A | 1 | 20 yours 30 | 7"]
}

test "a tab that hasn't heard of a new box doesn't bring back the old one" {
  tab = open_tab("/")
  behind_its_back(tab, other => move_on(other))
  tab.click("36 teeth")
  expect_untouched_second_box(tab)
  expect tab.count(css(".mounted")) == 0
}

test "a tab that hasn't heard of a new box doesn't deal over it" {
  tab = open_tab("/")
  give_up(tab)
  behind_its_back(tab, other => {
    other.click("Another Club Run")
    crank(other, 1)
  })

  tab.click("Another Club Run")
  expect title(tab) == "Club Run · No. 2" and notes(tab) == ["1 | 1A | 1 | 30 | 48"]
}

test "opening a shortlist or picking an entry for an old box changes nothing in the new one" {
  is_picking = each(false, true)
  tab = open_tab("/")
  crank(tab, 0, twelfths: 1)
  if is_picking { tab.click(open_it) }

  // The new box has a run and these wheels, so only its number stands in the way.
  behind_its_back(tab, other => {
    move_on(other)
    crank(other, 1)
  })

  tab.click(if is_picking { "16:24" } else { open_it })
  expect title(tab) == "Club Run · No. 2" and tally(tab) == "1 run · par 4"
  expect lane_ratios(tab) == "? ? ? ?" and entries(tab) == ""
}

test "each tab stays at its own level, and plays only the box there" {
  (first, second) = (open_tab("/"), open_tab("/"))
  first.click("Turn the crank")
  go_to(second, :grand_tour)
  second.click("Front lever 3")
  crank(second, 1)
  expect title(first) == "Club Run · No. 1" and notes(first) == ["1 | 1A | 1 | 20 | 7"]
  expect title(second) == "Grand Tour · No. 1" and notes(second) == ["1 | 3A | 1 | 8 | 1"]
}

test "two tabs whose cranks stop at the same moment both have their runs noted" {
  (first, second) = (open_tab("/"), open_tab("/"))
  second.click("Front lever 2")
  first.click("Turn the crank")
  second.click("Turn the crank")
  wait(3s)
  expect notes(first).size == 2 and notes(second) == notes(first)
}
