// Undo, as the player meets it. Its rules are tested in changes.tests.
import test_tabs { BrowserTab, css, open_tab }
import ./player {
  behind_its_back, bench, build, crank, entries, go_to, measure, move_on, open_for, stars, tally,
  title,
}

with test_tabs

const complaint = "The lock holds. At 1B, your road dial turns too fast."

fn in_tray(tab: BrowserTab) -> Text {
  tab.texts(css(`.tray-wheel[aria-pressed="false"] span`)).join(" ")
}

fn wheel_on(tab: BrowserTab, peg: Str) -> Text? { tab.attribute(peg, "aria-description") }

test "Undo takes back one change at a time, as far as the first" {
  tab = open_tab("/")
  expect tab.is_disabled("Undo")
  tab.click("16 teeth")
  tab.click("24 teeth")
  tab.click("Undo")
  expect bench(tab) == "16 - - -" and wheel_on(tab, "Lane 1 driver") == "16 teeth"
  expect in_tray(tab) == "12 15 18 20 24 30 32 36"
  tab.click("Undo")
  expect bench(tab) == "- - - -" and tab.is_disabled("Undo") and tally(tab) == "0 runs · par 4"
}

test "a drag that exchanges two wheels is one change, and what moves no wheel is none" {
  tab = open_tab("/")
  tab.resize(1366, 800)
  build(tab, "16:24 15:12 - -")
  tab.drag("Lane 1 driver", "Lane 2 follower")
  expect bench(tab) == "12:24 15:16 - -"
  tab.drag("16 teeth", "Lane 2 follower")
  tab.click("Undo")
  expect bench(tab) == "16:24 15:12 - -"

  for _ in 0..2 { tab.press_in("Lane 1 follower", "delete") }
  expect bench(tab) == "16 15:12 - -"
  tab.click("Undo")
  expect bench(tab) == "16:24 15:12 - -"

  tab.drag("Lane 2 driver", css(".prompt"))
  expect bench(tab) == "16:24 12 - -"
  tab.click("Undo")
  expect bench(tab) == "16:24 15:12 - -"
}

test "one Undo gives back all that an entry took, down to each idler's wheel" {
  tab = open_tab("/")
  go_to(tab, :hill_climb)
  for setting in ["1A", "2B"] { measure(tab, setting, [1, 24]) }
  build(tab, "40:30 25:12:20 24", level: :hill_climb)
  open_for(tab, "Lane B driver")
  tab.click("24:+:12")
  expect bench(tab) == "40:30 25:15:20 - 24:16:12"
  tab.click("Undo")
  expect bench(tab) == "40:30 25:12:20 24 -" and wheel_on(tab, "Lane A driver") == "24 teeth"
  expect in_tray(tab).contains("15 16")
}

test "picking the fitted entry is no change, and Undo leaves the levers and the chosen peg" {
  tab = open_tab("/")
  measure(tab, "1A", [1, 24])
  build(tab, "16:24")
  for peg in ["Lane A driver", "Lane 1 driver"] { open_for(tab, peg) }
  for _ in 0..2 { tab.click("12:18") }
  tab.click("Lane A driver")
  expect entries(tab) == ""
  tab.click("Undo")
  expect bench(tab) == "16:24 - - -" and tab.texts(css(".prompt b")) == ["Lane A driver:"]
  expect entries(tab) == "20:12 30:18"

  tab.click("Lane 2 follower")
  tab.click("Undo")
  expect bench(tab) == "16 - - -" and tab.texts(css(".prompt b")) == ["Lane 2 follower:"]
  expect tab.is_checked("Front lever 2") and tab.is_checked("Rear lever A")
}

test "Undo brings back the lock's complaint, with the train that it was about" {
  tab = open_tab("/")
  build(tab, "16:24 15:12 30:18 32:20")
  tab.click("Try the lock")
  expect tab.is_visible(complaint)
  tab.click("32 teeth")
  expect not tab.is_visible(complaint)
  tab.click("Undo")
  expect bench(tab) == "16:24 15:12 30:18 32:20"
  expect tab.is_visible(complaint) and tab.is_disabled("Try the lock")
}

test "Undo refunds no run, shortlist or wrong try that came after the change" {
  tab = open_tab("/")
  build(tab, "16:24 15:12 30:18 20:32")
  tab.click("36 teeth")
  measure(tab, "1A", [1, 2, 3, 24])
  open_for(tab, "Lane 1 driver")
  tab.click("Try the lock")
  expect tab.count(css(".fault")) == 1
  tab.click("Undo")
  expect tab.count(css(".fault")) == 0 and tally(tab) == "4 runs and 1 shortlist · par 4"
  tab.click("Try the lock")
  expect stars(tab) == 1
}

test "each level has its own changes, and a reload keeps the wheels but forgets the changes" {
  tab = open_tab("/")
  build(tab, "16:24")
  go_to(tab, :hill_climb)
  expect tab.is_disabled("Undo")
  build(tab, "40:30", level: :hill_climb)
  go_to(tab, :club_run)
  tab.click("Undo")
  expect bench(tab) == "16 - - -"
  go_to(tab, :hill_climb)
  expect bench(tab) == "40:30 - - -" and not tab.is_disabled("Undo")

  tab.reload()
  expect bench(tab) == "40:30 - - -" and tab.is_disabled("Undo")
  go_to(tab, :club_run)
  expect bench(tab) == "16 - - -" and tab.is_disabled("Undo")
}

test "the next box has nothing to undo, whichever tab deals it and wherever this one is" {
  (is_own_deal, is_away) = each((true, false), (false, false), (false, true))
  tab = open_tab("/")
  dealer = if is_own_deal { tab } else { open_tab("/") }
  build(tab, "16:24")
  if is_away { go_to(tab, :hill_climb) }
  move_on(dealer)
  go_to(tab, :club_run)
  expect title(tab) == "Club Run · No. 2" and bench(tab) == "- - - -" and tab.is_disabled("Undo")

  tab.click("18 teeth")
  tab.click("Undo")
  expect bench(tab) == "- - - -" and tab.is_disabled("Undo")
}

test "Undo works by keyboard, and Tab goes on from it once it's disabled" {
  tab = open_tab("/")
  build(tab, "16:24")
  tab.focus("36 teeth")
  tab.press("tab")
  expect tab.is_focused("Undo")
  tab.press("enter")
  expect bench(tab) == "16 - - -" and tab.is_focused("Undo")
  for key in ["space", "space"] { tab.press(key) }
  expect bench(tab) == "- - - -" and tab.is_disabled("Undo")
  tab.press("tab")
  expect tab.is_focused("Give up")
}

test "an Undo shows in other tabs, which have only their own changes to undo" {
  (first, second) = (open_tab("/"), open_tab("/"))
  build(first, "16:24")
  expect second.is_disabled("Undo")
  first.click("Undo")
  expect bench(second) == "16 - - -" and second.is_disabled("Undo")

  // Each goes back to the whole train that it changed.
  build(second, "- 15:12")
  first.click("Undo")
  expect bench(second) == "- - - -" and first.is_disabled("Undo")
  second.click("Undo")
  expect bench(first) == "16 15 - -"
}

test "Undo keeps what another tab did before the change, and any run since, heard of or not" {
  tab = open_tab("/")
  behind_its_back(tab, other => build(other, "- 15:12"))
  tab.click("16 teeth")
  behind_its_back(tab, other => crank(other, 1))
  tab.click("Undo")
  expect bench(tab) == "- 15:12 - -" and tally(tab) == "1 run · par 4"
}

test "a move that another tab has already made is no change" {
  tab = open_tab("/")
  behind_its_back(tab, other => other.click("16 teeth"))
  tab.click("16 teeth")
  expect bench(tab) == "16 - - -" and tab.is_disabled("Undo")
}

test "a tab that hasn't heard that its case is open, or its box replaced, undoes nothing" {
  is_replaced = each(false, true)
  tab = open_tab("/")
  build(tab, "16:24")
  behind_its_back(tab, other => {
    build(other, "- 15:12 30:18 20:32")
    other.click("Try the lock")
    if is_replaced {
      other.click("Another Club Run")
      build(other, "18:36")
    }
  })

  text = tab.stored(:local, "gearbox")
  tab.click("Undo")
  expect tab.stored(:local, "gearbox") == text and stars(tab) == 3
  expect not is_replaced or (bench(tab) == "18:36 - - -" and tab.is_disabled("Undo"))
}

test "a level that starts again, once its save is lost, doesn't get an old box's changes back" {
  tab = open_tab("/")
  build(tab, "16:24")
  move_on(tab)
  tab.store(:local, "gearbox", none)
  expect title(tab) == "Club Run · No. 1" and tab.is_disabled("Undo")
}
