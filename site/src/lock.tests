import test_tabs { BrowserTab, css, open_tab }
import ./player { bench, build, crank, entries, go_to, measure, open_for, stars, tally, title }

with test_tabs

const complaint = "The lock holds. At 1B, your road dial turns too fast."

fn in_tray(tab: BrowserTab) -> Text {
  tab.texts(css(`.spare[aria-pressed="false"] span`)).join(" ")
}

fn wheel_on(tab: BrowserTab, peg: Str) -> Text? { tab.attribute(peg, "aria-description") }

test "Undo takes back one change at a time, as far as the first" {
  tab = open_tab("/")
  expect tab.is_disabled("Undo")
  tab.click("16 teeth")
  tab.click("24 teeth")
  tab.click("Undo")
  expect bench(tab) == "16 - - -" and wheel_on(tab, "Lane 1 driver") == "16 teeth"
  expect in_tray(tab) == "12 15 18 20 24 30 32 36"
  tab.click("Undo")
  expect bench(tab) == "- - - -" and tab.is_disabled("Undo") and tally(tab) == "0 runs · par 4"
}

test "a drag that exchanges two wheels is one change, and what moves no wheel is none" {
  tab = open_tab("/")
  tab.resize(1366, 800)
  build(tab, "16:24 15:12 - -")
  tab.drag("Lane 1 driver", "Lane 2 follower")
  expect bench(tab) == "12:24 15:16 - -"
  tab.drag("16 teeth", "Lane 2 follower")
  tab.click("Undo")
  expect bench(tab) == "16:24 15:12 - -"

  for _ in 0..2 { tab.press_in("Lane 1 follower", "delete") }
  expect bench(tab) == "16 15:12 - -"
  tab.click("Undo")
  expect bench(tab) == "16:24 15:12 - -"

  tab.drag("Lane 2 driver", css(".prompt"))
  expect bench(tab) == "16:24 12 - -"
  tab.click("Undo")
  expect bench(tab) == "16:24 15:12 - -"
}

test "one Undo gives back all that an entry took, down to each idler's wheel" {
  tab = open_tab("/")
  go_to(tab, :hill_climb)
  for setting in ["1A", "2B"] { measure(tab, setting, [1, 24]) }
  build(tab, "40:30 25:12:20 24", level: :hill_climb)
  open_for(tab, "Lane B driver")
  tab.click("24:+:12")
  expect bench(tab) == "40:30 25:15:20 - 24:16:12"
  tab.click("Undo")
  expect bench(tab) == "40:30 25:12:20 24 -" and wheel_on(tab, "Lane A driver") == "24 teeth"
  expect in_tray(tab).contains("15 16")
}

test "picking the fitted entry is no change, and Undo leaves the levers and the chosen peg" {
  tab = open_tab("/")
  measure(tab, "1A", [1, 24])
  build(tab, "16:24")
  for peg in ["Lane A driver", "Lane 1 driver"] { open_for(tab, peg) }
  for _ in 0..2 { tab.click("12:18") }
  tab.click("Lane A driver")
  expect entries(tab) == ""
  tab.click("Undo")
  expect bench(tab) == "16:24 - - -" and tab.texts(css(".prompt b")) == ["Lane A driver:"]
  expect entries(tab) == "20:12 30:18"

  tab.click("Lane 2 follower")
  tab.click("Undo")
  expect bench(tab) == "16 - - -" and tab.texts(css(".prompt b")) == ["Lane 2 follower:"]
  expect tab.is_checked("Front lever 2") and tab.is_checked("Rear lever A")
}

test "Undo brings back the lock's complaint, with the train that it was about" {
  tab = open_tab("/")
  build(tab, "16:24 15:12 30:18 32:20")
  tab.click("Try the lock")
  expect tab.is_visible(complaint)
  tab.click("32 teeth")
  expect not tab.is_visible(complaint)
  tab.click("Undo")
  expect bench(tab) == "16:24 15:12 30:18 32:20"
  expect tab.is_visible(complaint) and tab.is_disabled("Try the lock")
}

test "Undo refunds no run, shortlist or wrong try that came after the change" {
  tab = open_tab("/")
  build(tab, "16:24 15:12 30:18 20:32")
  tab.click("36 teeth")
  measure(tab, "1A", [1, 2, 3, 24])
  open_for(tab, "Lane 1 driver")
  tab.click("Try the lock")
  expect tab.count(css(".fault")) == 1
  tab.click("Undo")
  expect tab.count(css(".fault")) == 0 and tally(tab) == "4 runs and 1 shortlist · par 4"
  tab.click("Try the lock")
  expect stars(tab) == 1
}

test "each level has its own changes, and a reload keeps the wheels but forgets the changes" {
  tab = open_tab("/")
  build(tab, "16:24")
  go_to(tab, :hill_climb)
  expect tab.is_disabled("Undo")
  build(tab, "40:30", level: :hill_climb)
  go_to(tab, :club_run)
  tab.click("Undo")
  expect bench(tab) == "16 - - -"
  go_to(tab, :hill_climb)
  expect bench(tab) == "40:30 - - -" and not tab.is_disabled("Undo")

  tab.reload()
  expect bench(tab) == "40:30 - - -" and tab.is_disabled("Undo")
  go_to(tab, :club_run)
  expect bench(tab) == "16 - - -" and tab.is_disabled("Undo")
}

test "the next box has nothing to undo, whichever tab deals it and wherever this one is" {
  (is_own_deal, is_away) = each((true, false), (false, false), (false, true))
  tab = open_tab("/")
  dealer = if is_own_deal { tab } else { open_tab("/") }
  build(tab, "16:24")
  if is_away { go_to(tab, :hill_climb) }
  player.give_up(dealer)
  dealer.click("Another Club Run")
  go_to(tab, :club_run)
  expect title(tab) == "Club Run · No. 2" and bench(tab) == "- - - -" and tab.is_disabled("Undo")

  tab.click("18 teeth")
  tab.click("Undo")
  expect bench(tab) == "- - - -" and tab.is_disabled("Undo")
}

test "Undo works by keyboard, and Tab goes on from it once it's disabled" {
  tab = open_tab("/")
  build(tab, "16:24")
  tab.focus("36 teeth")
  tab.press("tab")
  expect tab.is_focused("Undo")
  tab.press("enter")
  expect bench(tab) == "16 - - -" and tab.is_focused("Undo")
  for key in ["space", "space"] { tab.press(key) }
  expect bench(tab) == "- - - -" and tab.is_disabled("Undo")
  tab.press("tab")
  expect tab.is_focused("Give up")
}
