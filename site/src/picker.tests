import test_tabs { BrowserTab, css, open_tab }
import ./player {
  awards, behind_its_back, bench, build, crank, entries, go_to, lane_ratios, lane_wheels, measure,
  open_for, open_it, open_touch_screen, ranges, tally,
}

with test_tabs

fn says(tab: BrowserTab) -> Text { tab.texts(css(".shortlist p")).first() else "" }

fn marked(tab: BrowserTab) -> List<Text> { tab.texts(css(`.entries [aria-pressed="true"] b`)) }

test "a shortlist shows nothing until it's opened, and then follows each run in every tab" {
  tab = open_tab("/")
  expect tab.is_disabled(open_it) and says(tab) == "It needs a run with lane 1 in gear."
  crank(tab, 0, twelfths: 1)
  expect entries(tab) == "" and not tab.has_text(css(".shortlist"), "11")
  tab.double_click(open_it)
  expect says(tab) == "11 pairings fit." and marked(tab).is_empty()
  expect entries(tab) == "12:18 16:24 20:30 24:36 15:24 20:32 12:20 18:30 18:32 20:36 16:30"
  crank(tab, 2)
  expect entries(tab) == "12:18 16:24 20:30 24:36"

  tab.reload()
  for each_tab in [tab, open_tab("/")] {
    expect tally(each_tab) == "2 runs and 1 shortlist · par 4"
    expect entries(each_tab) == "12:18 16:24 20:30 24:36" and not each_tab.is_visible(open_it)
  }

  for peg in ["Lane A driver", "Lane 2 follower"] {
    tab.click(peg)
    expect tab.is_disabled(open_it) and entries(tab) == ""
  }
}

test "a shortlist follows each change of wheels, and says what's wrong or missing" {
  tab = open_tab("/")
  measure(tab, "1A", [1, 24])
  open_for(tab, "Lane 1 driver")
  tab.click("12:18")
  open_for(tab, "Lane A driver")
  expect tab.texts(css(".shortlist h2")) == ["Shortlist for lane A"]
  expect entries(tab) == "" and says(tab) == "No pairings fit, so another lane must be wrong."

  tab.click("Lane 1 driver")
  tab.click("16:24")
  tab.click("Lane A driver")
  expect entries(tab) == "20:12 30:18"
  tab.click("30:18")
  tab.click("Lane 1 driver")
  expect entries(tab) == "16:24 24:36" and marked(tab) == ["16:24"]

  tab.click("16 teeth")
  expect marked(tab).is_empty()
  tab.click("Lane A driver")
  expect says(tab) == "It needs a front lane that it has run with. Fit lane 1 first."
  expect entries(tab) == "" and tally(tab) == "2 runs and 2 shortlists · par 4"
}

test "with no runs, a rear lane and the final drive each say what their shortlist needs" {
  tab = open_tab("/")
  go_to(tab, :classic)
  tab.click("Lane A driver")
  expect says(tab) == "It needs a run with lane A in gear, and wheels in that run's front lane."
  tab.click("Final driver")
  expect tab.texts(css(".shortlist h2")) == ["Shortlist for the final drive"]
  expect says(tab) == "It needs a run, and wheels in that run's front lane."
}

test "a run that's on the chart doesn't bear on a later lane until its front lane is finished" {
  tab = open_tab("/")
  go_to(tab, :classic)
  for setting in ["2A", "1A"] { measure(tab, setting, [1]) }
  expect ranges(tab) == ["−1.25 to −0.75", "−0.75 to −0.25"]
  for peg in ["Lane A driver", "Final driver"] {
    tab.click(peg)
    expect tab.is_disabled(open_it)
    expect says(tab) == "It needs a front lane that it has run with. Fit lane 1 or lane 2 first."
  }
}

test "shortlists count against par, and the next box starts with none open" {
  opens_both = each(false, true)
  tab = open_tab("/")
  measure(tab, "1A", [1, 24])
  open_for(tab, "Lane 1 driver")
  tab.click("16:24")
  if opens_both { open_for(tab, "Lane A driver") }
  measure(tab, "2B", [1])
  build(tab, "- 15:12 30:18 20:32")
  tab.click("Try the lock")
  if opens_both {
    expect awards(tab).size == 2
    expect tab.texts(css(".awards li:not(.won)")) == ["3 runs and 2 shortlists, against a par of 4"]
  } else {
    expect awards(tab).size == 3 and awards(tab)[1] == "3 runs and 1 shortlist, against a par of 4"
  }

  tab.click("Another Club Run")
  crank(tab, 0, twelfths: 1)
  expect tally(tab) == "1 run · par 4" and entries(tab) == "" and not tab.is_disabled(open_it)
}

test "an entry gives its ratio and any idler, to the eye and to a screen reader" {
  tab = open_tab("/")
  go_to(tab, :hill_climb)
  measure(tab, "2B", [1, 24])
  open_for(tab, "Lane 2 driver")
  expect entries(tab) == "15:+:12 20:+:16 25:+:20 30:+:24 35:+:28"
  expect tab.texts(css(".entries small")) == ["5/4", "5/4", "5/4", "5/4", "5/4"]
  for entry in tab.texts(css(".entries b")) {
    expect tab.attribute(entry, "aria-description") == "with an idler, ratio 5/4"
  }

  expect tab.texts(css(".shortlist .muted"))
    == ["Each is driver:follower, with its ratio. A + is an idler. Pick one to fit it."]
}

test "an entry with an idler takes the wheels that it needs, and finds the idlers others" {
  tab = open_tab("/")
  go_to(tab, :hill_climb)
  for setting in ["1A", "2B"] { measure(tab, setting, [1, 24]) }
  build(tab, "40:30 25:12:20 24", level: :hill_climb)
  open_for(tab, "Lane B idler")
  expect says(tab) == "1 pairing fits." and entries(tab) == "24:+:12"
  tab.click("24:+:12")
  expect bench(tab) == "40:30 25:15:20 - 24:16:12"
  expect lane_ratios(tab) == "−4/3 5/4 ? 2" and marked(tab) == ["24:+:12"]
}

test "in the Grand Tour the final drive's shortlist shrinks from a count to a list, and wins" {
  set_time_limit(120s)
  tab = open_tab("/")
  go_to(tab, :grand_tour)
  measure(tab, "1A", [1])
  build(tab, "34:40", level: :grand_tour)
  open_for(tab, "Final driver")
  expect says(tab)
    == "612 pairings fit. That's too many to list, so try a longer run, or fit other lanes."
  expect entries(tab) == ""

  measure(tab, "1A", [10, 96, 1008])
  measure(tab, "2B", [1, 10, 96, 1008])
  measure(tab, "3C", [1, 10, 96])
  tab.click("Final driver")
  expect says(tab).starts_with("86 pairings fit.") and entries(tab) == ""
  build(tab, "- 26:25 22:15:33", level: :grand_tour)
  tab.click("Final driver")
  expect entries(tab) == "31:18 31:21 31:+:21 31:+:18"

  tab.click("31:18")
  build(tab, "- - - 30:14:38 17:16:35 12:21", level: :grand_tour)
  tab.click("Try the lock")
  expect awards(tab).size == 3 and awards(tab)[1] == "11 runs and 1 shortlist, against a par of 12"
}

test "twenty pairings are listed, and twenty-one aren't" {
  (notches, count, listed) = each((24, 20, 20), (30, 21, 0))
  tab = open_tab("/")
  go_to(tab, :grand_tour)
  measure(tab, "1A", [1, notches])
  tab.click(open_it)
  expect says(tab).starts_with("{count} pairings fit.") and tab.count(css(".entries b")) == listed
  expect says(tab).contains("try a longer run") == (listed == 0)
}

test "a shortlist can be opened and picked from by keyboard" {
  tab = open_tab("/")
  measure(tab, "1A", [1, 24])
  tab.focus("Give up")
  tab.press("tab")
  expect tab.is_focused(open_it)
  for key in ["enter", "tab", "tab", "space"] { tab.press(key) }
  expect lane_wheels(tab, "1") == "16:24" and tab.is_focused("16:24")
  for key in ["shift+tab", "enter"] { tab.press(key) }
  expect lane_wheels(tab, "1") == "12:18" and marked(tab) == ["12:18"]
}

test "a double tap on a phone opens a shortlist without landing on an entry" {
  tab = open_touch_screen(320, 568)
  measure(tab, "1A", [1])
  tab.focus(open_it)
  button = tab.bounding_box(open_it)
  tab.tap(open_it)
  expect not tab.bounding_box(css(".entries")).overlaps(button)
}

test "a shortlist that two tabs open is paid for once" {
  tab = open_tab("/")
  crank(tab, 0, twelfths: 1)
  behind_its_back(tab, other => other.click(open_it))
  tab.click(open_it)
  expect tally(tab) == "1 run and 1 shortlist · par 4" and entries(tab).starts_with("12:18")
}

test "an entry takes no wheel from a lane that another tab has just finished" {
  tab = open_tab("/")
  crank(tab, 0, twelfths: 1)
  tab.click(open_it)
  behind_its_back(tab, other => build(other, "- 15:12"))
  tab.click("12:18")
  expect lane_ratios(tab) == "? −5/4 ? ?" and entries(tab).starts_with("16:24")
}
