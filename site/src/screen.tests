// The page fits the window's width. That the bench is in reach is tested in reach.tests.
import test_tabs { BrowserTab, css, open_tab }
import ./level { Level }
import ./player { build, crank, give_up, go_to, lane_wheels }

with test_tabs

test "on a phone the train stands upright, and nothing is wider than the screen" {
  set_time_limit(120s)
  tab = open_tab("/")
  tab.resize(360, 740)
  for level in [Level.club_run, Level.grand_tour] {
    go_to(tab, level)
    board = tab.bounding_box(css("#board"))
    expect board.height > 2.0 * board.width and not tab.overflows_horizontally(css("html"))
  }

  build(tab, "- - - - - - 31:16:18", level: :grand_tour)
  expect lane_wheels(tab, "F") == "31:16:18"
  give_up(tab)
  expect not tab.overflows_horizontally(css("html"))
}

test "on a small phone, the case's controls stay on the screen" {
  tab = open_tab("/")
  tab.resize(320, 568)
  button = tab.bounding_box("Turn the crank")
  expect button.x + button.width <= 320.0
}

test "the largest box fits the window, sealed or open, at the narrowest width of each layout" {
  set_time_limit(120s)
  tab = open_tab("/")
  go_to(tab, :grand_tour)
  crank(tab, 99, twelfths: 11)
  expect_fit(tab, css("html, .case, .paper, .tray"))
  give_up(tab)
  expect_fit(tab, css("html, .casing"))
}

fn expect_fit(tab: BrowserTab, parts: Str) {
  for width in [320, 421, 701, 761, 1101, 1281] {
    tab.resize(width, 800)
    expect not tab.overflows_horizontally(parts)
  }
}
