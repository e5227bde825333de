import test_tabs { open_tab, wait }
import ./player { caption, case_reads, crank, notes }

with test_tabs

test "the caption gives the run that the dials show, and not the next amount" {
  tab = open_tab("/")
  expect case_reads(tab) == "0 turns, 0, 0"
  crank(tab, 12)
  expect case_reads(tab) == "12 turns, 0, 20"
  tab.click("5")
  expect case_reads(tab) == "12 turns, 0, 20"
  tab.type("Whole turns", "x")
  expect case_reads(tab) == "12 turns, 0, 20"
  tab.click("Front lever 2")
  expect case_reads(tab) == "0 turns, 0, 0"
  tab.click("Front lever 1")
  expect case_reads(tab) == "12 turns, 0, 20"
  crank(tab, 5)
  expect case_reads(tab) == "5 turns, 40, 33"
}

test "during a run the caption gives its amount, and the button is disabled but keeps the focus" {
  tab = open_tab("/")
  tab.set_frame_rate(10)
  tab.click("12")
  tab.click("Turn the crank")
  wait(300ms)
  tab.click("5")
  expect caption(tab) == "12 turns" and tab.is_disabled("Turn the crank")
  wait(2s)
  expect case_reads(tab) == "12 turns, 0, 20" and notes(tab) == ["1 | 1A | 12 | 0 | 20"]

  tab.press_in("Turn the crank", "enter")
  wait(300ms)
  expect tab.is_disabled("Turn the crank") and tab.is_focused("Turn the crank")
  wait(2s)
  expect case_reads(tab) == "5 turns, 40, 33"
  expect tab.is_enabled("Turn the crank") and tab.is_focused("Turn the crank")
}
