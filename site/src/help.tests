import test_tabs { open_tab, role }

with test_tabs

test "the rules open and close" {
  tab = open_tab("/")
  tab.click("How to play")
  expect tab.has_text(role(:dialog), "less than 5 times as fast as the crank")
  expect tab.has_text(role(:dialog), "A finger or pen makes a run only if it lets go at 7/12 of a")
  expect tab.has_text(role(:dialog), "Each lane's counts as one run against par")
  expect tab.has_text(role(:dialog), "Undo takes back your last change of wheels")
  tab.click("Back to the bench")
  expect not tab.is_visible(role(:dialog))
}
