// What a player does and sees, for the page's tests.
import test_tabs { BrowserTab, css, wait }
import ./dial { turns_text }

pub fn crank(tab: BrowserTab, turns: Int, twelfths: Int = 0) {
  tab.type("Whole turns", "{turns}")
  tab.type("Part of a turn", "+ {turns_text(twelfths)}")
  tab.click("Turn the crank")
  wait(2200ms)
}

pub fn dials(tab: BrowserTab) -> List<Text> { tab.texts(css(".dial output")) }
