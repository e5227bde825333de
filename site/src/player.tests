// What a player does and sees, for the page's tests.
import test_tabs { BrowserTab, css, open_blank_tab, open_tab, wait }
import ./deal { deal }
import ./dial { turns_text }
import ./geometry { polar }
import ./helpers { train_of }
import ./level { Level }

pub fn open_window(width: Int, height: Int, has_touch_screen: Bool = false) -> BrowserTab {
  tab = open_blank_tab()
  if has_touch_screen { tab.add_touch_screen() }
  tab.resize(width, height)
  tab.visit("/")
  tab
}

pub fn open_touch_screen(width: Int, height: Int) -> BrowserTab {
  open_window(width, height, has_touch_screen: true)
}

pub fn crank(tab: BrowserTab, turns: Int, twelfths: Int = 0) {
  tab.set_frame_rate(10)
  tab.type("Whole turns", "{turns}")
  tab.type("Part of a turn", "+ {turns_text(twelfths)}")
  tab.click("Turn the crank")
  wait(2500ms)
}

// Moves the pointer to each of these positions round the crank, which are in twelfths of a turn.
pub fn sweep(tab: BrowserTab, twelfths: [Int]) {
  box = tab.bounding_box(css(".handle"))
  for notch in twelfths {
    offset = polar(40.0, F64(notch) / 12.0)
    tab.point_at(css(".handle"), box.width / 2.0 + offset.x, box.height / 2.0 + offset.y)
  }
}

pub fn dials(tab: BrowserTab) -> List<Text> { tab.texts(css(".dial output")) }

pub fn caption(tab: BrowserTab) -> Text { tab.texts(css("figure:has(.handle) b")).join("") }

// The crank's caption, the middle dial and the road dial, as in "12 turns, 0, 20".
pub fn case_reads(tab: BrowserTab) -> Text {
  "{caption(tab)}, {dials(tab).map(reading => reading.cut(' ').0).join(", ")}"
}

// Fits the wheels of a train, which is written as train_of reads it.
pub fn build(tab: BrowserTab, text: Str, level: Level = :club_run) {
  for peg, wheel in train_of(level, text).wheels {
    tab.click(peg.title())
    tab.click("{wheel} teeth")
  }
}

// Fits the first box's largest wheels in this many lanes. They make the largest pegs.
pub fn fit_largest(tab: BrowserTab, level: Level, lanes: Int) {
  sizes = deal(level, 1).tray.reversed()[..2 * lanes].map(wheel => "{wheel}")
  build(tab, sizes.chunks(2).map(pair => pair.join(":")).join(" "), level: level)
}

// The numbers on the wheels that are drawn in a lane, from its driver to its follower.
pub fn lane_wheels(tab: BrowserTab, lane: Str) -> Text {
  tab.texts(css(`[data-lane="` + lane + `"] .wheel text`)).join(":")
}

pub fn lane_ratios(tab: BrowserTab) -> Text { tab.texts(css(".tag .ratio")).join(" ") }

// The notebook's rows, from the top, with a bar between the cells.
pub fn notes(tab: BrowserTab) -> List<Text> {
  tab.texts(css("tbody tr:has(.reading) td")).chunks(5).map(cells => cells.join(" | "))
}

pub fn give_up(tab: BrowserTab) {
  tab.click("Give up")
  tab.click("Force it open")
}

pub fn go_to(tab: BrowserTab, level: Level) { tab.click(css(".level .title", text: level.title)) }

pub fn title(tab: BrowserTab) -> Text { tab.texts(css(".nameplate")).join("") }

// The stars that have been won, at all the levels together.
pub fn stars(tab: BrowserTab) -> Int { tab.count(css(".stars .won")) }

// The awards that an opened case gives a star for.
pub fn awards(tab: BrowserTab) -> List<Text> { tab.texts(css(".awards .won")) }

// What the chart gives for the middle dial and the road dial.
pub fn ranges(tab: BrowserTab) -> List<Text> { tab.texts(css(".range")) }

pub fn lock_says(tab: BrowserTab) -> Text { tab.texts(css(".lock")).join("") }

pub fn advises(tab: BrowserTab, words: Str) -> Bool { tab.has_text(css(".advice"), words) }

pub const open_it = "Open it, for one run against par"

// The entries on the shortlist that's showing.
pub fn entries(tab: BrowserTab) -> Text { tab.texts(css(".entries b")).join(" ") }

pub fn tally(tab: BrowserTab) -> Text { tab.texts(css(".tally")).join("") }

// Moves the levers to a setting such as "2B".
pub fn set_levers(tab: BrowserTab, setting: Str) {
  tab.click("Front lever {setting[..1]}")
  tab.click("Rear lever {setting[1..]}")
}

// Makes runs at a setting. The amounts are in twelfths of a turn.
pub fn measure(tab: BrowserTab, setting: Str, amounts: [Int]) {
  set_levers(tab, setting)
  for notches in amounts { crank(tab, notches / 12, twelfths: notches % 12) }
}

pub fn open_for(tab: BrowserTab, peg: Str) {
  tab.click(peg)
  tab.click(open_it)
}

// The wheels that are drawn on the bench or in an open case, written as train_of reads them.
pub fn bench(tab: BrowserTab, level: Level = :club_run) -> Text {
  lanes = level.lanes().map(lane => lane_wheels(tab, lane.label()))
  lanes.map(wheels => if wheels.is_empty() { "-" } else { wheels }).join(" ")
}

pub fn move_on(tab: BrowserTab) {
  give_up(tab)
  tab.click("Another Club Run")
}

// Makes moves in a browser of its own, and saves them in this one before `tab` has heard of them.
pub fn behind_its_back(tab: BrowserTab, moves: fn(BrowserTab)) {
  other = open_tab("/", browser: "other")
  other.store(:local, "gearbox", tab.stored(:local, "gearbox"))
  moves(other)
  tab.store(:local, "gearbox", other.stored(:local, "gearbox"), is_heard: false)
}
