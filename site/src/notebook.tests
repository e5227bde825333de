import test_tabs { BrowserTab, css, open_tab, wait }
import ./level { Level }
import ./player { build, crank, dials, go_to, measure, notes, set_levers, tally }

with test_tabs

test "runs are listed with the newest first, and counted against par" {
  tab = open_tab("/")
  expect notes(tab).is_empty() and tally(tab) == "0 runs · par 4"
  crank(tab, 0, twelfths: 1)
  tab.click("Front lever 2")
  crank(tab, 2, twelfths: 3)
  expect notes(tab) == ["2 | 2A | 2 1/4 | 11 | 41", "1 | 1A | 1/12 | 57 | 6"]
  expect tally(tab) == "2 runs · par 4"
}

test "the Turns heading sorts the runs by their amounts, and then reverses them" {
  tab = open_tab("/")
  measure(tab, "1A", [144, 6])
  measure(tab, "2B", [24, 1])
  rising: List<Text> = [
    "4 | 2B | 1/12 | 54 | 4",
    "2 | 1A | 1/2 | 40 | 33",
    "3 | 2B | 2 | 30 | 34",
    "1 | 1A | 12 | 0 | 20",
  ]
  tab.click("Turns")
  expect notes(tab) == rising
  tab.click("Turns")
  expect notes(tab) == rising.reversed()
}

test "each reading is checked against the train on the bench, as far as that goes" {
  tab = open_tab("/")
  crank(tab, 1)
  build(tab, "20:30")
  expect notes(tab) == ["1 | 1A | 1 | 20 yours too | 7"]
  build(tab, "- - 18:12")
  expect notes(tab) == ["1 | 1A | 1 | 20 yours too | 7 yours 0"]
}

test "a double press, or the same run again, is noted once" {
  tab = open_tab("/")
  tab.double_click("Turn the crank")
  wait(3s)
  crank(tab, 1)
  expect notes(tab).size == 1
}

test "the notebook gives each level's par" {
  tab = open_tab("/")
  for (level, par) in [(Level.hill_climb, 6), (:time_trial, 9), (:classic, 8), (:grand_tour, 12)] {
    go_to(tab, level)
    expect tally(tab) == "0 runs · par {par}"
  }
}

test "with reduced motion a run is noted at once, and a long notebook loses none" {
  tab = open_tab("/")
  tab.set_reduced_motion(true)
  for turns in 1..=26 {
    tab.type("Whole turns", "{turns}")
    tab.click("Turn the crank")
  }

  expect tally(tab) == "26 runs · par 4"
  expect notes(tab).size == 25 and notes(tab)[0] == "26 | 1A | 26 | 40 | 53"
  tab.click("Next page")
  expect notes(tab) == ["1 | 1A | 1 | 20 | 7"]
}

// The nearest of twelve marks to where a shaft stops, behind lanes of these ratios.
fn plain_mark(lanes: [(Int, Int)], notches: Int) -> Int {
  var turns = F64(notches) / 12.0
  for (top, bottom) in lanes { turns *= F64(top) / F64(bottom) }
  (turns * 12.0 + 0.5).floor().to_int_clamped().floor_mod(12)
}

fn plain_marks(lanes: [(Int, Int)], front: Int, rear: Int, notches: Int) -> (Int, Int) {
  (
    plain_mark([lanes[front]], notches),
    plain_mark([lanes[front], lanes[3 + rear], lanes[6]], notches),
  )
}

fn cell(mark: Int, own: Int) -> Text {
  if own == mark { "{mark} yours too" } else { "{mark} yours {own}" }
}

test "in all nine gears, the dials and the notebook agree with plain arithmetic" {
  set_time_limit(120s)
  builders = [(-34, 40), (-26, 25), (22, 33), (30, 38), (17, 35), (-12, 21), (-31, 18)]
  own = [(-40, 34), (-26, 25), (-33, 22), (-38, 30), (35, 17), (-21, 24), (-18, 31)]
  tab = open_tab("/")
  go_to(tab, :grand_tour)
  build(tab, "40:34 26:25 33:22 38:30 35:12:17 21:24 18:31", level: :grand_tour)
  var rows = List<Text>()
  for front, number in ["1", "2", "3"] {
    for rear, letter in ["A", "B", "C"] {
      turns = rows.size + 1
      set_levers(tab, "{number}{letter}")
      crank(tab, turns, twelfths: 7)
      (middle, road) = plain_marks(builders, front, rear, 12 * turns + 7)
      (own_middle, own_road) = plain_marks(own, front, rear, 12 * turns + 7)
      expect dials(tab) == ["{middle} of 12", "{road} of 12"]
      expect tab.attribute(css(`[aria-label="Road dial"] .needle`), "transform")
        == "rotate({30 * road}.00)"
      cells = "{cell(middle, own_middle)} | {cell(road, own_road)}"
      rows.insert(0, "{turns} | {number}{letter} | {turns} 7/12 | {cells}")
    }
  }

  expect notes(tab) == rows
}

test "on a small phone, every column of the notebook is inside its sheet" {
  set_time_limit(120s)
  (wheels, newer, older) = each(
    ("16:24 - 30:18 -", "40 yours too | 13 yours too", "23 yours too | 1 yours too"),
    ("24:16 - 30:20 -", "40 yours 0 | 13 yours 30", "23 yours 8 | 1 yours 49"),
  )
  tab = open_tab("/")
  tab.resize(320, 568)
  crank(tab, 99, twelfths: 11)
  crank(tab, 2)
  build(tab, wheels)
  expect notes(tab) == ["2 | 1A | 2 | {newer}", "1 | 1A | 99 11/12 | {older}"]
  for width in [320, 360, 421] {
    tab.resize(width, 568)
    for heading in ["Levers", "Turns", "Run"] {
      expect_whole_notebook(tab)
      tab.click(heading)
    }
  }
}

// The table keeps to the heading's width, and nothing spills out of its cell.
fn expect_whole_notebook(tab: BrowserTab) {
  heading = tab.bounding_box(css(`[aria-label="Notebook"] > header`))
  table = tab.bounding_box(css("table"))
  expect heading.x <= table.x and table.x + table.width <= heading.x + heading.width
  expect not tab.overflows_horizontally(css("html, .paper, th, td"))
}
