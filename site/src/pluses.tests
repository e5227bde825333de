// An idler's empty peg is a "+", which lies between two lanes.
import test_tabs { BoundingBox, BrowserTab, css, open_tab }
import ./geometry { Point }
import ./level { Lane, Level }
import ./player { build, fit_largest, go_to }
import ./train { Peg }

with test_tabs

test "in the Grand Tour, it's plain whose idler each + is" {
  set_time_limit(120s)
  tab = open_tab("/")
  go_to(tab, :grand_tour)
  build(tab, each("", "34:40 26:25"), level: :grand_tour)
  for width in [320, 390, 1366] {
    tab.resize(width, 800)
    for lane in Level.grand_tour.lanes() { expect_plain_owner(tab, lane) }
  }
}

test "at every level and width, each + is plainly its lane's, and is clear of all else" {
  set_time_limit(120s)
  level = each(Level.all.filter(it => it.idlers > 0))
  tab = open_tab("/")
  go_to(tab, level)
  expect_clear_pluses(tab, level)

  // The largest wheels leave the least room.
  fit_largest(tab, level, 3)
  expect_clear_pluses(tab, level)
}

// These are the widths at which the drawing is smallest and largest, upright and lying down.
fn expect_clear_pluses(tab: BrowserTab, level: Level) {
  for width in [320, 700, 701, 1440] {
    tab.resize(width, 800)
    for lane in level.lanes() { expect_plain_owner(tab, lane) }
    pluses = tab.bounding_boxes(css(".peg.idler"))
    (tags, wheels) = (tab.bounding_boxes(css(".tag")), tab.bounding_boxes(css(".peg:not(.idler)")))
    expect not tab.overflows_horizontally(css(".peg.idler"))
    for plus in pluses {
      expect plus.height.is_near(plus.width, 0.1)
      expect pluses.count(other => other.overlaps(plus)) == 1
        and not tags.any(tag => tag.overlaps(plus))

      // A + is 28 units across, and a wheel's button reaches 2 units past the tips of its teeth.
      unit = plus.width / 28.0
      expect wheels.all(
        wheel => (center(wheel) - center(plus)).length()
          > (wheel.width + plus.width) / 2.0 - 2.0 * unit
      )
    }
  }
}

// A lane's + shows the lane's name, or else that lane's tag is the nearest to it.
fn expect_plain_owner(tab: BrowserTab, lane: Lane) {
  plus = css(`[aria-label="` + Peg { lane, role: :idler }.title() + `"]`)
  place = center(tab.bounding_box(plus))
  own_tag = tab.bounding_box(css(`[data-lane="` + lane.label() + `"] .tag`))
  nearest_tag = tab.bounding_boxes(css(".tag")).min_by(tag => (center(tag) - place).length())
  expect tab.texts(plus) == ["+{lane.label()}"] or nearest_tag == own_tag
}

fn center(box: BoundingBox) -> Point {
  Point { x: box.x + box.width / 2.0, y: box.y + box.height / 2.0 }
}
