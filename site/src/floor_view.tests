import test_tabs { BrowserTab, TestColor, css }

import ./helpers { canvas, open_mine, resize, tile }
import ./rules/helpers as rules { small_setup }

with test_tabs

// The canvas's color in the middle of a tile, or a little above that.
fn color_under(tab: BrowserTab, column: Int, row: Int, above: F64 = 0.0) -> TestColor {
  (stage, area) = (tab.bounding_box(canvas), tab.bounding_box(tile(column, row)))
  tab.color_at(
    canvas,
    area.x + area.width / 2.0 - stage.x,
    area.y + area.height * (0.5 - above) - stage.y,
  )
}

test "an unfinished depot shows its floor, with its gap and its faults, and can't be started" {
  set_time_limit(3m)
  tab = open_mine(small_setup("\n\n\n  I>S A"))
  expect tab.is_disabled("Start shift")
  expect tab.texts(css(".briefing"))
    == ["This depot isn't finished. A scanner leads nowhere. It sends boxes straight on."]
  expect tab.count(css("[aria-invalid=true]")) == 2 and tab.count(css(".unreached")) == 1
  expect tab.attribute(tile(4, 3), "aria-invalid") == "true"
  expect tab.name_of(tile(3, 3)) == "Column 4, row 4: belt heading east"

  // The belt is dark, the gap is bare concrete, and the bay is blue.
  expect color_under(tab, 3, 3, above: 0.33).r < 100 and color_under(tab, 5, 3).r > 180
  expect color_under(tab, 6, 3, above: 0.33).b > 220 and color_under(tab, 6, 3, above: 0.33).r < 100

  tab.click("First day")
  expect tab.is_enabled("Start shift") and tab.count(css("[role=gridcell]")) == 0
}

test "on a tall canvas the floor is turned, with its grid still over its pieces" {
  set_time_limit(3m)
  tab = open_mine(small_setup("\n\n\n  I>S A"))
  resize(tab, 1000, 1300)
  expect tab.bounding_box(tile(6, 3)).y > tab.bounding_box(tile(2, 3)).y
  expect color_under(tab, 6, 3, above: 0.33).b > 220 and color_under(tab, 6, 3, above: 0.33).r < 100
}
