// Whether the page can be used on screens of many sizes.
import test_tabs { BrowserTab, css, wait }

import ./helpers { start_shift }

with test_tabs

fn resize(tab: BrowserTab, width: Int, height: Int) {
  tab.resize(width, height)
  wait(500ms)
}

test "on a phone that's on its side, a diverter can be flipped during a pause" {
  set_time_limit(3m)
  tab = start_shift("Peak season")
  resize(tab, 568, 320)
  tab.click("Pause")
  tab.tap("Diverter 2, pointing east")
  expect tab.is_visible("Diverter 2, pointing south")
}

test "a press on the foot of a diverter's number doesn't flip the diverter below" {
  set_time_limit(3m)
  tab = start_shift("Peak season")
  resize(tab, 667, 375)
  (stage, key) = (tab.bounding_box(css(".stage")), tab.bounding_box(css("#diverter-3 span")))
  tab.point_at(css(".stage"), key.x + key.width * 0.7, key.y + key.height * 0.85 - stage.y)
  tab.pointer_down()
  tab.pointer_up()
  expect tab.is_visible("Diverter 4, pointing south")
    and tab.is_visible("Diverter 3, pointing east")
}
