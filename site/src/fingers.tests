// Steering with more than one finger.
import test_tabs { BrowserTab, css, wait }

import ./helpers { canvas, resize, start_shift }

with test_tabs

fn peak_season_on_a_phone() -> BrowserTab {
  tab = start_shift("Peak season", has_touch_screen: true)
  resize(tab, 667, 331)
  tab
}

fn diverter(number: Int) -> Text { css("#diverter-{number}") }

fn put_finger(tab: BrowserTab, finger: Int, target: Str) {
  area = tab.bounding_box(target)
  tab.finger_down(target, area.width / 2.0, area.height / 2.0, finger: finger)
}

test "two thumbs flip two diverters, and a tap works while a finger rests on the picture" {
  set_time_limit(3m)
  tab = peak_season_on_a_phone()
  if each(false, true) { tab.tap("Pause") }
  put_finger(tab, 1, diverter(1))
  put_finger(tab, 2, diverter(6))
  for finger in [1, 2] { tab.finger_up(finger: finger) }
  expect tab.is_visible("Diverter 1, pointing south")
  expect tab.is_visible("Diverter 6, pointing north")
  tab.finger_down(canvas, 30.0, 250.0)
  put_finger(tab, 2, diverter(6))
  tab.finger_up(finger: 2)
  expect tab.is_visible("Diverter 6, pointing west")
  tab.finger_up()
  wait(500ms)
  expect tab.is_visible("Diverter 1, pointing south")
  expect tab.is_visible("Diverter 6, pointing west")
}
