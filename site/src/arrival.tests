// The press that opens the builder mustn't go on to act on it.
import test_tabs { BrowserTab, css, wait }
import vectors { vec2 }

import ./helpers {
  my_depots, open_game, open_mine, play_through, resize, saved_design, tile, verdict,
}
import ./picture/camera { Pixel }
import ./rules/design { design_of }
import ./rules/helpers as rules { small_setup }
import ./rules/shifts { shifts }

with test_tabs

type Pointer = mouse | finger

// Where a part of an element is on the screen, once it's been scrolled to.
fn place_in(tab: BrowserTab, target: Str, across: F64 = 0.5) -> Pixel {
  tab.hover(target)
  area = tab.bounding_box(target)
  vec2(area.x + area.width * across, area.y + area.height / 2.0)
}

// Presses whatever is at this place on the screen.
fn press_at(tab: BrowserTab, pointer: Pointer, place: Pixel, held: Duration = 0s) {
  surface = if tab.count(css("dialog[open]")) > 0 { css("dialog[open]") } else { css("html") }
  area = tab.bounding_box(surface)
  (x, y) = (place.x - area.x, place.y - area.y)
  match pointer {
    :mouse => {
      tab.point_at(surface, x, y)
      tab.pointer_down()
      wait(held)
      tab.pointer_up()
    }
    :finger => {
      tab.finger_down(surface, x, y)
      wait(held)
      tab.finger_up()
    }
  }
}

fn press_twice(tab: BrowserTab, pointer: Pointer, target: Str) {
  place = place_in(tab, target)
  press_at(tab, pointer, place)
  wait(150ms)
  press_at(tab, pointer, place)
}

test "a double click on a copy of Peak season gives just that, and a later press lays a belt" {
  set_time_limit(3m)
  tab = open_game()
  tab.click("Build a depot")
  press_twice(tab, :mouse, "A copy of Peak season")
  expect saved_design(tab).setup == design_of(shifts[5]).setup and tab.is_disabled("Undo")
  expect verdict(tab)[0].starts_with("Ready to play.")
  wait(500ms)
  tab.click(tile(2, 9))
  expect tab.name_of(tile(2, 9)) == "Column 3, row 10: belt heading east"
  tab.click("Menu")
  expect my_depots(tab) == ["Copy of Peak season"]
}

fn expect_builder_with(tab: BrowserTab, saved: Text?) {
  wait(500ms)
  expect tab.is_visible("Floor") and tab.stored(:local, "depots") == saved
}

test "a double tap on Edit, or Enter held on it, leaves the depot and its best alone" {
  set_time_limit(3m)
  (width, height) = each((667, 331), (844, 390), (1024, 768))
  tab = open_mine(small_setup("I>S>A"), has_touch_screen: true)
  resize(tab, width, height)
  play_through(tab)
  saved = tab.stored(:local, "depots")
  press_twice(tab, :finger, "Edit")
  expect_builder_with(tab, saved)
  tab.click("Menu")
  press_twice(tab, :finger, "Edit")
  expect_builder_with(tab, saved)
  tab.click("Menu")
  tab.focus("Edit")
  tab.key_down("enter")
  wait(600ms)
  for _ in 0..3 { tab.key_repeat("enter") }
  tab.key_up("enter")
  expect_builder_with(tab, saved)
  tab.click("Menu")
  expect my_depots(tab) == ["Mine 675"]
}
