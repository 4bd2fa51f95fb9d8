// The press that opens the builder mustn't go on to act on it.
import random
import test_tabs { BrowserTab, css, wait }
import vectors { vec2 }

import ./helpers {
  my_depots, open_game, open_mine, play_through, resize, saved_design, screens, tile, verdict,
}
import ./picture/camera { Pixel }
import ./rules/design { design_of }
import ./rules/helpers as rules { floor_from, small_setup }
import ./rules/shifts { peak_season }

with test_tabs

type Pointer = mouse | finger

// Where a part of an element is on the screen, once it's been scrolled to.
fn place_in(tab: BrowserTab, target: Str, across: F64 = 0.5) -> Pixel {
  tab.hover(target)
  area = tab.bounding_box(target)
  vec2(area.x + area.width * across, area.y + area.height / 2.0)
}

// Presses whatever is at this place on the screen.
fn press_at(tab: BrowserTab, pointer: Pointer, place: Pixel, held: Duration = 0s) {
  surface = if tab.count(css("dialog[open]")) > 0 { css("dialog[open]") } else { css("html") }
  area = tab.bounding_box(surface)
  (x, y) = (place.x - area.x, place.y - area.y)
  match pointer {
    :mouse => {
      tab.point_at(surface, x, y)
      tab.pointer_down()
      wait(held)
      tab.pointer_up()
    }
    :finger => {
      tab.finger_down(surface, x, y)
      wait(held)
      tab.finger_up()
    }
  }
}

fn press_twice(tab: BrowserTab, pointer: Pointer, target: Str) {
  place = place_in(tab, target)
  press_at(tab, pointer, place)
  wait(150ms)
  press_at(tab, pointer, place)
}

test "a double click on a copy of Peak season gives just that, and a later press lays a belt" {
  set_time_limit(3m)
  tab = open_game()
  tab.click("Build a depot")
  press_twice(tab, :mouse, "A copy of Peak season")
  expect saved_design(tab).setup == design_of(peak_season).setup and tab.is_disabled("Undo")
  expect verdict(tab)[0].starts_with("Ready to play.")
  wait(500ms)
  tab.click(tile(2, 9))
  expect tab.name_of(tile(2, 9)) == "Column 3, row 10: belt heading east"
  tab.click("Menu")
  expect my_depots(tab) == ["Copy of Peak season"]
}

fn expect_builder_with(tab: BrowserTab, saved: Text?) {
  wait(500ms)
  expect tab.is_visible("Floor") and tab.stored(:local, "depots") == saved
}

test "a double tap on Edit, or Enter held on it, leaves the depot and its best alone" {
  set_time_limit(3m)
  (width, height) = each((667, 331), (844, 390), (1024, 768))
  tab = open_mine(small_setup("I>S>A"), has_touch_screen: true)
  resize(tab, width, height)
  play_through(tab)
  saved = tab.stored(:local, "depots")
  press_twice(tab, :finger, "Edit")
  expect_builder_with(tab, saved)
  tab.click("Menu")
  press_twice(tab, :finger, "Edit")
  expect_builder_with(tab, saved)
  tab.click("Menu")
  tab.focus("Edit")
  tab.key_down("enter")
  wait(600ms)
  for _ in 0..3 { tab.key_repeat("enter") }
  tab.key_up("enter")
  expect_builder_with(tab, saved)
  tab.click("Menu")
  expect my_depots(tab) == ["Mine 675"]
}

type WayIn = empty_floor | shift_copy | own_copy | menu_edit | report_edit

// Goes from the builder to a button that opens it, and returns that.
fn approach(tab: BrowserTab, way: WayIn) -> Text {
  tab.click("Menu")
  tab.click("Mine")
  if way is :empty_floor | :shift_copy | :own_copy { tab.click("Build a depot") }
  if way is :report_edit { play_through(tab) }
  match way {
    :empty_floor => "An empty floor"
    :shift_copy => "A copy of Running late"
    :own_copy => "A copy of Mine"
    :menu_edit | :report_edit => "Edit"
  }
}

// All that the builder shows, where its focus and its cursor are, and all that's saved.
fn state_of(tab: BrowserTab) -> List<Text?> {
  [
    tab.screen(),
    "{tab.is_focused("Floor")}",
    tab.attribute("Floor", "aria-activedescendant"),
    tab.stored(:local, "depots"),
  ]
}

test "the second half of a double press does nothing in the builder, whatever it lands on" {
  set_time_limit(5m)
  (way, pointer) = (each(WayIn.all), each(Pointer.all))
  tab = open_mine(small_setup("I>S>A"), has_touch_screen: pointer == :finger)
  tab.click("Edit")
  var rng = random.new(Int(way))
  for (width, height) in screens {
    resize(tab, width, height)
    place = place_in(tab, approach(tab, way), across: 0.1 + 0.8 * rng.float())
    press_at(tab, pointer, place)
    opened = state_of(tab)

    // A finger comes down less exactly than a mouse, and either may stay down past the half second.
    drift = vec2(rng.float() - 0.5, -rng.float()) * (if pointer == :finger { 30.0 } else { 4.0 })
    wait(Duration.from_ms(rng.below(500)))
    press_at(tab, pointer, place + drift, held: Duration.from_ms(rng.below(300)))
    expect state_of(tab) == opened
    wait(500ms)
  }
}

test "a key that's held from before the builder opened does nothing there, however long it's held" {
  set_time_limit(5m)
  way = each(WayIn.all)
  tab = open_mine(small_setup("I>S>A"))
  tab.click("Edit")
  for key in ["enter", "delete", "right"] {
    tab.focus(approach(tab, way))
    tab.key_down(key)
    if key != "enter" { tab.press("enter") }
    opened = state_of(tab)
    for gap in [30ms, 2s] {
      wait(gap)
      tab.key_repeat(key)

      // Pressing another key meanwhile doesn't make the held one count.
      tab.press("b")
      expect state_of(tab) == opened
    }

    tab.key_up(key)
  }
}

test "a press in the same place half a second later builds, and so do quick presses after it" {
  set_time_limit(3m)
  pointer = each(Pointer.all)
  tab = open_game(has_touch_screen: pointer == :finger)
  tab.click("Build a depot")
  place = place_in(tab, "An empty floor")
  press_at(tab, pointer, place)
  wait(500ms)
  for count in 1..=3 {
    press_at(tab, pointer, place + vec2(60.0 * F64(count - 1), 0.0))
    expect saved_design(tab).setup.floor.pieces().size == count
  }
}

test "a key that's pressed afresh works at once, and repeats" {
  set_time_limit(3m)
  tab = open_game()
  tab.click("Build a depot")
  tab.press_in("An empty floor", "enter")
  tab.key_down("enter")
  tab.press("right")
  tab.key_repeat("enter")
  expect saved_design(tab).setup.floor == floor_from(">>")
}
