import test_tabs { BrowserTab, wait }

import ./helpers {
  advice, clocks, open_game, resize, saved_design, start_building, start_shift, tile,
}
import ./rules/helpers as rules { floor_from }

with test_tabs

test "a number flips its diverter once, however long it's held" {
  set_time_limit(3m)
  tab = start_shift("First day")
  tab.key_down("1")
  tab.key_repeat("1")
  tab.key_up("1")
  tab.press("5")
  expect tab.is_visible("Diverter 1, pointing north")
    and tab.is_visible("Diverter 2, pointing south")
}

test "Space starts a shift and then pauses it, without flipping the diverter that was just clicked" {
  set_time_limit(3m)
  tab = open_game()
  tab.press("space")
  tab.press("space")
  expect tab.is_visible("Resume")
  tab.click("Diverter 1, pointing east")
  tab.press("space")
  expect tab.is_visible("Pause") and tab.is_visible("Diverter 1, pointing north")
}

test "N goes through the boxes and back to the first" {
  set_time_limit(3m)
  tab = start_shift("Peak season")
  wait(7s)
  tab.press("n")
  expect advice(tab)[0].starts_with("Box 2.")
  tab.press("n")
  expect advice(tab)[0].starts_with("Box 1.")
}

test "the instructions pause the shift, and keep its keys from it" {
  set_time_limit(3m)
  tab = start_shift("First day")
  tab.press("?")
  tab.press("1")
  wait(3s)
  tab.click("Got it")
  expect clocks(tab) == ["2:15"] and tab.is_visible("Resume")
  expect tab.is_visible("Diverter 1, pointing east")
}

test "a shift waits while its tab is hidden" {
  set_time_limit(3m)
  tab = start_shift("First day")
  tab.hide()
  wait(1m)
  tab.show()
  wait(2s)
  expect clocks(tab) == ["2:15"] and tab.is_visible("Resume")
}

fn press_all(tab: BrowserTab, keys: Str) {
  for key in keys.words() { tab.press(key) }
}

test "a depot is built, undone and redone with the keys alone" {
  set_time_limit(3m)
  tab = start_building("An empty floor")
  press_all(tab, "up left i enter b shift+right shift+right shift+down shift+right shift+right")
  press_all(tab, "s space d right enter right right a enter")
  expect saved_design(tab).setup.floor == floor_from("I>v\n  >>SeDA")
  press_all(tab, "left delete")
  expect saved_design(tab).setup.floor == floor_from("I>v\n  >>S  A")
  press_all(tab, "ctrl+z ctrl+z ctrl+shift+z")
  expect saved_design(tab).setup.floor == floor_from("I>v\n  >>SeDA")
  expect tab.attribute("Floor", "aria-activedescendant") == "tile-6-1"
  press_all(tab, "ctrl+y")
  expect saved_design(tab).setup.floor == floor_from("I>v\n  >>S  A")
}

test "letters that are typed in the name pick no tool, and the arrows follow a floor that's turned" {
  set_time_limit(3m)
  tab = start_building("An empty floor")
  tab.type("Name", "Rest")
  expect tab.attribute("Belt", "aria-pressed") == "true" and tab.is_visible("Turn, now east")
  resize(tab, 1100, 1400)
  tab.focus("Floor")
  press_all(tab, "shift+down shift+left ?")
  expect saved_design(tab).setup.floor == floor_from(">v\n v") and tab.is_visible("Got it")
}

test "T turns the next belt, and Backspace erases it" {
  set_time_limit(3m)
  tab = start_building("An empty floor")
  press_all(tab, "t enter")
  expect tab.name_of(tile(0, 0)) == "Column 1, row 1: belt heading south"
  tab.press("backspace")
  expect tab.name_of(tile(0, 0)) == "Column 1, row 1: empty"
}

test "M mutes a shift, and does nothing in the builder" {
  set_time_limit(3m)
  tab = start_building("A copy of First day")
  tab.press("m")
  tab.click("Play")
  expect tab.attribute("Mute", "aria-pressed") == "false"
  tab.press("m")
  expect tab.attribute("Mute", "aria-pressed") == "true"
}
